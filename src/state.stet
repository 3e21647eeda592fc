// The stored data, and the rules that every change to it has to pass.
import json { Json }
import server/saved_state { Tx }
import server/store
import ./access
import ./edition { Origins }
import ./evidence { Run, Support }
import ./outline { Paragraph }
import ./requirement { Place, Requirement }
import ./set_aside { SetAside }
import ./spread { Hierarchy }

// A document's code, such as CRS. It begins the identifier of each of its requirements.
pub type Code = Text
  where 1 <= it.size <= 16 and it.bytes.all(b => b is 'A'..='Z' | '0'..='9'),
    "must be 1 to 16 capital letters or digits"

pub type Title = Text where 1 <= it.char_count() <= 200

// The group's own name for a design or a test, or a requirement's identifier.
pub type Name = Text
  where 1 <= it.size <= 100
    and it.bytes.all(b => b.is_letter() or b.is_digit() or b is '-' | '_' | '.')

// Who did something, and when.
pub data Stamp { by: Text, at: Moment }
pub Stamp is Json

pub fn Stamp.of(tx: Tx) -> Stamp { Stamp { by: tx.user_id, at: tx.now } }

// `import_id` is the import that was committed last.
pub data Document { title: Title, import_id: Text? = none, last_serial: Int = 0 }

// `ids` has the requirement that each paragraph is, or none for a heading that never was one.
pub data Commit { baseline: Int, stamp: Stamp, ids: List<Text?> }

pub data Import {
  document: Text,
  base: Text?,  // the import that `origins` has positions in
  origins: Origins,
  version: Int = 1,
  uploaded: Stamp,
  commit: Commit? = none,
  front_text: Text = "",
  // the positions in `base` of the requirements that a lead says have changed
  marks: Set<Size> = Set(),
}

pub data ImportIndexes { document: store.Index<Text> }

pub ImportIndexes is store.Indexes<Text, Import> {
  fn add_keys(edit self, _id: Text, row: Import) { @document.add(row.document) }
}

pub type LinkKind = design | requirement | test
pub LinkKind is Json

// A link's last review, and the baseline that it was made against.
pub data Review { baseline: Int, stamp: Stamp }

// `name` is beneath the requirement `upper`. This is a row of `State.links` along with its key.
pub data Link { upper: Text, kind: LinkKind, name: Text, review: Review }

pub type LinkKey = (Text, Text, Text)

pub fn Link.key(self) -> LinkKey { (@upper, @kind.name, @name) }

pub fn Link.of(key: LinkKey, review: Review) -> Link {
  claim result.upper == key.0 and result.kind.name == key.1 and result.name == key.2
  claim result.review == review

  kind = LinkKind.from_name(key.1) else panic("a key is made from a kind")
  Link { upper: key.0, kind, name: key.2, review }
}

pub data LinkIndexes { lower: store.Index<(Text, Text)> }

pub LinkIndexes is store.Indexes<LinkKey, Review> {
  fn add_keys(edit self, key: LinkKey, _review: Review) { @lower.add((key.1, key.2)) }
}

pub data TestResult { run: Run, stamp: Stamp }

pub type State {
  pub baseline: Int = 0,  // the latest
  pub documents: store.Table<Text, Document> = store.Table(),
  pub imports: store.Table<Text, Import, store.InMemory, ImportIndexes> = store.Table(),
  pub paragraphs: store.Table<(Text, Int), Paragraph> = store.Table(),  // by import and position
  pub requirements: store.Table<Text, Requirement> = store.Table(),
  pub links: store.Table<LinkKey, Review, store.InMemory, LinkIndexes> = store.Table(),
  pub results: store.Table<(Text, Int), TestResult> = store.Table(),  // by test, oldest first
  pub set_aside: store.Table<Text, SetAside> = store.Table(),         // for each paged import
}

pub State is store.Tables

// Whether the identifier's document has counted as far as its serial.
pub fn State.has_issued(self, id: Str) -> Bool {
  (code, some(digits)) = id.cut_last('-') else return false
  digits.to_int() is some(serial) and @documents.get(code) is some(it) and serial <= it.last_serial
}

// What's true of a new server's rows, and what every change is proved to keep true.
pub spec fn State.is_valid(self) -> Bool {
  (every id: Text {
    if @requirements.row(id) is some(row) {
      @has_issued(id)
        and row.changed_in <= @baseline
        and 0 <= row.doubt.baseline <= @baseline
        and (row.is_deleted or row.split_into.is_empty())
    }
  })
    and @baseline >= 0
    and @has_no_review_after(@baseline)
    and every import_id: Text {
      if @imports.row(import_id)?.commit is some(commit) { @has_rows_for(commit.ids) }
    }
}

pub spec fn State.has_no_review_after(self, baseline: Int) -> Bool {
  every key: LinkKey {
    if @links.row(key) is some(review) { review.baseline <= baseline }
  }
}

pub spec fn State.has_rows_for(self, ids: [Text?]) -> Bool {
  every listed in ids {
    if listed is some(id) { @requirements.row(id) is not none }
  }
}

// Whether one requirement is linked directly beneath another.
pub spec fn State.is_beneath(self, lower: Text, upper: Text) -> Bool {
  @links.row((upper, LinkKind.requirement.name, lower)) is not none
}

// The requirement that each paragraph of the import's base is.
pub spec fn State.ids_before(self, import_id: Text) -> [Text?] {
  if @imports.row(import_id)?.base is some(base) and @imports.row(base)?.commit is some(commit) {
    commit.ids
  } else {
    []
  }
}

pub proof fn new_state_is_valid() { claim State {}.is_valid() }

pub fn State.paragraphs_of(self, import_id: Text?) -> List<Paragraph> {
  @paragraphs.all().under(import_id else return []).values()
}

// The requirement that each of a committed import's paragraphs is.
pub fn State.ids_in(self, import_id: Text?) -> List<Text?> {
  row = @imports.get(import_id else return [])
  row?.commit?.ids else panic("a committed import is never changed")
}

// An import that isn't paged has none.
pub fn State.running_lines(self, import_id: Str) -> List<Text> {
  @set_aside.get(import_id)?.running.map(it => it.text) else []
}

pub fn State.paragraph(self, place: Place) -> Paragraph {
  @paragraphs.get((place.import_id, place.position)) else panic("a paragraph stays with its import")
}

// For an identifier that's stored in another row.
pub fn State.requirement(self, id: Str) -> Requirement {
  @requirements.get(id) else panic("a requirement is never removed")
}

pub fn State.links_beneath(self, id: Str) -> List<Link> {
  claim every link in result { link.upper == id and @links.row(link.key()) == link.review }
  claim every key: LinkKey {
    if key.0 == id and @links.row(key) is not none {
      any link in result { link.key() == key }
    }
  }

  rows = @links.all().under(id).to_list()
  prove every key: LinkKey {
    if key.0 == id and @links.row(key) is not none {
      any row in rows { row.0 == key }
    }
  }

  links = rows.map(((key, review)) => Link.of(key, review))
  prove every at, row in rows { links[at].key() == row.0 }
  links
}

pub fn State.links_above(self, kind: LinkKind, name: Str) -> List<Link> {
  claim every link in result {
    link.kind == kind and link.name == name and @links.row(link.key()) == link.review
  }

  claim every key: LinkKey {
    if key.1 == kind.name and key.2 == name and @links.row(key) is not none {
      any link in result { link.key() == key }
    }
  }

  @links.all_with_key(it => it.lower, (kind.name, name)).map(row => Link.of(row.key(), row.value()))
}

pub fn State.requirements_beneath(self, id: Str) -> List<Text> {
  @links.all().under((id, LinkKind.requirement.name)).keys().map(key => key.2)
}

pub fn State.hierarchy(self) -> Hierarchy<Text> {
  claim every upper: Text, lower: Text {
    (result.get(upper)?.has(lower) == true) == @is_beneath(lower, upper)
  }

  keys = @links.all_by(it => it.lower).under(LinkKind.requirement.name).keys()
  prove every key: LinkKey {
    keys.has(key) == (key.1 == LinkKind.requirement.name and @links.row(key) is not none)
  }

  var hierarchy = Hierarchy<Text>()
  for at, (upper, _, lower) in keys {
    invariant every above: Text, below: Text {
      (hierarchy.get(above)?.has(below) == true)
        == keys[..at].has((above, LinkKind.requirement.name, below))
    }

    hierarchy.get_or_insert(upper, []).push(lower)
  }

  hierarchy
}

pub spec fn State.is_latest(self, name: Text, serial: Int) -> Bool {
  every later: Int { later <= serial or @results.row((name, later)) is none }
}

pub fn State.latest_result(self, name: Str) -> TestResult? {
  claim if result is some(row) {
    any serial: Int {
      @is_latest(name, serial) and @results.row((name, serial)) == row
    }
  }

  rows = @results.all().under(name).reversed().limit(1).to_list()
  (key, latest) = try rows.first()
  prove key.0 == name and @results.row(key) == latest
  prove @is_latest(name, key.1)
  latest
}

pub fn State.support(self, link: Link) -> Support {
  match link.kind {
    :design => :design(link.review.baseline)
    :requirement => :requirement(link.review.baseline, link.name, @requirement(link.name))
    :test => :test(@latest_result(link.name)?.run)
  }
}

pub const database = saved_state.Database<State>.new()

const max_documents = 1_000
pub const max_links = 100_000  // A commit may have to visit them all, while other changes wait.

pub State is saved_state.Stored {
  keeps_members = true

  fn rules(before: State, after: State, edit tx: Tx) {
    // A new table won't compile until it's listed here.
    State { baseline, documents, imports, paragraphs, requirements, links, results, set_aside } =
      after

    ids_stay_taken = requirements.all_changes(before.requirements, (_, was, now) => {
      earlier = was else return true
      now is some(later)
        and (not earlier.is_deleted or (later.is_deleted and later.place == earlier.place))
    })

    kept_ids_stay_taken =
      tx.keeps_rule("a requirement's identifier is never freed or used again", ids_stay_taken)
    proved require kept_ids_stay_taken

    ids_are_fresh = requirements.all_changes(before.requirements, (id, was, _) => {
      was is not none or (not before.has_issued(id) and after.has_issued(id))
    })

    kept_ids_are_fresh = tx.keeps_rule("a new identifier has never been issued", ids_are_fresh)
    proved require kept_ids_are_fresh

    serials_rise = documents.all_changes(before.documents, (_, was, now) => {
      was is not some(earlier) or (now is some(later) and earlier.last_serial <= later.last_serial)
    })

    kept_serials_rise =
      tx.keeps_rule("a document is never removed, and its serial never falls", serials_rise)
    proved require kept_serials_rise

    doubt_stays = requirements.all_changes(before.requirements, (_, was, now) => {
      (was?.doubt.baseline else 0) <= (now?.doubt.baseline else 0)
    })

    tx.guard_rule("doubt is never taken back", doubt_stays)

    is_commit = baseline == before.baseline + 1 and access.is_lead(tx)
    is_untouched = baseline == before.baseline
      and requirements.all_changes(before.requirements, (_, _, _) => false)
    tx.guard_rule("requirements only change in a lead's commit", is_commit or is_untouched)

    reviews_are_past =
      links.all_new_values(before.links, review => review.baseline, it => it <= baseline)
    tx.guard_rule("a review is never of a future baseline", reviews_are_past)

    runs_are_past =
      results.all_new_values(before.results, row => row.run.baseline, it => it <= baseline)
    kept_runs_are_past = tx.keeps_rule("a test result is never of a future baseline", runs_are_past)
    proved require kept_runs_are_past

    results_are_fixed = results.all_old_rows(before.results, _ => false)
    kept_results_are_fixed = tx.keeps_rule("a test result is never changed", results_are_fixed)
    proved require kept_results_are_fixed

    commits_are_fixed = imports.all_old_rows(before.imports, row => row.commit is none)
    kept_commits_are_fixed = tx.keeps_rule("a committed import is never changed", commits_are_fixed)
    proved require kept_commits_are_fixed

    // A lead names the version that they saw, and a commit's fates are worked out before its
    // change.
    versions_tell = imports.all_changes(before.imports, (_, was, now) => {
      (some(earlier), some(later)) = (was, now) else return true
      is_corrected = later.version > earlier.version and later.commit is none
      is_same = later.version == earlier.version
        and later.origins == earlier.origins
        and later.marks == earlier.marks
      later.document == earlier.document
        and later.base == earlier.base
        and later.front_text == earlier.front_text
        and (is_corrected or is_same)
    })

    kept_versions_tell =
      tx.keeps_rule("a draft's matches and marks only change in a new version", versions_tell)
    proved require kept_versions_tell

    commits_are_current = imports.all_changes(before.imports, (_, was, now) => {
      now?.commit is none
        or (was is some(draft) and before.documents.get(draft.document)?.import_id == draft.base)
    })

    kept_commits_are_current =
      tx.keeps_rule("only a draft of the current edition is committed", commits_are_current)
    proved require kept_commits_are_current

    text_is_fixed = paragraphs.all_changes(
      before.paragraphs,
      ((id, _), was, now) => was is none or (now is none and not after.imports.has(id)),
    )

    kept_text_is_fixed =
      tx.keeps_rule("a paragraph stays as it was uploaded, while its import does", text_is_fixed)
    proved require kept_text_is_fixed

    rest_is_fixed = set_aside.all_changes(
      before.set_aside,
      (id, was, now) => was is none or (now is none and not after.imports.has(id)),
    )

    kept_rest_is_fixed =
      tx.keeps_rule("what's set aside stays, while its import does", rest_is_fixed)
    proved require kept_rest_is_fixed

    tx.guard_rule(
      "the documents are within their quota",
      documents.size() <= max_documents,
      message: "There can be at most 1,000 documents.",
    )

    tx.guard_rule(
      "the links are within their quota",
      links.size() <= max_links,
      message: "There can be at most 100,000 links.",
    )

    if not tx.skips_proof {
      proved require if before.is_valid() { after.is_valid() }
      proved require if before.is_valid() { doubt_stays }
      proved require if before.is_valid() { reviews_are_past }
    }
  }
}
