// The routes for imports. An import is a draft, which changes nothing until a lead commits it.
import error
import format
import json { Json }
import server/http { Created, Reply, Request, Response, SignedIn }
import server/verbs { Verbs }
import ./access { Lead }
import ./baseline
import ./budgets
import ./comparison { Fate }
import ./edition
import ./outer_text { FrontText, RunningText }
import ./outline { Paragraph }
import ./report { Report }
import ./revision { Revision }
import ./set_aside { Item }
import ./state { database, Import, Stamp, State }
import ./tokens { Numbering }
import ./uploads { Form }
import ./wording
import ./worklist { Worklist }

pub fn add_routes(edit router: http.Router<Text>) {
  router.read("GET /documents/:code/imports", list)
  router.with(budgets.heavy, group => {
    group.read("GET /imports/:id", show)
    group.write("PUT /imports/:id/matches/:requirement", correct)
    group.write("POST /imports/:id/commit", commit)
    group.write("DELETE /imports/:id", discard)

    // The identifiers of 10,000 requirements can take a quarter of this.
    group.with(
      http.Options { max_body: 1 << 20 },
      lists => lists.write("PUT /imports/:id/marks", mark),
    )

    // Matching takes about 10 s if 10,000 paragraphs all change, and all resemble each other.
    group.with(http.Options { max_body: 4 << 20, cpu: 60s }, large => {
      large.write("POST /documents/:code/imports", upload)
    })
  })
}

// A draft is outdated once another import of its document is committed.
type Status = draft | outdated | committed

fn status_of(state: State, row: Import) -> Status {
  if row.commit is not none { return :committed }
  if state.documents.get(row.document)?.import_id == row.base { :draft } else { :outdated }
}

data ImportView is Json {
  id: Text,
  document: Text,
  status: Status,
  version: Int,
  uploaded: Stamp,
  committed: Stamp?,
  baseline: Int?,
}

fn view(state: State, id: Str, row: Import) -> ImportView {
  ImportView {
    id,
    document: row.document,
    status: status_of(state, row),
    version: row.version,
    uploaded: row.uploaded,
    committed: row.commit?.stamp,
    baseline: row.commit?.baseline,
  }
}

data Imports is Json { imports: List<ImportView> }

fn list(_: SignedIn<Text>, request: Request, code: Str) -> Imports {
  database.read(request, state => {
    _ = error.found(state.documents.get(code))
    rows = state.imports.all_with_key(it => it.document, code)
    Imports { imports: rows.to_list().map(((id, row)) => view(state, id, row)) }
  })
}

data Upload { form: Form? }
Upload is http.Query { null_is_none = false }

// Matching takes a while, so it's done before the change. If another import is committed meanwhile,
// this one is just outdated from the start.
fn upload(
  caller: SignedIn<Text>,
  request: Request,
  code: Str,
  wanted: Upload,
  body: http.Body,
) -> Response {
  (base, text, rest, origins) = database.read(request, state => {
    document = error.found(state.documents.get(code))
    var (uploaded, left_out) = uploads.read(body.bytes, wanted.form)
    proposed = revision.propose(state, document.import_id, edit uploaded.paragraphs)
    (document.import_id, uploaded, left_out, proposed)
  })

  database.write(request, caller, (state, tx) => {
    id = tx.new_id()
    draft = Import {
      document: code,
      base,
      origins,
      uploaded: Stamp.of(tx),
      front_text: text.front_text,
    }

    state.imports.insert(id, draft)
    for at, paragraph in text.paragraphs { state.paragraphs.insert((id, at), paragraph) }
    if rest is some(lines) { state.set_aside.insert(id, lines) }
    Created(view(state, id, draft)).respond()
  })
}

// Commits an import, and returns the work that this causes.
fn commit_and_list(edit state: State, id: Str, fates: [Fate], stamp: Stamp) -> Worklist {
  baseline.commit(edit state, id, fates, stamp)
  worklist.outstanding(state, since: state.baseline)
}

// What a commit would ask for now, or none if it would be refused. It's tried on a copy of the
// state, so the two can't disagree.
fn foreseen_work(state: State, id: Str, row: Import, fates: [Fate]) -> Worklist? {
  if status_of(state, row) is not :draft { return none }

  var trial = copy state

  // allow(lost-edit): this is a dry run
  commit_and_list(edit trial, id, fates, row.uploaded) catch error.Error { status: 409, .. } {
    none
  }
}

data Preview is Json {
  summary: format.Flat<ImportView>,
  front_text: FrontText?,
  running_text: RunningText?,
  set_aside: List<Item>?,
  report: format.Flat<Report>,
  to_repeat: Worklist?,
}

fn show(_: SignedIn<Text>, request: Request, id: Str) -> Preview {
  database.read(request, state => {
    row = error.found(state.imports.get(id))
    revised = Revision.load(state, id, row)
    Preview {
      summary: format.Flat(view(state, id, row)),
      front_text: outer_text.changed_front(state, row, revised),
      running_text: outer_text.changed_running(state, id, row, revised),
      set_aside: state.set_aside.get(id)?.items(),
      report: format.Flat(report.describe(revised)),
      to_repeat: foreseen_work(state, id, row, revised.fates),
    }
  })
}

fn already_committed() -> error.Error {
  error.conflict("This import has been committed.", code: "committed")
}

// Fails unless the import is a current draft, at the version that the caller saw.
fn check_draft(state: State, row: Import, version: Int) {
  match status_of(state, row) {
    :committed => fail already_committed()
    :outdated =>
      fail error.conflict("The document has changed since. Upload it again.", code: "outdated")
    :draft => {}
  }

  if row.version != version {
    fail error.conflict("The matches are at version {row.version}.", code: "wrong_version")
  }
}

// `paragraphs` has the numbers of those that the requirement has become: one for a match, several
// for a split, and none if it's deleted.
data Correction is Json { version: Int, paragraphs: List<Text> }

fn correct(
  caller: Lead,
  request: Request,
  id: Str,
  requirement: Str,
  correction: Correction,
) -> Response {
  database.write(request, caller, (state, _) => {
    var row = error.found(state.imports.get(id))
    check_draft(state, row, correction.version)
    origin = error.found(state.ids_in(row.base).find_where(it => it == requirement))
    was = state.paragraph(state.requirement(requirement).place)
    paragraphs = state.paragraphs_of(id)
    numbering = edition.numbering_of(state.paragraphs_of(row.base), paragraphs)
    positions = positions_of(correction.paragraphs, paragraphs, was, numbering)
    reassign(edit row.origins, origin, positions)
    row.version += 1
    state.imports.put(id, row)
    http.json_of(200, view(state, id, row))
  })
}

// A requirement can only become a heading whole, and with the words that it `was` written in.
fn positions_of(
  numbers: [Text],
  paragraphs: [Paragraph],
  was: Paragraph,
  numbering: Numbering,
) -> Set<Size> {
  wanted = Set.of(numbers)
  var positions = Set<Size>()
  for at, paragraph in paragraphs {
    if not wanted.has(paragraph.number) { continue }
    if not paragraph.is_heading
        or (wanted.size == 1 and wording.has_same_words(was.text, paragraph.text, numbering)) {
      positions.add(at)
    }
  }

  if positions.size != wanted.size {
    fail error.new(
      422,
      "A number is a heading's, or isn't in this import.",
      code: "no_such_paragraph",
    )
  }

  positions
}

// The paragraphs are taken from whatever they were matched to, and the origin's others become new.
fn reassign(edit origins: [Size?], origin: Size, positions: Set<Size>) {
  for at in 0..origins.size {
    if positions.has(at) {
      origins[at] = origin
    } else if origins[at] == origin {
      origins[at] = none
    }
  }
}

data Marks is Json { version: Int, requirements: List<Text> }

fn mark(caller: Lead, request: Request, id: Str, marks: Marks) -> Response {
  database.write(request, caller, (state, _) => {
    var row = error.found(state.imports.get(id))
    check_draft(state, row, marks.version)
    var positions = Map<Text, Size>()
    for at, listed in state.ids_in(row.base) { positions[listed else continue] = at }
    row.marks = Set.of(marks.requirements.map(it => error.found(positions.get(it))))
    row.version += 1
    state.imports.put(id, row)
    http.json_of(200, view(state, id, row))
  })
}

data Confirmation is Json { version: Int }
data Receipt is Json { summary: format.Flat<ImportView>, to_repeat: Worklist }

// The comparison is made before the change, which then checks that it was of the same version. The
// refusals wait for the change too, so that a repeat of a request that succeeded gets its reply.
fn commit(caller: Lead, request: Request, id: Str, seen: Confirmation) -> Response {
  (compared_version, fates) = database.read(request, state => {
    row = error.found(state.imports.get(id))
    (row.version, Revision.load(state, id, row).fates)
  })

  database.write(request, caller, (state, tx) => {
    row = error.found(state.imports.get(id))
    check_draft(state, row, seen.version)
    check_draft(state, row, compared_version)
    to_repeat = commit_and_list(edit state, id, fates, Stamp.of(tx))
    summary = format.Flat(view(state, id, error.found(state.imports.get(id))))
    http.json_of(200, Receipt { summary, to_repeat })
  })
}

fn discard(caller: SignedIn<Text>, request: Request, id: Str) -> Response {
  database.write(request, caller, (state, tx) => {
    draft = error.found(state.imports.get(id))
    if draft.commit is not none { fail already_committed() }
    if not access.may_discard(tx, draft.uploaded.by) {
      fail error.forbidden("Only a lead may discard someone else's import.")
    }

    state.imports.remove(id)
    _ = state.paragraphs.remove_range(:under(id))
    state.set_aside.remove(id)
    http.empty(204)
  })
}
