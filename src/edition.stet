// One issue of a document, made ready to be compared with another.
import ./lead_ins
import ./outline { Paragraph }
import ./references
import ./tokens { Numbering }
import ./wording { Renumbering, Wording }

// `parent` is the position of the nearest paragraph above this one in the outline, and `lead_in`
// that of the nearest one that this completes, such as "Above 30000 ft it shall:". A heading
// `is_requirement` too if it was one before it became a heading.
pub data Entry {
  paragraph: Paragraph,
  as_title: Text?,  // 3.0 for the title of 3.1, whether it's numbered 3 or 3.0
  wording: Wording,
  is_requirement: Bool,
  leads_in: Bool,  // whether the paragraphs under this one, if there are any, complete it
  parent: Size?,
  lead_in: Size?,
}

pub type Edition {
  pub readonly entries: List<Entry>,
  pub readonly positions: Map<Text, Size>,
  pub readonly numbering: Numbering,
}
  // Each number is that of just one paragraph.
  claim every at, entry in @entries { @positions.get(entry.paragraph.number) == at }
  claim every number, at in @positions { @entries.get(at)?.paragraph.number == number }

  // A paragraph comes after those that it's under.
  claim every at, entry in @entries { is_before(entry.parent, at) and is_before(entry.lead_in, at) }

spec fn is_before(above: Size?, at: Int) -> Bool { above is not some(it) or it < at }

// For each paragraph of a new edition, the position of the one that it came from in the old
// edition. Several paragraphs with one origin are a split.
pub type Origins = List<Size?>

// Whether the old paragraph has become this one, and no other.
pub spec fn is_only_match(origins: Origins, old_at: Int, at: Int) -> Bool {
  0 <= at < origins.size and every other, origin in origins { (origin == old_at) == (other == at) }
}

pub spec fn is_unchanged(
  before: Edition,
  old_at: Int,
  after: Edition,
  at: Int,
  renumbering: Renumbering,
) -> Bool {
  before.entries.get(old_at) is some(was)
    and after.entries.get(at) is some(now)
    and wording.says_the_same(was.wording, now.wording, renumbering)
}

// Two editions have to be read alike. If neither has an appendix, no letter can cite one.
pub fn numbering_of(before: [Paragraph], after: [Paragraph]) -> Numbering {
  has_appendix = before.last()?.letter() is not none or after.last()?.letter() is not none
  if has_appendix { :lettered } else { :plain }
}

// If the edition has been committed, `ids` has the requirement that each paragraph is.
pub fn Edition.new(
  paragraphs: [Paragraph],
  ids: [Text?] = [],
  numbering: Numbering = :plain,
) -> Edition {
  assemble(paragraphs, wordings_of(paragraphs, numbering), ids, numbering)
}

// The edition of an upload that revises this one. This one settles some of its headings, and those
// are set in `paragraphs`, so that they're stored as they were matched.
pub fn Edition.revised_as(self, edit paragraphs: [Paragraph]) -> Edition {
  wordings = wordings_of(paragraphs, @numbering)
  for at in @lasting_headings(paragraphs, wordings) { paragraphs[at].is_heading = true }
  assemble(paragraphs, wordings, [], @numbering)
}

// "Limits of Table A-1" is read as a heading, and "Limits of Table 2-1" as a lead-in, which would
// put all that's under it in doubt. Returns the positions of the new titles that stay headings.
fn Edition.lasting_headings(self, paragraphs: [Paragraph], wordings: [Wording]) -> List<Size> {
  var headings = Set<Text>(), lasting = List<Size>()
  for entry in @entries {
    if not entry.is_requirement and references.marked_in(entry.wording).any(it => it.is_table()) {
      headings.add(wording.without_references(entry.wording))
    }
  }

  if headings.is_empty() { return [] }
  for at, words in wordings {
    role = role_of(paragraphs, at, words)
    is_lead_in = role.as_title is not none and role.leads_in
    if is_lead_in and headings.has(wording.without_references(words)) { lasting.push(at) }
  }

  lasting
}

fn wordings_of(paragraphs: [Paragraph], numbering: Numbering) -> List<Wording> {
  paragraphs.map(paragraph => wording.of(paragraph.text, numbering))
}

// `wordings` has one for each paragraph.
fn assemble(
  paragraphs: [Paragraph],
  take wordings: List<Wording>,
  ids: [Text?],
  numbering: Numbering,
) -> Edition {
  var entries = List<Entry>(), positions = Map<Text, Size>()
  for at, words in take wordings {
    invariant entries.size == at

    paragraph = paragraphs[at]
    if positions.has(paragraph.number) { panic("a document's numbers rise") }

    parent = parent_of(paragraph.number, entries, positions)
    lead_in = match parent {
      some(above) if entries[above].leads_in => parent
      some(above) => entries[above].lead_in
      none => none
    }

    is_requirement = not paragraph.is_heading or ids.get(at) is some(some(_))
    Role { as_title, is_heading, leads_in } = role_of(paragraphs, at, words)
    entries.push(Entry {
      paragraph: Paragraph { ..paragraph, is_heading },
      as_title,
      wording: words,
      is_requirement,
      leads_in,
      parent,
      lead_in,
    })

    positions[paragraph.number] = at
  }

  Edition { entries, positions, numbering }
}

// What a paragraph is to those that follow it, as its `Entry` says.
type Role { as_title: Text?, is_heading: Bool, leads_in: Bool }

fn role_of(paragraphs: [Paragraph], at: Int, words: Wording) -> Role {
  paragraph = paragraphs[at]
  as_title = title_number(paragraphs, at)

  // An older build saved a title such as "3.0 Fuel" as no heading.
  is_heading =
    paragraph.is_heading or (as_title == paragraph.number and outline.may_be_heading(paragraph))
  leads_in = not is_heading
    and (not paragraph.text.ends_with(".")
      or (as_title is not none and lead_ins.has_unfinished_sentence(words)))
  Role { as_title, is_heading, leads_in }
}

// A heading doesn't count, even if it has kept an identifier.
pub fn Edition.has_requirement(self, number: Str) -> Bool {
  @positions.get(number) is some(at) and not @entries[at].paragraph.is_heading
}

pub spec fn Edition.parent(self, at: Int) -> Size? { @entries.get(at)?.parent else none }
pub spec fn Edition.lead_in(self, at: Int) -> Size? { @entries.get(at)?.lead_in else none }

pub spec fn Edition.is_title(self, at: Int) -> Bool {
  any entry in @entries { entry.parent == at }
}

pub fn Edition.titles(self) -> Set<Size> {
  claim every at: Size { result.has(at) == @is_title(at) }

  Set.of(@entries.filter_map(entry => entry.parent))
}

// Whether the paragraph at `at` is under `title`, at any depth.
pub spec fn Edition.is_under(self, at: Int, title: Int) -> Bool {
  claim if result { @is_title(title) and 0 <= title < at < @entries.size }
  decreases at

  @parent(at) is some(parent) and (parent == title or @is_under(parent, title))
}

// The positions of the paragraphs above this one in the outline, nearest first.
pub fn Edition.above(self, at: Size) -> List<Size> {
  claim every title: Size { result.has(title) == @is_under(at, title) }

  var found = List<Size>(), next = @entries[at].parent
  while next is some(parent) {
    invariant every title: Size {
      @is_under(at, title)
        == (found.has(title) or (next is some(it) and (it == title or @is_under(it, title))))
    }

    found.push(parent)
    next = @entries[parent].parent
  }

  found
}

fn title_number(paragraphs: [Paragraph], at: Int) -> Text? {
  (number, next) = (paragraphs[at].number, try paragraphs.get(at + 1)?.number)
  if number.strip_suffix(".0") is some(section)
      and next.starts_with("{section}.")
      and not is_first_item(paragraphs, at, next) {
    return number
  }

  if next.starts_with("{number}.") { "{number}.0" } else { none }
}

// Whether a 3.0 is only the first paragraph under a 3, and so is beside 3.1 and not above it.
fn is_first_item(paragraphs: [Paragraph], at: Int, next: Str) -> Bool {
  zero = paragraphs[at]
  title = paragraphs.get(at - 1) else return false
  may_lead = zero.text.ends_with(":") or (title.is_heading and not zero.text.ends_with("."))
  zero.number == "{title.number}.0" and (next.starts_with("{zero.number}.") or not may_lead)
}

fn parent_of(number: Str, entries: [Entry], positions: Map<Text, Size>) -> Size? {
  claim if result is some(at) {
    any _, position in positions { position == at }
  }

  var rest = number
  while rest.cut_last('.') is (above, some(_)) {
    zero = "{above}.0"
    if positions.get(zero) is some(at) and entries[at].as_title == zero { return at }
    if positions.get(above) is some(at) { return at }
    rest = above
  }

  none
}
