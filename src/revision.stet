// What an import does to the edition before it. Its preview describes this, and its commit applies
// the same, so a lead commits just what they saw.
import ./comparison { Comparison, Fate }
import ./edition { Edition, Origins }
import ./matching
import ./outline { Paragraph }
import ./state { Import, State }

// `ids`, `marks` and `fates` go by the positions of the old paragraphs.
pub type Revision {
  pub readonly before: Edition,
  pub readonly after: Edition,
  pub readonly ids: List<Text?>,  // the requirement that each is
  pub readonly origins: Origins,
  pub readonly marks: Set<Size>,
  pub readonly without_marks: Comparison,
  pub readonly fates: List<Fate>,  // with the marks
}

pub fn Revision.new(
  take before: Edition,
  take after: Edition,
  take ids: List<Text?>,
  take origins: Origins,
  take marks: Set<Size>,
) -> Revision {
  without_marks = comparison.compare(before, after, origins)
  fates = comparison.with_marks(before, after, origins, without_marks.fates, marks)
  Revision { before, after, ids, origins, marks, without_marks, fates }
}

pub fn Revision.load(state: State, id: Str, row: Import) -> Revision {
  paragraphs = state.paragraphs_of(id)
  before = base_edition(state, row.base, paragraphs)
  after = Edition(paragraphs, [], before.numbering)
  Revision(before, after, state.ids_in(row.base), row.origins, row.marks)
}

// Guesses where an upload's paragraphs came from, and settles which of them are stored as headings.
pub fn propose(state: State, base: Text?, edit paragraphs: [Paragraph]) -> Origins {
  before = base_edition(state, base, paragraphs)
  matching.propose(before, before.revised_as(edit paragraphs))
}

// The committed import `base`, read so that it can be compared with the `revised` paragraphs.
fn base_edition(state: State, base: Text?, revised: [Paragraph]) -> Edition {
  committed = state.paragraphs_of(base)
  Edition(committed, state.ids_in(base), edition.numbering_of(committed, revised))
}
