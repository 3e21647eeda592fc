// A requirement, and what a new baseline does to it. Baselines are numbered across all documents,
// one for each commit.
import json { Json }
import ./comparison { Fate }

// Where a requirement's current wording is.
pub data Place { import_id: Text, position: Size }

// Evidence from before `baseline` is doubtful, because of what happened to the requirement
// `source`.
pub data Doubt { baseline: Int, source: Text }
pub Doubt is Json

// The row of a deleted requirement is kept, so that its identifier stays taken.
pub data Requirement {
  place: Place,
  changed_in: Int,  // the baseline that last added, changed or deleted this requirement
  doubt: Doubt,     // the same for this one or any above it
  is_deleted: Bool = false,
  split_from: Text? = none,
  split_into: List<Text> = [],
}

pub fn Requirement.added(id: Str, take place: Place, baseline: Int) -> Requirement {
  Requirement { place, changed_in: baseline, doubt: Doubt { baseline, source: id } }
}

// A requirement that's split is deleted, and each of its parts is a new one.
pub fn Requirement.revised(
  self,
  id: Str,
  fate: Fate,
  import_id: Str,
  baseline: Int,
) -> Requirement {
  require not @is_deleted

  doubt = Doubt { baseline, source: id }
  match fate {
    :kept(position) => Requirement { ..self, place: Place { import_id, position } }
    :changed(position) => Requirement {
      ..self,
      place: Place { import_id, position },
      changed_in: baseline,
      doubt,
    }
    :split(_) | :deleted => Requirement { ..self, is_deleted: true, changed_in: baseline, doubt }
  }
}
