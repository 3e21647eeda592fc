// Whether a link beneath a requirement can still be trusted. Doubt isn't a flag on the link, which
// could be lost by linking again. Evidence names the baseline that it's about, and is doubtful if
// the requirement has been put in doubt since.
import json { Json }
import ./comparison { Fate }
import ./requirement { Doubt, Requirement }

pub type Outcome = passed | failed

// One run of a test, and the baseline that it tested.
pub data Run { outcome: Outcome, baseline: Int }
pub Run is Json
pub Outcome is Json

// What's at the lower end of a link. A review is given as the baseline that it was made against.
pub type Support =
  | design(review: Int)
  | requirement(review: Int, id: Text, row: Requirement)
  | test(latest: Run?)

// An `orphaned` link has a deleted requirement at one end. It stays until a lead removes it.
pub type Standing = sound | doubtful | orphaned | failed | not_run
pub Standing is Json

// The latest reason to check this link again.
pub fn doubt_on(upper: Requirement, support: Support) -> Doubt {
  if support is :requirement(_, id, lower) and lower.changed_in > upper.doubt.baseline {
    Doubt { baseline: lower.changed_in, source: id }
  } else {
    upper.doubt
  }
}

pub fn standing(upper: Requirement, support: Support) -> Standing {
  claim (result is :sound)
    == (not upper.is_deleted and match support {
      :design(review) => review >= upper.doubt.baseline
      :requirement(review, _, lower) =>
        not lower.is_deleted and review >= upper.doubt.baseline and review >= lower.changed_in
      :test(latest) =>
        latest is some(run) and run.outcome is :passed and run.baseline >= upper.doubt.baseline
    })

  if upper.is_deleted or (support is :requirement(_, _, lower) and lower.is_deleted) {
    return :orphaned
  }

  since = doubt_on(upper, support).baseline
  match support {
    :design(review) | :requirement(review, _, _) => if review < since { :doubtful } else { :sound }
    :test(none) => :not_run
    :test(some(run)) if run.baseline < since => :doubtful
    :test(some(run)) => if run.outcome is :passed { :sound } else { :failed }
  }
}

spec fn dates_from_before(support: Support, baseline: Int) -> Bool {
  match support {
    :design(review) | :requirement(review, _, _) => review < baseline
    :test(latest) => latest is some(run) and run.baseline < baseline
  }
}

// A change, a split or a deletion leaves none of a requirement's evidence standing, and layout
// leaves it all as it was.
pub proof fn only_content_casts_doubt(
  row: Requirement,
  support: Support,
  id: Str,
  fate: Fate,
  import_id: Str,
  baseline: Int,
) {
  require not row.is_deleted
  claim if fate is :kept(_) {
    standing(row.revised(id, fate, import_id, baseline), support) == standing(row, support)
  } else if dates_from_before(support, baseline) {
    standing(row.revised(id, fate, import_id, baseline), support) is :doubtful | :orphaned
  }
}
