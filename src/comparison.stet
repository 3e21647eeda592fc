// Decides what has become of each old paragraph, given where each new one came from. The wording
// alone decides, so no choice of matches can pass off a change in content as layout.
import ./edition { Edition, Origins }
import ./titles
import ./tokens { Token }
import ./wording { Renumbering }

// Each holds positions in the new edition. A paragraph that's `kept` says what it said before.
pub type Fate = kept(Size) | changed(Size) | split(List<Size>) | deleted

// `fates` has one item for each old paragraph. `under_changed_facts` has those for which a number,
// unit or negation has changed above them in the outline.
pub data Comparison { fates: List<Fate>, renumbering: Renumbering, under_changed_facts: Set<Size> }

spec fn is_unchanged(
  before: Edition,
  old_at: Int,
  after: Edition,
  at: Int,
  renumbering: Renumbering,
) -> Bool {
  before.entries.get(old_at) is some(was)
    and after.entries.get(at) is some(now)
    and wording.says_the_same(was.wording, now.wording, renumbering)
}

pub fn compare(before: Edition, after: Edition, origins: Origins) -> Comparison {
  claim result.fates.size == before.entries.size

  // A paragraph that has one match is kept only if it says the same, and no fact above it was
  // found to have changed. Then only a lead-in can make it changed.
  claim every old_at in 0..before.entries.size {
    match result.fates[old_at] {
      :kept(at) => is_unchanged(before, old_at, after, at, result.renumbering)
        and not result.under_changed_facts.has(old_at)
      :changed(at) => not is_unchanged(before, old_at, after, at, result.renumbering)
        or result.under_changed_facts.has(old_at)
        or before.entries[old_at].lead_in is not none
        or after.entries.get(at)?.lead_in is not none
      :split(parts) => parts.size >= 2
      :deleted => true
    }
  }

  var successors = List.filled(before.entries.size, List<Size>())
  for at, origin in origins {
    if origin is some(old_at) { successors[old_at].push(at) }
  }

  var renumbering = Renumbering()
  for old_at, entry in before.entries {
    if successors[old_at] is [at] {
      renumbering[entry.paragraph.number] = after.entries[at].paragraph.number
    }
  }

  var fates = List.filled_by(
    before.entries.size,
    at => fate_of(before.entries[at].wording, successors[at], after, renumbering),
  )

  // A lead-in comes before what it leads into, so one pass reaches every depth.
  under_changed_facts = titles.under_changed_facts(before, after, origins, renumbering)
  for old_at, entry in before.entries {
    invariant every at in 0..fates.size {
      match fates[at] {
        :kept(now) => is_unchanged(before, at, after, now, renumbering)
          and (at >= old_at or not under_changed_facts.has(at))
        :changed(now) => not is_unchanged(before, at, after, now, renumbering)
          or under_changed_facts.has(at)
          or before.entries[at].lead_in is not none
          or after.entries.get(now)?.lead_in is not none
        :split(parts) => parts.size >= 2
        :deleted => true
      }
    }

    :kept(at) = fates[old_at] else continue
    if under_changed_facts.has(old_at)
        or has_other_lead_in(entry.lead_in, after.entries[at].lead_in, fates, origins) {
      fates[old_at] = :changed(at)
    }
  }

  Comparison { fates, renumbering, under_changed_facts }
}

// Renumbering alone can take a paragraph out from under its lead-in, or put it there, so that only
// counts if the lead-in has changed too.
fn has_other_lead_in(was: Size?, now: Size?, fates: [Fate], origins: Origins) -> Bool {
  match (was, now) {
    (some(old_at), some(at)) => fates[old_at] != :kept(at)
    (some(old_at), none) => fates[old_at] is not :kept(_)
    (none, some(at)) => origins[at] is not some(old_at) or fates[old_at] is not :kept(_)
    (none, none) => false
  }
}

fn fate_of(was: [Token], successors: [Size], after: Edition, renumbering: Renumbering) -> Fate {
  match successors {
    [] => :deleted
    [at] if wording.is_same(was, after.entries[at].wording, renumbering) => :kept(at)
    [at] => :changed(at)
    else => :split(copy successors)
  }
}

pub fn Fate.successors(self) -> List<Size> {
  match self {
    :kept(at) | :changed(at) => [at]
    :split(parts) => parts
    :deleted => []
  }
}
