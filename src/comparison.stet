// Decides what has become of each old paragraph, given where each new one came from. The wording
// alone decides, so no choice of matches can pass off a change in content as layout.
import ./edition { Edition, Origins }
import ./tokens { Token }
import ./wording { Renumbering }

// Each holds positions in the new edition. A paragraph that's `kept` says what it said before.
pub type Fate = kept(Size) | changed(Size) | split(List<Size>) | deleted

// `fates` has one item for each old paragraph.
pub data Comparison { fates: List<Fate>, renumbering: Renumbering }

spec fn is_unchanged(
  before: Edition,
  old_at: Int,
  after: Edition,
  at: Int,
  renumbering: Renumbering,
) -> Bool {
  before.entries.get(old_at) is some(was)
    and after.entries.get(at) is some(now)
    and wording.says_the_same(was.wording, now.wording, renumbering)
}

pub fn compare(before: Edition, after: Edition, origins: Origins) -> Comparison {
  claim result.fates.size == before.entries.size

  // A paragraph that has one match is kept if it says the same, and otherwise it's changed.
  claim every old_at in 0..before.entries.size {
    match result.fates[old_at] {
      :kept(at) => is_unchanged(before, old_at, after, at, result.renumbering)
      :changed(at) => not is_unchanged(before, old_at, after, at, result.renumbering)
      :split(parts) => parts.size >= 2
      :deleted => true
    }
  }

  var successors = List.filled(before.entries.size, List<Size>())
  for at, origin in origins {
    if origin is some(old_at) { successors[old_at].push(at) }
  }

  var renumbering = Renumbering()
  for old_at, entry in before.entries {
    if successors[old_at] is [at] {
      renumbering[entry.paragraph.number] = after.entries[at].paragraph.number
    }
  }

  fates = List.filled_by(
    before.entries.size,
    at => fate_of(before.entries[at].wording, successors[at], after, renumbering),
  )

  Comparison { fates, renumbering }
}

fn fate_of(was: [Token], successors: [Size], after: Edition, renumbering: Renumbering) -> Fate {
  match successors {
    [] => :deleted
    [at] if wording.is_same(was, after.entries[at].wording, renumbering) => :kept(at)
    [at] => :changed(at)
    else => :split(copy successors)
  }
}

pub fn Fate.successors(self) -> List<Size> {
  match self {
    :kept(at) | :changed(at) => [at]
    :split(parts) => parts
    :deleted => []
  }
}
