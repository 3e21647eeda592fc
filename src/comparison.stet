// Decides what has become of each old paragraph, given where each new one came from. The wording
// alone decides, so no choice of matches can pass off a change in content as layout.
import ./edition { Edition, Origins }
import ./tokens { Token }
import ./wording { Renumbering }

// Each holds positions in the new edition. A paragraph that's `kept` says what it said before.
pub type Fate = kept(Size) | changed(Size) | split(List<Size>) | deleted

// `fates` has one item for each old paragraph.
pub data Comparison { fates: List<Fate>, renumbering: Renumbering }

pub fn compare(before: Edition, after: Edition, origins: Origins) -> Comparison {
  var successors = List.filled(before.entries.size, List<Size>())
  for at, origin in origins {
    if origin is some(old_at) { successors[old_at].push(at) }
  }

  var renumbering = Renumbering()
  for old_at, entry in before.entries {
    if successors[old_at] is [at] {
      renumbering[entry.paragraph.number] = after.entries[at].paragraph.number
    }
  }

  fates = List.filled_by(
    before.entries.size,
    at => fate_of(before.entries[at].wording, successors[at], after, renumbering),
  )

  Comparison { fates, renumbering }
}

fn fate_of(was: [Token], successors: [Size], after: Edition, renumbering: Renumbering) -> Fate {
  match successors {
    [] => :deleted
    [at] if wording.is_same(was, after.entries[at].wording, renumbering) => :kept(at)
    [at] => :changed(at)
    else => :split(copy successors)
  }
}

pub fn Fate.successors(self) -> List<Size> {
  match self {
    :kept(at) | :changed(at) => [at]
    :split(parts) => parts
    :deleted => []
  }
}
