// Decides whether some new paragraphs are the parts of one old requirement.
import ./similarity { Terms }

// In percent: how much of a part has to come from the whole, and of the whole to be in the parts.
const min_containment = 60
const min_coverage = 70

pub fn is_drawn_from(shared: Int, part: Terms) -> Bool {
  shared > 0 and 100 * shared >= min_containment * part.total
}

// Returns the candidates that are parts of `whole`, or nothing if it wasn't split. A candidate is a
// position in `paragraphs`. One that only repeats those before it is a new requirement.
pub fn parts_of(whole: Terms, candidates: [Size], paragraphs: [Terms]) -> List<Size> {
  var parts = List<Size>(), covered = Set<Size>(), coverage = 0
  for at in candidates {
    part = paragraphs[at]
    var shared = 0, fresh = 0
    for id, weight in part.weights {
      if not whole.weights.has(id) { continue }
      shared += weight
      if not covered.has(id) { fresh += weight }
    }

    // "N1 to 105 % and N2 to 102 %" splits into near twins, so a close copy needs little that's
    // fresh.
    is_close_copy = 10 * shared >= 9 * part.total
    if fresh > 0 and (is_close_copy or 4 * fresh >= part.total) {
      parts.push(at)
      covered.extend(part.weights.keys())
      coverage += fresh
    }
  }

  if parts.size >= 2 and 100 * coverage >= min_coverage * whole.total { parts } else { [] }
}
