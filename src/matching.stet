// Proposes where each paragraph of a new edition came from. This is a guess, which a lead confirms.
// What counts as changed is decided from the wording afterward, in comparison.stet.
import ./edition { Edition, Entry, Origins }
import ./lookalikes
import ./sections
import ./similarity { Terms, Weighed }
import ./splits
import ./tokens { Token }
import ./wording { Numbers }

const min_score = 50
const candidates_per_paragraph = 8

// Whether the editions have the same paragraphs in the same order, apart from their numbers and
// from references that name the same position in both.
pub spec fn is_renumbered_in_place(before: Edition, after: Edition) -> Bool {
  before.entries.size == after.entries.size and every at, was in before.entries {
    may_become(was, after.entries[at])
      and was.wording.size == after.entries[at].wording.size
      and every i, token in was.wording {
        is_same_in_place(before, token, after, after.entries[at].wording[i])
      }
  }
}

// The same, but a reference may also follow a section that has become another.
spec fn is_same_by_sections(before: Edition, after: Edition, in_place: Numbers) -> Bool {
  every at, was in before.entries {
    after.entries.get(at) is some(now)
      and may_become(was, now)
      and was.wording.size == now.wording.size
      and every i, token in was.wording {
        is_same_in_place(before, token, after, now.wording[i])
          or ((token.kind is :reference or now.wording[i].kind is :reference)
            and sections.has_become(before, token.text, after, now.wording[i].text, in_place))
      }
  }
}

spec fn may_become(was: Entry, now: Entry) -> Bool {
  was.is_requirement or now.paragraph.is_heading
}

spec fn is_same_in_place(before: Edition, was: Token, after: Edition, now: Token) -> Bool {
  was.text == now.text
    or ((was.kind is :reference or now.kind is :reference)
      and before.positions.get(was.text) is some(cited)
      and after.positions.get(now.text) == cited)
}

pub fn propose(before: Edition, after: Edition) -> Origins {
  // Renumbering alone needs no guess, which could mix up paragraphs that have the same words.
  claim if is_renumbered_in_place(before, after) {
    result.size == after.entries.size and every at, origin in result { origin == at }
  }

  if says_the_same_in_place(before, after) {
    return List.filled_by(after.entries.size, at => some(Size(at)))
  }

  guess(before, after)
}

fn says_the_same_in_place(before: Edition, after: Edition) -> Bool {
  claim if is_renumbered_in_place(before, after) { result }

  // The only other documents that pass have references that follow their sections.
  claim result
    == (before.entries.size == after.entries.size
      and is_same_by_sections(before, after, numbers_in_place(before, after)))

  if before.entries.size != after.entries.size { return false }
  renumbering = sections.added_to(numbers_in_place(before, after), before, after)
  for at, was in before.entries {
    now = after.entries[at]

    // A heading that has no identifier can't pass one on.
    needs_id = not was.is_requirement and not now.paragraph.is_heading
    if needs_id or not wording.is_same(was.wording, now.wording, renumbering) { return false }
  }

  true
}

fn numbers_in_place(before: Edition, after: Edition) -> Numbers {
  claim every number: Text, now: Text {
    (result.get(number) == now)
      == (before.positions.get(number) is some(at) and after.positions.get(now) == at)
  }

  var in_place = Numbers()
  for at, was in before.entries {
    invariant every number: Text, now: Text {
      (in_place.get(number) == now)
        == (before.positions.get(number) is some(done)
          and done < at
          and after.positions.get(now) == done)
    }

    in_place[was.paragraph.number] = after.entries[at].paragraph.number
  }

  in_place
}

fn guess(before: Edition, after: Edition) -> Origins {
  var origins = lookalikes.find_origins(before, after)
  weighed = similarity.weigh(before, after)
  index = Index(weighed, unclaimed(before, origins))

  var candidates = List<Candidate>(), fragments = List<Candidate>(), expected = 0
  for at, entry in after.entries {
    if origins[at] is some(origin) {
      expected = origin
    } else if not entry.paragraph.is_heading {
      paragraph = weighed.after[at]
      overlaps = index.overlaps(paragraph)
      candidates.append(index.most_similar(at, paragraph, overlaps, expected))
      if index.likeliest_whole(at, paragraph, overlaps, expected) is some(it) { fragments.push(it) }
    }

    expected += 1
  }

  pair_best_first(candidates, edit origins)
  add_splits(fragments, weighed, edit origins)
  origins
}

// The positions of the old requirements that nothing is matched to.
fn unclaimed(before: Edition, origins: Origins) -> List<Size> {
  taken = Set.of(origins.filter_map(origin => origin))
  var left = List<Size>()
  for at, entry in before.entries {
    if not taken.has(at) and entry.is_requirement { left.push(at) }
  }

  left
}

// `distance` is how far the origin is from where the paragraph's neighbors would put it.
data Candidate { at: Size, origin: Size, score: Int, distance: Int }

fn Candidate.rank(self) -> (Int, Int) { (-@score, @distance) }

fn pair_best_first(candidates: [Candidate], edit origins: Origins) {
  var taken = Set<Size>()
  for candidate in candidates.sorted_by(it => it.rank()) {
    if origins[candidate.at] is none and not taken.has(candidate.origin) {
      origins[candidate.at] = candidate.origin
      taken.add(candidate.origin)
    }
  }
}

// Tries each paragraph that's still unmatched as a part of the requirement that it's drawn from,
// along with that requirement's match if it has one.
fn add_splits(fragments: [Candidate], weighed: Weighed, edit origins: Origins) {
  var candidates = Map<Size, List<Size>>()
  for at, origin in origins {
    if origin is some(whole) { candidates[whole] = [at] }
  }

  for fragment in fragments {
    if origins[fragment.at] is none {
      candidates.get_or_insert(fragment.origin, []).push(fragment.at)
    }
  }

  for whole, positions in candidates {
    for at in splits.parts_of(weighed.before[whole], positions, weighed.after) {
      origins[at] = whole
    }
  }
}

// Some of the old paragraphs. `holders` has, for each term, the slots of those that use it.
type Index { positions: List<Size>, totals: List<Int>, holders: List<List<u32>> }

fn Index.new(weighed: Weighed, take positions: List<Size>) -> Index {
  var holders = List.filled(weighed.term_count, List<u32>())
  for slot, at in positions {
    for id, _ in weighed.before[at].weights { holders[id].push(u32(slot)) }
  }

  Index { totals: positions.map(at => weighed.before[at].total), positions, holders }
}

// For each slot, the weight that its paragraph shares with this one.
fn Index.overlaps(self, paragraph: Terms) -> List<Int> {
  var shared = List.filled(@positions.size, 0)
  for id, weight in paragraph.weights {
    for slot in @holders[id] { shared[slot] += weight }
  }

  shared
}

fn Index.most_similar(
  self,
  at: Size,
  paragraph: Terms,
  overlaps: [Int],
  expected: Int,
) -> List<Candidate> {
  var best = List<Candidate>()
  for slot, shared in overlaps {
    score = similarity.score(shared, paragraph.total, @totals[slot])
    if score < min_score { continue }

    origin = @positions[slot]
    candidate = Candidate { at, origin, score, distance: (origin - expected).abs() }
    if best.size == candidates_per_paragraph {
      if best[best.size - 1].rank() <= candidate.rank() { continue }
      _ = best.pop()
    }

    best.insert(best.partition_point(it => it.rank() <= candidate.rank()), candidate)
  }

  best
}

// The old paragraph that has the most of this one in it, if any has enough.
fn Index.likeliest_whole(
  self,
  at: Size,
  paragraph: Terms,
  overlaps: [Int],
  expected: Int,
) -> Candidate? {
  most = try overlaps.max()
  if not splits.is_drawn_from(most, paragraph) { return none }

  var best: Candidate? = none
  for slot, shared in overlaps {
    if shared < most { continue }
    origin = @positions[slot]
    score = similarity.score(shared, paragraph.total, @totals[slot])
    candidate = Candidate { at, origin, score, distance: (origin - expected).abs() }
    if best is not some(it) or candidate.distance < it.distance { best = candidate }
  }

  best
}
