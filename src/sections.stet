// Follows the sections whose numbers can be cited, but have no match to tell where they went. Such
// a section's heading was renamed, is numbered 3.0 and not 3, or is missing.
import ./edition { Edition }
import ./wording { Renumbering }

// The numbers that name a section around this paragraph, nearest first.
pub fn around(number: Str) -> List<Text> {
  var found = List<Text>(), rest = number
  while rest.cut_last('.') is (section, some(_)) {
    found.push(section)
    found.push("{section}.0")
    rest = section
  }

  found
}

expect around("3.2.1") == ["3.2", "3.2.0", "3", "3.0"]

// Whether a matched paragraph that was in the one section is now in the other.
spec fn has_carried(matched: Renumbering, was: Text, now: Text) -> Bool {
  any from, to in matched { around(from).has(was) and around(to).has(now) }
}

// Adds each such section to the matched paragraphs. It has become another if most of its paragraphs
// are there now, and make up most of that one's.
pub fn added_to(matched: Renumbering, before: Edition, after: Edition) -> Renumbering {
  claim every was, now in matched { result.get(was) == now }
  claim every was, now in result {
    matched.get(was) == now or (not before.has_requirement(was) and has_carried(matched, was, now))
  }

  var moves = Map<(Text, Text), Int>()
  for from, to in matched {
    invariant every move, _ in moves { has_carried(matched, move.0, move.1) }

    news = around(to)
    for level, was in around(from) {
      invariant every move, _ in moves { has_carried(matched, move.0, move.1) }

      now = news.get(level) else break
      moves.increment((was, now))
    }
  }

  taken = Set.of(matched.values())
  (old_sizes, new_sizes) = (sizes_in(before, Set.of(matched.keys())), sizes_in(after, taken))
  var all = matched
  for (was, now), count in moves {
    invariant every from, to in matched { all.get(from) == to }
    invariant every from, to in all {
      matched.get(from) == to
        or (not before.has_requirement(from) and has_carried(matched, from, to))
    }

    if matched.has(was) or before.has_requirement(was) or taken.has(now) { continue }
    if 2 * count > max(old_sizes[was], new_sizes[now]) { all[was] = now }
  }

  all
}

// How many paragraphs each section has, including those that are deleted or added. A heading that
// has no match may only have been renamed, so it doesn't count.
fn sizes_in(edition: Edition, matched: Set<Text>) -> Map<Text, Int> {
  var sizes = Map<Text, Int>()
  for entry in edition.entries {
    if entry.paragraph.is_heading and not matched.has(entry.paragraph.number) { continue }
    for section in around(entry.paragraph.number) { sizes.increment(section) }
  }

  sizes
}
