// Follows the sections whose numbers can be cited, but have no match to tell where they went. Such
// a section's heading was renamed, is numbered 3.0 and not 3, or is missing.
part section_terms

import ./edition { Edition, Entry }
import ./wording { Numbers, Renumbering }

// The numbers that name a section around this paragraph, nearest first.
pub fn around(number: Str) -> List<Text> {
  var found = List<Text>(), rest = number
  while rest.cut_last('.') is (section, some(_)) {
    found.push(section)
    found.push("{section}.0")
    rest = section
  }

  found
}

expect around("3.2.1") == ["3.2", "3.2.0", "3", "3.0"]

// The other way to cite a section: 3.0 for 3, and 3 for 3.0.
pub fn alias(number: Str) -> Text {
  if number.strip_suffix(".0") is some(section) { section } else { "{number}.0" }
}

// Adds each such section to the matched paragraphs. It has become another if most of its paragraphs
// are there now, and make up most of that one's.
pub fn added_to(matched: Numbers, before: Edition, after: Edition) -> Renumbering {
  claim identical(result.paragraphs, matched)
  claim every was: Text, now: Text {
    (result.sections.get(was) == now) == has_become(before, was, after, now, matched)
  }

  taken = Set.of(matched.values())
  old_sizes = tally(before.entries.map(it => counted_in(it, matched.has(it.paragraph.number))))
  new_sizes = tally(after.entries.map(it => counted_in(it, taken.has(it.paragraph.number))))
  moves = tally(before.entries.map(it => moves_of(it, after, matched)))
  prove every was: Text {
    (old_sizes.get(was) else 0)
      == before.entries.count(it => is_part(it, matched.has(it.paragraph.number), was))
  }

  prove every now: Text {
    (new_sizes.get(now) else 0)
      == after.entries.count(it => is_part(it, matched.values().has(it.paragraph.number), now))
  }

  prove every was: Text, now: Text {
    (moves.get((was, now)) else 0)
      == before.entries.count(it => is_carried(it, was, after, now, matched))
  }

  var sections = Numbers()
  for (was, now), count in moves {
    invariant every from: Text, to: Text {
      (sections.get(from) == to)
        == (not _rest.has((from, to)) and has_become(before, from, after, to, matched))
    }

    prove every other: Text {
      if other != now {
        not (has_become(before, was, after, now, matched)
          and has_become(before, was, after, other, matched))
      }
    } by {
      goes_one_way(before.entries, was, after, now, other, matched)
    }

    // A title that has a match is only followed there, which may be as 4 when it's numbered 4.0.
    may_leave = if matched.get(was) is some(to) {
      to == alias(now)
    } else {
      not before.has_requirement(was)
    }

    may_arrive = not taken.has(now) or matched.get(alias(was)) == now
    if not may_leave or not may_arrive { continue }

    // The counts leave out the section's own title, which is one more if it has gone along.
    title = matched.get(was) else matched.get(alias(was))
    own = Int(title is some(number) and after.entries[after.positions[number]].stands_for == now)
    if 2 * (count + own) > max(old_sizes[was], new_sizes[now]) + own { sections[was] = now }
  }

  Renumbering { paragraphs: matched, sections }
}

// The sections that a paragraph counts in, even if it's deleted or added. A heading that has no
// match may only have been renamed, so it counts in none.
fn counted_in(entry: Entry, is_matched: Bool) -> List<Text> {
  claim every section: Text { result.has(section) == is_part(entry, is_matched, section) }

  if is_matched { return around(entry.stands_for) }
  if entry.paragraph.is_heading { [] } else { around(entry.paragraph.number) }
}

// Pairs each section that a paragraph was in with the one that's now as far above it.
fn moves_of(entry: Entry, after: Edition, matched: Numbers) -> List<(Text, Text)> {
  claim every was: Text, now: Text {
    result.has((was, now)) == is_carried(entry, was, after, now, matched)
  }

  number = matched.get(entry.paragraph.number) else return []
  (olds, news) =
    (around(entry.stands_for), around(after.entries[after.positions[number]].stands_for))
  var moves = List<(Text, Text)>()
  for level, was in olds {
    invariant every from: Text, to: Text {
      moves.has((from, to))
        == (olds.find(from) is some(done) and done < level and news.get(done) == to)
    }

    if olds.find(was) == level and news.get(level) is some(now) { moves.push((was, now)) }
  }

  moves
}

// How many of the lists have each key.
fn tally<K: Key + Copy + Owned>(lists: [List<K>]) -> Map<K, Int> {
  claim every _, count in result { count > 0 }
  claim every key: K {
    (result.get(key) else 0) == lists.count(list => list.has(key))
  }

  var counts = Map<K, Int>()
  for at, list in lists {
    invariant every key: K {
      (counts.get(key) else 0) == lists[..at].count(it => it.has(key))
    }

    spec earlier = counts
    keys = Set.of(list)
    for key in keys {
      invariant every it: K {
        (counts.get(it) else 0)
          == (earlier.get(it) else 0) + Int(keys.has(it) and not _rest.has(it))
      }

      counts.increment(key)
    }
  }

  counts
}
