// Follows the sections whose numbers can be cited, but have no match to tell where they went. Such
// a section's heading was renamed, is numbered 3.0 and not 3, or is missing.
part section_terms

import ./edition { Edition, Entry }
import ./wording { Numbers, Renumbering }

// The numbers that name a section around this paragraph, nearest first.
pub fn around(number: Str) -> List<Text> {
  var found = List<Text>(), rest = number
  while rest.cut_last('.') is (section, some(_)) {
    found.push(section)
    found.push("{section}.0")
    rest = section
  }

  found
}

expect around("3.2.1") == ["3.2", "3.2.0", "3", "3.0"]

// The other way to cite a section: 3.0 for 3, and 3 for 3.0.
pub fn alias(number: Str) -> Text {
  if number.strip_suffix(".0") is some(section) { section } else { "{number}.0" }
}

// The number that a matched paragraph is counted by. A title is in its own section if it's numbered
// 3.0, so then its match has to be too.
fn counted_as(entry: Entry, partner: Entry) -> Text {
  (some(own), some(other)) = (entry.as_title, partner.as_title) else return entry.paragraph.number
  if other == partner.paragraph.number { own } else { entry.paragraph.number }
}

// Adds each such section to the matched paragraphs. It has become another if most of its paragraphs
// are there now, and make up most of that one's.
pub fn added_to(matched: Numbers, before: Edition, after: Edition) -> Renumbering {
  claim identical(result.paragraphs, matched)
  claim every was: Text, now: Text {
    (result.sections.get(was) == now) == has_become(before, was, after, now, matched)
  }

  taken = Set.of(matched.values())
  journeys = before.entries.map(it => journey_of(it, after, matched))
  added =
    after.entries.map(it => if taken.has(it.paragraph.number) { [] } else { unmatched_in(it) })
  old_sizes = tally(journeys.map(it => it.from))
  new_sizes = tally(journeys.map(it => it.to) + added)
  moves = tally(journeys.map(it => it.moves()))
  prove every was: Text {
    (old_sizes.get(was) else 0) == before.entries.count(it => was_in(it, was, after, matched))
  }

  prove every now: Text {
    (new_sizes.get(now) else 0) == size_now(before, after, now, matched)
  }

  prove every was: Text, now: Text {
    (moves.get((was, now)) else 0)
      == before.entries.count(it => is_carried(it, was, after, now, matched))
  }

  var sections = Numbers()
  for (was, now), count in moves {
    invariant every from: Text, to: Text {
      (sections.get(from) == to)
        == (not _rest.has((from, to)) and has_become(before, from, after, to, matched))
    }

    prove every other: Text {
      if other != now {
        not (has_become(before, was, after, now, matched)
          and has_become(before, was, after, other, matched))
      }
    } by {
      goes_one_way(before.entries, was, after, now, other, matched)
    }

    // A title that has a match is only followed there, which may be as 4 when it's numbered 4.0.
    may_leave = if matched.get(was) is some(to) {
      to == alias(now)
    } else {
      not before.has_requirement(was)
    }

    may_arrive = not taken.has(now) or matched.get(alias(was)) == now
    if not may_leave or not may_arrive { continue }
    if 2 * count > max(old_sizes[was], new_sizes[now]) { sections[was] = now }
  }

  Renumbering { paragraphs: matched, sections }
}

// The sections that an old paragraph was in and is now in, nearest first.
data Journey { from: List<Text>, to: List<Text> }

fn journey_of(entry: Entry, after: Edition, matched: Numbers) -> Journey {
  number = matched.get(entry.paragraph.number)
    else return Journey { from: unmatched_in(entry), to: [] }
  now = after.entries[after.positions[number]]
  Journey { from: around(counted_as(entry, now)), to: around(counted_as(now, entry)) }
}

// A paragraph that's deleted or added counts too. But a heading may only have been renamed.
fn unmatched_in(entry: Entry) -> List<Text> {
  if entry.paragraph.is_heading { [] } else { around(entry.paragraph.number) }
}

// Pairs each section that the paragraph was in with the one that's now as far above it.
fn Journey.moves(self) -> List<(Text, Text)> {
  claim every was: Text, now: Text {
    result.has((was, now)) == (@from.find(was) is some(level) and @to.get(level) == now)
  }

  var moves = List<(Text, Text)>()
  for level, was in @from {
    if @from.find(was) == level and @to.get(level) is some(now) { moves.push((was, now)) }
  }

  moves
}

// How many of the lists have each key.
fn tally<K: Key + Copy + Owned>(lists: [List<K>]) -> Map<K, Int> {
  claim every key: K {
    (result.get(key) else 0) == lists.count(list => list.has(key))
  }

  var counts = Map<K, Int>()
  for at, list in lists {
    invariant every key: K {
      (counts.get(key) else 0) == lists[..at].count(it => it.has(key))
    }

    spec earlier = counts
    keys = Set.of(list)
    for key in keys {
      invariant every it: K {
        (counts.get(it) else 0)
          == (earlier.get(it) else 0) + Int(keys.has(it) and not _rest.has(it))
      }

      counts.increment(key)
    }
  }

  counts
}
