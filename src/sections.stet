// Follows the sections whose numbers can be cited, but have no match to tell where they went. Such
// a section's heading was renamed, is numbered 3.0 and not 3, or is missing.
import ./edition { Edition, Entry }
import ./wording { Numbers, Renumbering }

// The numbers that name a section around this paragraph, nearest first.
pub fn around(number: Str) -> List<Text> {
  var found = List<Text>(), rest = number
  while rest.cut_last('.') is (section, some(_)) {
    found.push(section)
    found.push("{section}.0")
    rest = section
  }

  found
}

expect around("3.2.1") == ["3.2", "3.2.0", "3", "3.0"]

// Whether a matched paragraph that was in the one section is now in the other.
spec fn has_carried(matched: Numbers, was: Text, now: Text) -> Bool {
  any from, to in matched { around(from).has(was) and around(to).has(now) }
}

// The other way to cite a section: 3.0 for 3, and 3 for 3.0.
pub fn alias(number: Str) -> Text {
  if number.strip_suffix(".0") is some(section) { section } else { "{number}.0" }
}

// Adds each such section to the matched paragraphs. It has become another if most of its paragraphs
// are there now, and make up most of that one's.
pub fn added_to(matched: Numbers, before: Edition, after: Edition) -> Renumbering {
  claim result.paragraphs == matched
  claim every was, now in result.sections {
    (not before.has_requirement(was) or matched.get(was) == alias(now))
      and has_carried(matched, was, now)
  }

  taken = Set.of(matched.values())
  old_sizes = tally(before.entries, it => counted_in(it, matched.has(it.paragraph.number)))
  new_sizes = tally(after.entries, it => counted_in(it, taken.has(it.paragraph.number)))

  var sections = Numbers()
  for (was, now), count in tally(before.entries, it => moves_of(it, after, matched)) {
    // A title that has a match is only followed there, which may be as 4 when it's numbered 4.0.
    may_leave = if matched.get(was) is some(to) {
      to == alias(now)
    } else {
      not before.has_requirement(was)
    }

    may_arrive = not taken.has(now) or matched.get(alias(was)) == now
    if not may_leave or not may_arrive { continue }
    if 2 * count > max(old_sizes[was], new_sizes[now]) { sections[was] = now }
  }

  Renumbering { paragraphs: matched, sections }
}

// The sections that a paragraph counts in, even if it's deleted or added. A heading that has no
// match may only have been renamed, so it counts in none.
fn counted_in(entry: Entry, is_matched: Bool) -> List<Text> {
  if is_matched { return around(entry.stands_for) }
  if entry.paragraph.is_heading { [] } else { around(entry.paragraph.number) }
}

// Pairs each section that a paragraph was in with the one that's now as far above it.
fn moves_of(entry: Entry, after: Edition, matched: Numbers) -> List<(Text, Text)> {
  number = matched.get(entry.paragraph.number) else return []
  (olds, news) =
    (around(entry.stands_for), around(after.entries[after.positions[number]].stands_for))
  var moves = List<(Text, Text)>()
  for level, was in olds {
    if olds.find(was) == level and news.get(level) is some(now) { moves.push((was, now)) }
  }

  moves
}

// How many of the entries have each key.
fn tally<K: Key + Copy + Owned>(entries: [Entry], keys_of: fn(Entry) -> List<K>) -> Map<K, Int> {
  var counts = Map<K, Int>()
  for entry in entries {
    for key in Set.of(keys_of(entry)) { counts.increment(key) }
  }

  counts
}
