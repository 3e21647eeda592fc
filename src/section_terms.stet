// The terms that the claim of `added_to` uses.
part of sections

// Whether the section `was` has become `now`, given the numbers of the matched paragraphs.
pub spec fn has_become(
  before: Edition,
  was: Text,
  after: Edition,
  now: Text,
  matched: Numbers,
) -> Bool {
  carried = before.entries.count(it => is_carried(it, was, after, now, matched))
  may_follow(before, was, now, matched)
    and 2 * carried > before.entries.count(it => was_in(it, was, after, matched))
    and 2 * carried > size_now(before, after, now, matched)
}

// Neither number is a paragraph's that went elsewhere or came from elsewhere, and the old one isn't
// a deleted or split requirement's.
spec fn may_follow(before: Edition, was: Text, now: Text, matched: Numbers) -> Bool {
  (matched.get(was) == alias(now) or not (matched.has(was) or before.has_requirement(was)))
    and (matched.get(alias(was)) == now or not matched.values().has(now))
}

// Whether the old paragraph was one of the section's. A heading without a match isn't one of any.
spec fn was_in(entry: Entry, section: Text, after: Edition, matched: Numbers) -> Bool {
  if match_of(entry, after, matched) is some(at) {
    around(counted_as(entry, after.entries[at])).has(section)
  } else {
    is_requirement_in(entry, section)
  }
}

// How many paragraphs the section has now, both matched and added.
spec fn size_now(before: Edition, after: Edition, section: Text, matched: Numbers) -> Int {
  before.entries.count(
    it => match_of(it, after, matched) is some(at)
      and around(counted_as(after.entries[at], it)).has(section)
  )
    + after.entries.count(
      it => not matched.values().has(it.paragraph.number) and is_requirement_in(it, section)
    )
}

spec fn is_requirement_in(entry: Entry, section: Text) -> Bool {
  not entry.paragraph.is_heading and around(entry.paragraph.number).has(section)
}

spec fn match_of(entry: Entry, after: Edition, matched: Numbers) -> Size? {
  after.positions.get(try matched.get(entry.paragraph.number))
}

// Whether the paragraph was in `was`, and its match is just as deep in `now`.
spec fn is_carried(entry: Entry, was: Text, after: Edition, now: Text, matched: Numbers) -> Bool {
  match_of(entry, after, matched) is some(at)
    and around(counted_as(entry, after.entries[at])).find(was) is some(level)
    and around(counted_as(after.entries[at], entry)).get(level) == now
}

// Most of a section can't go to each of two others.
proof fn goes_one_way(
  entries: [Entry],
  was: Text,
  after: Edition,
  one: Text,
  other: Text,
  matched: Numbers,
) {
  require one != other
  claim entries.count(it => is_carried(it, was, after, one, matched))
      + entries.count(it => is_carried(it, was, after, other, matched))
    <= entries.count(it => was_in(it, was, after, matched))
  decreases entries.size

  if entries.size > 0 {
    goes_one_way(entries[..entries.size - 1], was, after, one, other, matched)
  }
}
