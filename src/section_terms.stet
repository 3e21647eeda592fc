// The terms that the claim of `added_to` uses.
part of sections

// Whether the section `was` has become `now`, given the numbers of the matched paragraphs.
pub spec fn has_become(
  before: Edition,
  was: Text,
  after: Edition,
  now: Text,
  matched: Numbers,
) -> Bool {
  title = Int(is_title_carried(was, after, now, matched))
  carried = title + before.entries.count(it => is_carried(it, was, after, now, matched))
  old_size = title + before.entries.count(it => is_part(it, matched.has(it.paragraph.number), was))
  new_size =
    title + after.entries.count(it => is_part(it, matched.values().has(it.paragraph.number), now))
  may_follow(before, was, now, matched)
    and carried > title
    and 2 * carried > max(old_size, new_size)
}

// Neither number is a paragraph's that went elsewhere or came from elsewhere, and the old one isn't
// a deleted or split requirement's.
spec fn may_follow(before: Edition, was: Text, now: Text, matched: Numbers) -> Bool {
  (matched.get(was) == alias(now) or not (matched.has(was) or before.has_requirement(was)))
    and (matched.get(alias(was)) == now or not matched.values().has(now))
}

// Whether the paragraph is one of the section's. A matched title isn't one of its own section's,
// and a heading without a match isn't one of any.
spec fn is_part(entry: Entry, is_matched: Bool, section: Text) -> Bool {
  if is_matched {
    around(entry.stands_for).has(section)
  } else {
    not entry.paragraph.is_heading and around(entry.paragraph.number).has(section)
  }
}

// Whether the paragraph was in `was`, and its match is just as deep in `now`.
spec fn is_carried(entry: Entry, was: Text, after: Edition, now: Text, matched: Numbers) -> Bool {
  matched.get(entry.paragraph.number) is some(number)
    and after.positions.get(number) is some(at)
    and after.entries.get(at) is some(successor)
    and around(entry.stands_for).find(was) is some(level)
    and around(successor.stands_for).get(level) == now
}

// Whether the one section's title is matched to the other's.
spec fn is_title_carried(was: Text, after: Edition, now: Text, matched: Numbers) -> Bool {
  (matched.get(was) else matched.get(alias(was))) is some(number)
    and after.positions.get(number) is some(at)
    and after.entries.get(at)?.stands_for == now
}

// Most of a section can't go to each of two others.
proof fn goes_one_way(
  entries: [Entry],
  was: Text,
  after: Edition,
  one: Text,
  other: Text,
  matched: Numbers,
) {
  require one != other
  claim entries.count(it => is_carried(it, was, after, one, matched))
      + entries.count(it => is_carried(it, was, after, other, matched))
    <= entries.count(it => is_part(it, matched.has(it.paragraph.number), was))
  decreases entries.size

  if entries.size > 0 {
    goes_one_way(entries[..entries.size - 1], was, after, one, other, matched)
  }
}
