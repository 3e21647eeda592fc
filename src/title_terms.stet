// The terms that the claims of `under_changed_facts` use.
part of titles

// Whether a paragraph is under the titles that it was, at every level, and each says the same.
pub spec fn has_same_titles(
  before: Edition,
  old_at: Int,
  after: Edition,
  at: Int,
  origins: Origins,
  renumbering: Renumbering,
) -> Bool {
  decreases at

  match (before.parent(old_at), after.parent(at)) {
    (some(was), some(now)) => origins.get(now) == some(some(was))
      and is_unchanged(before, was, after, now, renumbering)
      and has_same_titles(before, was, after, now, origins, renumbering)
    (none, none) => true
    else => false
  }
}

// Whether a title above the paragraph, in either edition, has a number, unit or negation, and
// plainly differs both from what it's paired with and from each title above the paragraph in the
// other edition.
pub spec fn has_changed_fact_above(
  before: Edition,
  old_at: Int,
  after: Edition,
  at: Int,
  origins: Origins,
  renumbering: Renumbering,
) -> Bool {
  (any was in 0..before.entries.size {
    before.is_under(old_at, was)
      and has_fact(before, was)
      and is_gone(before, was, after, origins, renumbering)
      and every now in 0..after.entries.size {
        if after.is_under(at, now) { plainly_differ(before, was, after, now, renumbering) }
      }
  })
    or any now in 0..after.entries.size {
      after.is_under(at, now)
        and has_fact(after, now)
        and is_new(before, after, now, origins, renumbering)
        and every was in 0..before.entries.size {
          if before.is_under(old_at, was) { plainly_differ(before, was, after, now, renumbering) }
        }
    }
}

spec fn is_gone(
  before: Edition,
  was: Int,
  after: Edition,
  origins: Origins,
  renumbering: Renumbering,
) -> Bool {
  not may_be_text(before, was, after) and every now in 0..after.entries.size {
    if may_be_partners(before, was, after, now, origins, renumbering) {
      plainly_differ(before, was, after, now, renumbering)
    }
  }
}

spec fn is_new(
  before: Edition,
  after: Edition,
  now: Int,
  origins: Origins,
  renumbering: Renumbering,
) -> Bool {
  every was in 0..before.entries.size {
    if may_be_partners(before, was, after, now, origins, renumbering) {
      plainly_differ(before, was, after, now, renumbering)
    }
  }
}

spec fn has_fact(edition: Edition, at: Int) -> Bool {
  edition.entries.get(at) is some(entry) and any token in entry.wording { facts.is_fact(token) }
}

spec fn plainly_differ(
  before: Edition,
  was: Int,
  after: Edition,
  now: Int,
  renumbering: Renumbering,
) -> Bool {
  before.entries.get(was) is some(old_entry)
    and after.entries.get(now) is some(entry)
    and facts.plainly_differ(old_entry.wording, entry.wording, renumbering)
}

// Whether the two are matched, or have the same text and no match.
spec fn may_be_partners(
  before: Edition,
  was: Int,
  after: Edition,
  now: Int,
  origins: Origins,
  renumbering: Renumbering,
) -> Bool {
  before.entries.get(was) is some(old_entry)
    and after.entries.get(now) is some(entry)
    and if renumbering.paragraphs.get(old_entry.paragraph.number) is some(number)
        and after.positions.get(number) is some(at)
        and origins.get(at) == some(some(was)) {
          at == now
        } else {
          origins.get(now) is some(none) and old_entry.paragraph.text == entry.paragraph.text
        }
}

// Whether the title's number and text now continue the paragraph that was before it.
spec fn may_be_text(before: Edition, was: Int, after: Edition) -> Bool {
  before.entries.get(was - 1)?.paragraph is some(previous)
    and before.entries.get(was)?.paragraph is some(title)
    and after.positions.get(previous.number) is some(now)
    and after.entries.get(now) is some(entry)
    and (previous.text.bytes + [' '] + title.number.bytes + [' '] + title.text.bytes).is_prefix_of(
      entry.paragraph.text.bytes
    )
}
