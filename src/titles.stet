// Finds the paragraphs that are under a changed number, unit or negation. A title here is any
// paragraph that has others under it. A heading that's rewritten has no match, so each paragraph's
// old titles are compared with its new ones, leaving out those that both editions have.
part title_terms, proofs/titles

import ./edition { Edition, Entry, is_unchanged, Origins }
import ./facts { Facts }
import ./wording { Renumbering }

// For each old paragraph, its one position in the new edition.
type Partners = List<Size?>

// Returns the positions of the old paragraphs.
pub fn under_changed_facts(
  before: Edition,
  after: Edition,
  origins: Origins,
  renumbering: Renumbering,
) -> Set<Size> {
  // A paragraph whose titles say what they said is never among them, however they're numbered.
  claim every old_at in result {
    any at, origin in origins {
      origin == old_at and not has_same_titles(before, old_at, after, at, origins, renumbering)
    }
  }

  // A changed number, unit or negation reaches all that's under it, at any depth.
  claim every at, origin in origins {
    if origin is some(old_at)
        and has_changed_fact_above(before, old_at, after, at, origins, renumbering) {
      result.has(old_at)
    }
  }

  altered = altered_titles(before, after, origins, renumbering)
  keeps_titles = under_same_titles(before, after, origins, renumbering)
  var found = Set<Size>(), verdicts = Verdicts()
  for at, origin in origins {
    invariant every done in 0..at {
      if origins[done] is some(old_at)
          and has_changed_fact_above(before, old_at, after, done, origins, renumbering) {
        found.has(old_at)
      }
    }

    old_at = origin else continue
    proof same_titles_have_same_facts(before, old_at, after, at, origins, renumbering)
    if keeps_titles[at] { continue }

    was = before.above(old_at).filter(title => altered.before.has(title))
    now = after.above(at).filter(title => altered.after.has(title))
    if altered.differ(was, now, renumbering, edit verdicts) {
      found.add(old_at)
    } else {
      proof nothing_has_changed(before, old_at, after, at, origins, renumbering, altered, was, now)
    }
  }

  found
}

fn altered_titles(
  before: Edition,
  after: Edition,
  origins: Origins,
  renumbering: Renumbering,
) -> Altered {
  claim result.is_complete(before, after, origins, renumbering)

  var old_titles = real_titles_of(before, after), new_titles = after.titles()
  partners = partners_of(before, after, origins, renumbering)
  replaced = replaced_titles(before, after, partners)
  for old_at, partner in partners {
    invariant every was in 0..before.entries.size {
      if before.is_title(was) and is_gone(before, was, after, origins, renumbering) {
        old_titles.has(was)
      }
    }

    invariant every now in 0..after.entries.size {
      if after.is_title(now) and is_new(before, after, now, origins, renumbering) {
        new_titles.has(now)
      }
    }

    at = partner else continue
    if replaced.has(old_at) or not (old_titles.has(old_at) or new_titles.has(at)) { continue }

    if has_same_facts(before.entries[old_at], after.entries[at], renumbering) {
      _ = old_titles.swap_remove(old_at)
      _ = new_titles.swap_remove(at)
    }
  }

  Altered { before: facts_of(old_titles, before), after: facts_of(new_titles, after) }
}

fn has_same_facts(was: Entry, now: Entry, renumbering: Renumbering) -> Bool {
  claim if result {
    not facts.plainly_differ(was.wording, now.wording, renumbering)
  }

  wording.is_same(was.wording, now.wording, renumbering)
    or facts.of(was).is_same(facts.of(now), renumbering)
}

fn facts_of(titles: Set<Size>, edition: Edition) -> Map<Size, Facts> {
  claim every at in titles { result.has(at) }
  claim are_facts_of(result, edition)

  var found = Map<Size, Facts>()
  for at in titles { found[at] = facts.of(edition.entries[at]) }
  found
}

// For each new paragraph, whether its origin had the same titles. If so, nothing above it has
// changed, whatever the guesses below make of those titles.
fn under_same_titles(
  before: Edition,
  after: Edition,
  origins: Origins,
  renumbering: Renumbering,
) -> List<Bool> {
  claim result.size == origins.size
  claim every at, origin in origins {
    result[at]
      == (origin is some(old_at)
        and has_same_titles(before, old_at, after, at, origins, renumbering))
  }

  says_the_same = List.filled_by(
    origins.size,
    at => origins[at] is some(old_at)
      and wording.is_same(before.entries[old_at].wording, after.entries[at].wording, renumbering),
  )

  var found = List<Bool>()
  for at, origin in origins {
    invariant found.size == at
    invariant every done in 0..at {
      found[done]
        == (origins[done] is some(old_at)
          and has_same_titles(before, old_at, after, done, origins, renumbering))
    }

    found.push(
      origin is some(old_at) and match (before.entries[old_at].parent, after.entries[at].parent) {
        (some(was), some(now)) => origins[now] == was and says_the_same[now] and found[now]
        (none, none) => true
        else => false
      }
    )
  }

  found
}

fn real_titles_of(before: Edition, after: Edition) -> Set<Size> {
  claim every at in 0..before.entries.size {
    if before.is_title(at) and not may_be_text(before, at, after) { result.has(at) }
  }

  titles = before.titles()
  var real = Set<Size>()
  for at in 0..before.entries.size {
    if titles.has(at) and not is_now_text(before, at, after) { real.add(at) }
  }

  real
}

// A saved edition may have "5 °C at takeoff." as a paragraph 5, and so as the title of 5.1. Reading
// the same line as part of the paragraph before it changes no fact.
fn is_now_text(before: Edition, at: Size, after: Edition) -> Bool {
  claim result == may_be_text(before, at, after)

  previous = before.entries.get(at - 1) else return false
  now = after.positions.get(previous.paragraph.number) else return false
  title = before.entries[at].paragraph
  after.entries[now].paragraph.text.starts_with(
    "{previous.paragraph.text} {title.number} {title.text}"
  )
}

// A heading that loses all that's under it becomes a requirement, and so has no match, though it's
// the same title. So what's left unmatched is paired by its text.
fn partners_of(
  before: Edition,
  after: Edition,
  origins: Origins,
  renumbering: Renumbering,
) -> Partners {
  claim every was, partner in result {
    if partner is some(now) {
      may_be_partners(before, was, after, now, origins, renumbering)
    }
  }

  var unmatched = Map<Text, List<Size>>()
  for at, entry in reverse after.entries {
    invariant are_unmatched(unmatched, after, origins)

    if origins[at] is none { unmatched.get_or_insert(entry.paragraph.text, []).push(at) }
  }

  var partners = Partners()
  for old_at, entry in before.entries {
    invariant are_unmatched(unmatched, after, origins) and partners.size == old_at

    if renumbering.paragraphs.get(entry.paragraph.number) is some(number)
        and after.positions.get(number) is some(at)
        and origins[at] == old_at {
      partners.push(at)
    } else if edit unmatched.get(entry.paragraph.text) is some(twins) {
      partners.push(twins.pop())
    } else {
      partners.push(none)
    }
  }

  partners
}

// If "N1 limits" and "N2 limits" exchange their words, both editions have both titles. But each has
// gone to another number and taken none of its paragraphs along, so it was rewritten and not moved.
// So was one that has left its paragraphs to a new title, and kept none.
fn replaced_titles(before: Edition, after: Edition, partners: Partners) -> Set<Size> {
  paired = Set.of(partners.filter_map(partner => partner))
  var filled = Set<Size>()  // the new titles that have more than new requirements under them
  for at, entry in after.entries {
    if entry.parent is some(parent) and (paired.has(at) or entry.paragraph.is_heading) {
      filled.add(parent)
    }
  }

  succeeded = succeeded_titles(before, after, partners, paired)
  var titles = before.titles(), followed = Set<Size>(), replaced = Set<Size>()
  for old_at, was in reverse before.entries {
    at = partners[old_at] else continue
    now = after.entries[at]
    is_exchanged =
      titles.has(old_at) and filled.has(at) and was.paragraph.number != now.paragraph.number
    if not followed.has(old_at) and (is_exchanged or succeeded.has(old_at)) {
      replaced.add(old_at)
    } else if was.parent is some(parent) and partners[parent] == now.parent {
      followed.add(parent)
    }
  }

  replaced
}

// The old titles that have lost a paragraph to a title that's new.
fn succeeded_titles(
  before: Edition,
  after: Edition,
  partners: Partners,
  paired: Set<Size>,
) -> Set<Size> {
  var succeeded = Set<Size>()
  for old_at, partner in partners {
    at = partner else continue
    if paired.has(after.entries[at].parent else continue) { continue }

    above = after.above(at)
    for title in before.above(old_at) {
      if partners[title] is some(now) and not above.has(now) { succeeded.add(title) }
    }
  }

  succeeded
}

// The facts of the titles that only one edition has, by position.
type Altered { before: Map<Size, Facts>, after: Map<Size, Facts> }

// A title may be long and have thousands of paragraphs under it, so each comparison is kept.
type Verdicts = Map<(Size, Size), Bool>

// Compares one paragraph's titles level by level. If the outline has gained or lost a level, those
// that have no facts are passed over.
fn Altered.differ(
  self,
  was: [Size],
  now: [Size],
  renumbering: Renumbering,
  edit verdicts: Verdicts,
) -> Bool {
  proved require @agrees_with(verdicts, renumbering)
  claim @agrees_with(verdicts, renumbering)
  claim result or @pair_up(was, now, renumbering)

  olds = was.filter(at => was.size == now.size or not @before[at].is_empty())
  news = now.filter(at => was.size == now.size or not @after[at].is_empty())
  if olds.size != news.size { return true }

  for level, old_at in olds {
    invariant @agrees_with(verdicts, renumbering)
    invariant every done in 0..level { @agree(olds[done], news[done], renumbering) }

    at = news[level]
    if not verdicts.has((old_at, at)) {
      verdicts[(old_at, at)] = @before[old_at].is_same(@after[at], renumbering)
    }

    if not verdicts[(old_at, at)] { return true }
  }

  false
}
