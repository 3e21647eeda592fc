// The terms and lemmas that only the proofs in titles.stet use.
part of titles

spec fn are_facts_of(titles: Map<Size, Facts>, edition: Edition) -> Bool {
  every at, found in titles {
    at < edition.entries.size and found.are_of(edition.entries[at].wording)
  }
}

spec fn are_unmatched(by_text: Map<Text, List<Size>>, after: Edition, origins: Origins) -> Bool {
  every text, twins in by_text {
    every at in twins {
      origins.get(at) is some(none) and after.entries.get(at)?.paragraph.text == text
    }
  }
}

spec fn Altered.is_complete(
  self,
  before: Edition,
  after: Edition,
  origins: Origins,
  renumbering: Renumbering,
) -> Bool {
  are_facts_of(@before, before)
    and are_facts_of(@after, after)
    and (every was in 0..before.entries.size {
      if before.is_title(was) and is_gone(before, was, after, origins, renumbering) {
        @before.has(was)
      }
    })
    and every now in 0..after.entries.size {
      if after.is_title(now) and is_new(before, after, now, origins, renumbering) {
        @after.has(now)
      }
    }
}

spec fn Altered.agree(self, was: Size, now: Size, renumbering: Renumbering) -> Bool {
  @before.get(was) is some(old_facts)
    and @after.get(now) is some(new_facts)
    and old_facts.agree(new_facts, renumbering)
}

spec fn Altered.agrees_with(self, verdicts: Verdicts, renumbering: Renumbering) -> Bool {
  every pair, is_same in verdicts {
    if is_same { @agree(pair.0, pair.1, renumbering) }
  }
}

// Whether each of these titles that has any facts has one on the other side with the same.
spec fn Altered.pair_up(self, olds: [Size], news: [Size], renumbering: Renumbering) -> Bool {
  (every was in olds {
    @before.get(was)?.is_empty() == true or any now in news { @agree(was, now, renumbering) }
  })
    and every now in news {
      @after.get(now)?.is_empty() == true or any was in olds { @agree(was, now, renumbering) }
    }
}

proof fn same_titles_have_same_facts(
  before: Edition,
  old_at: Int,
  after: Edition,
  at: Int,
  origins: Origins,
  renumbering: Renumbering,
) {
  claim if has_same_titles(before, old_at, after, at, origins, renumbering) {
    (every was in 0..before.entries.size {
      if before.is_under(old_at, was) {
        any now in 0..after.entries.size {
          after.is_under(at, now) and not plainly_differ(before, was, after, now, renumbering)
        }
      }
    })
      and every now in 0..after.entries.size {
        if after.is_under(at, now) {
          any was in 0..before.entries.size {
            before.is_under(old_at, was)
              and not plainly_differ(before, was, after, now, renumbering)
          }
        }
      }
  }

  decreases at

  if has_same_titles(before, old_at, after, at, origins, renumbering)
      and before.parent(old_at) is some(was)
      and after.parent(at) is some(now) {
    same_titles_have_same_facts(before, was, after, now, origins, renumbering)
    facts.same_words_have_same_facts(
      before.entries[was].wording,
      after.entries[now].wording,
      renumbering,
    )
  }
}

proof fn nothing_has_changed(
  before: Edition,
  old_at: Int,
  after: Edition,
  at: Int,
  origins: Origins,
  renumbering: Renumbering,
  altered: Altered,
  olds: [Size],
  news: [Size],
) {
  require altered.is_complete(before, after, origins, renumbering)
  require every title: Size {
    olds.has(title) == (before.is_under(old_at, title) and altered.before.has(title))
  }

  require every title: Size {
    news.has(title) == (after.is_under(at, title) and altered.after.has(title))
  }

  require altered.pair_up(olds, news, renumbering)
  claim not has_changed_fact_above(before, old_at, after, at, origins, renumbering)

  prove every was in olds {
    every now in news {
      if altered.agree(was, now, renumbering) {
        not plainly_differ(before, was, after, now, renumbering)
      }
    }
  } by {
    if plainly_differ(before, was, after, now, renumbering) {
      facts.plain_differences_count(
        before.entries[was].wording,
        after.entries[now].wording,
        altered.before[was],
        altered.after[now],
        renumbering,
      )
    }
  }

  prove every was in olds {
    if has_fact(before, was) { not altered.before[was].is_empty() }
  }

  prove every now in news {
    if has_fact(after, now) { not altered.after[now].is_empty() }
  }
}
