// Finds the paragraphs that have left or joined a lead-in with a number, unit or negation. That
// fact was, or is now, a part of what they say, even if the outline was only flattened.
import ./edition { Edition, Origins }
import ./facts

// Whether the paragraph was under `was`, and isn't under anything that came from it.
pub spec fn has_left(
  before: Edition,
  old_at: Int,
  was: Int,
  after: Edition,
  at: Int,
  origins: Origins,
) -> Bool {
  before.is_under(old_at, was)
    and every now, origin in origins { not (origin == was and after.is_under(at, now)) }
}

// Whether the paragraph is under `now`, and wasn't under what that came from.
pub spec fn has_joined(
  before: Edition,
  old_at: Int,
  after: Edition,
  at: Int,
  now: Int,
  origins: Origins,
) -> Bool {
  after.is_under(at, now)
    and not (origins.get(now) is some(some(was)) and before.is_under(old_at, was))
}

// Whether it has left or joined any lead-in, at any depth.
pub spec fn has_crossed(
  before: Edition,
  old_at: Int,
  after: Edition,
  at: Int,
  origins: Origins,
) -> Bool {
  (any was, entry in before.entries {
    entry.leads_in and has_left(before, old_at, was, after, at, origins)
  })
    or any now, entry in after.entries {
      entry.leads_in and has_joined(before, old_at, after, at, now, origins)
    }
}

// The same for a lead-in that plainly has a number, unit or negation.
pub spec fn has_crossed_fact(
  before: Edition,
  old_at: Int,
  after: Edition,
  at: Int,
  origins: Origins,
) -> Bool {
  (any was in 0..before.entries.size {
    leads_in_with_fact(before, was) and has_left(before, old_at, was, after, at, origins)
  })
    or any now in 0..after.entries.size {
      leads_in_with_fact(after, now) and has_joined(before, old_at, after, at, now, origins)
    }
}

spec fn leads_in_with_fact(edition: Edition, at: Int) -> Bool {
  edition.entries.get(at) is some(entry)
    and entry.leads_in
    and any token in entry.wording { facts.is_fact(token) }
}

// Returns the positions of the old paragraphs.
pub fn find(before: Edition, after: Edition, origins: Origins) -> Set<Size> {
  claim every at, origin in origins {
    if origin is some(old_at) and has_crossed_fact(before, old_at, after, at, origins) {
      result.has(old_at)
    }
  }

  claim every old_at in result {
    any at, origin in origins {
      origin == old_at and has_crossed(before, old_at, after, at, origins)
    }
  }

  (old_lead_ins, new_lead_ins) = (lead_ins_with_facts(before), lead_ins_with_facts(after))
  var found = Set<Size>()
  for at, origin in origins {
    old_at = origin else continue
    (olds, news) = (before.above(old_at), after.above(at))
    is_out = olds.any(was => old_lead_ins.has(was) and not news.any(now => origins[now] == was))
    is_in = news.any(now => new_lead_ins.has(now) and not olds.any(was => origins[now] == was))
    if is_out or is_in { found.add(old_at) }
  }

  found
}

fn lead_ins_with_facts(edition: Edition) -> Set<Size> {
  claim every at in result { edition.entries.get(at)?.leads_in == true }
  claim every at: Size {
    if edition.is_title(at) and leads_in_with_fact(edition, at) { result.has(at) }
  }

  var found = Set<Size>()
  for at in edition.titles() {
    entry = edition.entries[at]
    if entry.leads_in and not facts.of(entry).is_empty() { found.add(at) }
  }

  found
}
