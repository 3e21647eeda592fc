// The terms that the claims of `commit` use.
part of baseline

// Whether this requirement is among the old ones, with any fate but to be kept.
spec fn is_altered(id: Text, old_ids: [Text?], fates: [Fate]) -> Bool {
  any at, fate in fates { old_ids.get(at) == some(some(id)) and fate is not :kept(_) }
}

spec fn has_met(row: Requirement, fate: Fate, baseline: Int) -> Bool {
  fate is :kept(_)
    or (row.changed_in == baseline
      and row.doubt.baseline == baseline
      and (fate is :changed(_) or row.is_deleted))
}

// Whether the latest baseline has put this requirement in doubt.
spec fn is_in_new_doubt(state: State, id: Text) -> Bool {
  state.requirements.row(id)?.doubt.baseline == state.baseline
}

// Whether the latest baseline has added, changed or deleted this requirement.
spec fn is_newly_changed(state: State, id: Text) -> Bool {
  state.requirements.row(id)?.changed_in == state.baseline
}

spec fn has_spread_doubt(state: State) -> Bool {
  every upper: Text, lower: Text {
    if is_in_new_doubt(state, upper) and state.is_beneath(lower, upper) {
      is_in_new_doubt(state, lower)
    }
  }
}

// Whether the doubt comes from a requirement that has changed: this one, or one above it.
spec fn has_cause(state: State, id: Text, doubt: Doubt) -> Bool {
  doubt.baseline == state.baseline
    and is_newly_changed(state, doubt.source)
    and (doubt.source == id or any upper: Text {
      state.is_beneath(id, upper) and is_in_new_doubt(state, upper)
    })
}

spec fn parts_of(state: State, id: Text) -> [Text] {
  if state.requirements.row(id) is some(row) { row.split_into } else { [] }
}

spec fn is_to_requirement(key: LinkKey) -> Bool { key.1 == LinkKind.requirement.name }

// Whether `heir` is a part of this requirement if it's among `ids` and is split, or else is itself.
spec fn is_heir(heir: Text, id: Text, ids: [Text?], state: State) -> Bool {
  if ids.has(id) and parts_of(state, id).size > 0 {
    parts_of(state, id).has(heir)
  } else {
    heir == id
  }
}

// Whether each link is still there with its review, from each heir of its upper end to each heir of
// its lower one. A requirement is never linked to itself.
spec fn has_handed_on_links(before: State, after: State, ids: [Text?]) -> Bool {
  every key: LinkKey, upper: Text, name: Text {
    if before.links.row(key) is some(review)
        and not (is_to_requirement(key) and key.0 == key.2)
        and is_heir(upper, key.0, ids, after)
        and (if is_to_requirement(key) {
          is_heir(name, key.2, ids, after)
        } else {
          name == key.2
        }) {
      after.links.row((upper, key.1, name)) == review
    }
  }
}

// Whether each paragraph that a requirement was split into is a part of it that's been added.
spec fn has_new_parts(
  before: State,
  after: State,
  import_id: Text,
  old_ids: [Text?],
  fates: [Fate],
) -> Bool {
  every at, fate in fates {
    if fate is :split(positions) and old_ids.get(at) is some(some(id)) {
      every position in positions {
        before.paragraphs.row((import_id, position))?.is_heading == true
          or any part in parts_of(after, id) {
            is_added_at(part, Place { import_id, position }, before, after)
          }
      }
    }
  }
}

spec fn is_added_at(id: Text, place: Place, before: State, after: State) -> Bool {
  before.requirements.row(id) is none and after.requirements.row(id)?.place == place
}

spec fn serials_rise(before: State, after: State) -> Bool {
  every code: Text {
    if before.documents.row(code) is some(was) {
      after.documents.row(code) is some(now) and was.last_serial <= now.last_serial
    }
  }
}

// Whether the links are as they were, and so is each requirement, apart from its place.
spec fn only_moves(before: State, after: State) -> Bool {
  identical(after.links, before.links) and every id: Text {
    match (before.requirements.row(id), after.requirements.row(id)) {
      (some(was), some(now)) => now == Requirement { ..was, place: now.place }
      (was, now) => was == now
    }
  }
}
