// The terms and lemmas that only the steps of a commit use, to prove its claims.
part of baseline

spec fn is_new_at(before: State, after: State, import_id: Text, position: Size, id: Text?) -> Bool {
  if id is some(it) {
    is_added_at(it, Place { import_id, position }, before, after)
  } else {
    before.paragraphs.row((import_id, position))?.is_heading == true
  }
}

spec fn are_assigned(
  ids: [Text?],
  before: State,
  after: State,
  import_id: Text,
  origins: [Size?],
  old_ids: [Text?],
  fates: [Fate],
) -> Bool {
  ids.size == origins.size and every position, origin in origins {
    if origin is some(at) and fates.get(at) is not some(:split(_)) {
      old_ids.get(at) == some(ids[position])
    } else {
      is_new_at(before, after, import_id, position, ids[position])
    }
  }
}

// Whether no row is changed, and each one that's added has an identifier that was never issued.
spec fn only_adds(before: State, after: State) -> Bool {
  (every id: Text {
    if before.requirements.row(id) is some(row) {
      after.requirements.row(id) == row
    } else {
      after.requirements.row(id) is not some(row)
        or (not before.has_issued(id)
          and after.has_issued(id)
          and row.changed_in == after.baseline
          and row.doubt == Doubt { baseline: after.baseline, source: id }
          and not row.is_deleted
          and row.split_into.is_empty())
    }
  }) and serials_rise(before, after)
}

spec fn is_added(id: Text, before: State, after: State) -> Bool {
  before.requirements.row(id) is none and after.requirements.row(id) is not none
}

// Whether the same identifiers have rows, and those that were deleted stay as they were.
spec fn keeps_ids(before: State, after: State) -> Bool {
  every id: Text {
    if before.requirements.row(id) is some(was) {
      after.requirements.row(id) is some(now)
        and (not was.is_deleted or (now.is_deleted and now.place == was.place))
    } else {
      after.requirements.row(id) is none
    }
  }
}

spec fn has_revised(before: State, after: State, old_ids: [Text?], fates: [Fate]) -> Bool {
  (every at, fate in fates {
    if old_ids.get(at) is some(some(id)) {
      after.requirements.row(id) is some(row) and has_met(row, fate, after.baseline)
    }
  })
    and every id: Text {
      if before.requirements.row(id) is some(was) and after.requirements.row(id) is some(now) {
        now == Requirement { ..was, place: now.place }
          or (is_altered(id, old_ids, fates)
            and now.changed_in == after.baseline
            and now.doubt == Doubt { baseline: after.baseline, source: id })
      }
    }
}

spec fn has_named_parts(
  before: State,
  after: State,
  old_ids: [Text?],
  ids: [Text?],
  fates: [Fate],
) -> Bool {
  (every at, fate in fates {
    if old_ids.get(at) is some(some(id)) {
      before.requirements.row(id)?.is_deleted == false
        and if fate is :split(positions) {
          are_parts(parts_of(after, id), positions, ids)
        } else {
          true
        }
    }
  })
    and every id: Text {
      (old_ids.has(id) or after.requirements.row(id) == before.requirements.row(id))
        and (parts_of(after, id) == parts_of(before, id)
          or any at, fate in fates { old_ids.get(at) == some(some(id)) and fate is :split(_) })
    }
}

spec fn are_parts(parts: [Text], positions: [Size], ids: [Text?]) -> Bool {
  (every position in positions {
    if ids.get(position) is some(some(id)) { parts.has(id) }
  })
    and every id in parts {
      any position in positions { ids.get(position) == some(some(id)) }
    }
}

spec fn has_only_own_doubt(state: State, ids: [Text]) -> Bool {
  every id: Text {
    if is_in_new_doubt(state, id) { is_newly_changed(state, id) and ids.has(id) }
  }
}

// The parts of a split were added by this commit, so none of them is revised or split itself.
proof fn parts_are_new(
  first: State,
  assigned: State,
  revised: State,
  import_id: Text,
  origins: List<Size?>,
  old_ids: [Text?],
  ids: [Text?],
  fates: [Fate],
) {
  require first.is_valid(), first.has_rows_for(old_ids), fates.size == old_ids.size
  require every at, fate in fates { comparison.fits_matches(fate, at, origins) }
  require only_adds(first, assigned),
    are_assigned(ids, first, assigned, import_id, origins, old_ids, fates)
  require has_named_parts(assigned, revised, old_ids, ids, fates)
  claim has_no_split_parts(revised, old_ids)
  claim has_new_parts(first, revised, import_id, old_ids, fates)

  // Each paragraph of a split was given a new requirement.
  prove every fate in fates {
    if fate is :split(parts) {
      every part in parts {
        part < ids.size and is_new_at(first, assigned, import_id, part, ids[part])
      }
    }
  }

  // No new requirement is among the old ones, so revising those leaves it alone.
  prove every id: Text {
    if is_added(id, first, assigned) {
      not old_ids.has(id) and revised.requirements.row(id) == assigned.requirements.row(id)
    }
  }

  // So every part of an old requirement is new.
  prove every id: Text {
    if old_ids.has(id) {
      every part in parts_of(revised, id) { is_added(part, first, assigned) }
    }
  }
}

spec fn has_no_splits(state: State, ids: [Text?]) -> Bool {
  every id: Text {
    if ids.has(id) { parts_of(state, id).is_empty() }
  }
}

spec fn has_no_split_parts(state: State, ids: [Text?]) -> Bool {
  every id: Text {
    if ids.has(id) {
      every part in parts_of(state, id) { parts_of(state, part).is_empty() }
    }
  }
}

spec fn adds_no_review(before: State, after: State) -> Bool {
  every baseline: Int {
    if before.has_no_review_after(baseline) { after.has_no_review_after(baseline) }
  }
}

proof fn one_more_is_handed_on(
  first: State,
  before: State,
  after: State,
  ids: [Text?],
  at: Size,
  id: Text,
) {
  require ids.get(at) == some(some(id))
  require every it: Text { parts_of(after, it) == parts_of(before, it) }
  require has_handed_to_parts(before, after, id, parts_of(before, id))
  claim if has_no_split_parts(before, ids) and has_handed_on_links(first, before, ids[..at]) {
    has_handed_on_links(first, after, ids[..at + 1])
  }
}

spec fn has_handed_to_parts(before: State, after: State, id: Text, parts: [Text]) -> Bool {
  every key: LinkKey {
    if before.links.row(key) is some(review) {
      (if parts.is_empty() or (key.0 != id and (key.2 != id or not is_to_requirement(key))) {
        after.links.row(key) == review
      } else {
        true
      })
        and every part in parts {
          (key.0 != id or after.links.row((part, key.1, key.2)) == review)
            and (key.2 != id
              or not is_to_requirement(key)
              or after.links.row((key.0, key.1, part)) == review)
        }
    }
  }
}

spec fn keeps_links(before: State, after: State) -> Bool {
  every key: LinkKey {
    before.links.row(key) is none or after.links.row(key) == before.links.row(key)
  }
}

spec fn has_inserted(before: State, after: State, links: [Link]) -> Bool {
  keeps_links(before, after)
    and (every link in links {
      after.links.row((link.upper, link.kind.name, link.name)) == link.review
    })
    and every key: LinkKey {
      after.links.row(key) == before.links.row(key)
        or any link in links { after.links.row(key) == link.review }
    }
}

spec fn with_doubt(row: Requirement?, source: Text?, baseline: Int) -> Requirement? {
  if row is some(was) and source is some(it) {
    Requirement { ..was, doubt: Doubt { baseline, source: it } }
  } else {
    row
  }
}
