// Makes an import the current edition of its document.
import error
import ./comparison { Fate }
import ./requirement { Doubt, Place, Requirement }
import ./spread
import ./state { Commit, Import, Link, max_links, Stamp, State }

// Whether this requirement is among the old ones, with any fate but to be kept.
spec fn is_altered(id: Text, old_ids: [Text?], fates: [Fate]) -> Bool {
  any at, fate in fates { old_ids.get(at) == some(some(id)) and fate is not :kept(_) }
}

spec fn has_met(row: Requirement, fate: Fate, baseline: Int) -> Bool {
  fate is :kept(_)
    or (row.changed_in == baseline
      and row.doubt.baseline == baseline
      and (fate is :changed(_) or row.is_deleted))
}

// Whether the latest baseline has put this requirement in doubt.
spec fn is_in_new_doubt(state: State, id: Text) -> Bool {
  state.requirements.row(id)?.doubt.baseline == state.baseline
}

// Whether the latest baseline has added, changed or deleted this requirement.
spec fn is_newly_changed(state: State, id: Text) -> Bool {
  state.requirements.row(id)?.changed_in == state.baseline
}

spec fn has_spread_doubt(state: State) -> Bool {
  every upper: Text, lower: Text {
    if is_in_new_doubt(state, upper) and state.is_beneath(lower, upper) {
      is_in_new_doubt(state, lower)
    }
  }
}

// Whether the doubt comes from a requirement that has changed: this one, or one above it.
spec fn has_cause(state: State, id: Text, doubt: Doubt) -> Bool {
  doubt.baseline == state.baseline
    and is_newly_changed(state, doubt.source)
    and (doubt.source == id or any upper: Text {
      state.is_beneath(id, upper) and is_in_new_doubt(state, upper)
    })
}

// `fates` has to be for the import's origins, and its base has to be the current edition.
pub fn commit(edit state: State, import_id: Str, fates: [Fate], stamp: Stamp) {
  claim if succeeds and (old state).is_valid() { state.is_valid() }
  claim if succeeds { serials_rise(old state, state) }
  claim if succeeds {
    every id: Text {
      match ((old state).requirements.row(id), state.requirements.row(id)) {
        (some(was), some(now)) => not was.is_deleted or (now.is_deleted and now.place == was.place)
        (none, some(_)) => not (old state).has_issued(id) and state.has_issued(id)
        (was, none) => was is none
      }
    }
  }

  claim if succeeds { state.baseline == (old state).baseline + 1 }

  // Each requirement that's changed, split or deleted is put in doubt, and so is all that's
  // beneath.
  spec listed = (old state).ids_before(import_id)
  claim if succeeds {
    every at, fate in fates {
      if listed.get(at) is some(some(id)) {
        state.requirements.row(id) is some(row) and has_met(row, fate, state.baseline)
      }
    }
  }

  claim if succeeds and (old state).is_valid() { has_spread_doubt(state) }

  // No other requirement counts as changed, and doubt never comes from anywhere else.
  claim if succeeds {
    every id: Text {
      if (old state).requirements.row(id) is some(was) and state.requirements.row(id) is some(now) {
        (now.doubt == was.doubt or has_cause(state, id, now.doubt))
          and (is_altered(id, listed, fates)
            or now == Requirement { ..was, place: now.place, doubt: now.doubt })
      }
    }
  }

  var draft = state.imports.get(import_id) else panic("the caller has found the import")
  state.baseline += 1
  old_ids = state.ids_in(draft.base)
  prove old_ids == listed
  ids = assign_ids(edit state, import_id, draft, old_ids, fates)
  revise(edit state, import_id, old_ids, ids, fates)
  for id in old_ids.filter_map(id => id) { hand_links_to_parts(edit state, id) }
  all_ids = (old_ids + ids).filter_map(id => id)
  prove every id: Text {
    if listed.has(id) or ids.has(id) { all_ids.has(id) }
  }

  prove if (old state).is_valid() { has_only_own_doubt(state, all_ids) }
  spread_doubt(edit state, all_ids)

  _ = state.documents.update(draft.document, document => document.import_id = import_id)
  draft.commit = Commit { baseline: state.baseline, stamp, ids }
  state.imports.put(import_id, draft)
}

// Whether no row is changed, and each one that's added has an identifier that was never issued.
spec fn only_adds(before: State, after: State) -> Bool {
  (every id: Text {
    if before.requirements.row(id) is some(row) {
      after.requirements.row(id) == row
    } else {
      after.requirements.row(id) is not some(row)
        or (not before.has_issued(id)
          and after.has_issued(id)
          and row.changed_in == after.baseline
          and row.doubt == Doubt { baseline: after.baseline, source: id }
          and not row.is_deleted
          and row.split_into.is_empty())
    }
  }) and serials_rise(before, after)
}

spec fn is_added(id: Text, before: State, after: State) -> Bool {
  before.requirements.row(id) is none and after.requirements.row(id) is not none
}

spec fn serials_rise(before: State, after: State) -> Bool {
  every code: Text {
    if before.documents.row(code) is some(was) {
      after.documents.row(code) is some(now) and was.last_serial <= now.last_serial
    }
  }
}

// Returns the requirement that each of the draft's paragraphs is, and adds those that are new.
fn assign_ids(
  edit state: State,
  import_id: Str,
  draft: Import,
  old_ids: [Text?],
  fates: [Fate],
) -> List<Text?> {
  claim only_adds(old state, state)
  claim every id: Text {
    if is_added(id, old state, state) { result.has(id) }
  }

  var ids = List<Text?>()
  for position, origin in draft.origins {
    invariant only_adds(old state, state)
    invariant every id: Text {
      if is_added(id, old state, state) { ids.has(id) }
    }

    old_id = if origin is some(at) { old_ids[at] } else { none }
    if origin is some(at) and fates[at] is not :split(_) {
      ids.push(old_id)
    } else if state.paragraph(Place { import_id, position }).is_heading {
      ids.push(none)
    } else {
      ids.push(add(edit state, draft.document, Place { import_id, position }, split_from: old_id))
    }
  }

  ids
}

// Whether the same identifiers have rows, and those that were deleted stay as they were.
spec fn keeps_ids(before: State, after: State) -> Bool {
  every id: Text {
    if before.requirements.row(id) is some(was) {
      after.requirements.row(id) is some(now)
        and (not was.is_deleted or (now.is_deleted and now.place == was.place))
    } else {
      after.requirements.row(id) is none
    }
  }
}

spec fn has_revised(before: State, after: State, old_ids: [Text?], fates: [Fate]) -> Bool {
  (every at, fate in fates {
    if old_ids.get(at) is some(some(id)) {
      after.requirements.row(id) is some(row) and has_met(row, fate, after.baseline)
    }
  })
    and every id: Text {
      if before.requirements.row(id) is some(was) and after.requirements.row(id) is some(now) {
        now == Requirement { ..was, place: now.place }
          or (is_altered(id, old_ids, fates)
            and now.changed_in == after.baseline
            and now.doubt == Doubt { baseline: after.baseline, source: id })
      }
    }
}

spec fn has_only_own_doubt(state: State, ids: [Text]) -> Bool {
  every id: Text {
    if is_in_new_doubt(state, id) { is_newly_changed(state, id) and ids.has(id) }
  }
}

fn revise(edit state: State, import_id: Str, old_ids: [Text?], ids: [Text?], fates: [Fate]) {
  claim keeps_ids(old state, state)
  claim has_revised(old state, state, old_ids, fates)

  for at, fate in fates {
    invariant keeps_ids(old state, state)
    invariant has_revised(old state, state, old_ids, fates[..at])

    id = old_ids[at] else continue
    var row = state.requirement(id).revised(id, fate, import_id, state.baseline)
    if fate is :split(parts) { row.split_into = parts.filter_map(part => ids[part]) }
    state.requirements.put(id, row)
  }
}

// Returns the new requirement's identifier.
fn add(edit state: State, code: Str, take place: Place, take split_from: Text?) -> Text {
  claim only_adds(old state, state)
  claim every id: Text { is_added(id, old state, state) == (id == result) }

  id = issue_id(edit state, code)
  state.requirements.insert(id, Requirement {
    ..Requirement.added(id, place, state.baseline),
    split_from,
  })

  id
}

fn issue_id(edit state: State, code: Str) -> Text {
  // No requirement has ever had it, since the rows of deleted ones are kept.
  claim if (old state).is_valid() { state.requirements.row(result) is none }
  claim not (old state).has_issued(result) and state.has_issued(result)
  claim serials_rise(old state, state)
  claim identical(state, State { ..old state, documents: state.documents })

  var document = state.documents.get(code) else panic("a document is never removed")
  if document.last_serial < 0 { panic("serials count up from 0") }
  document.last_serial += 1
  state.documents.put(code, document)
  id_of(code, document.last_serial)
}

fn id_of(code: Str, serial: Int) -> Text {
  require serial > 0
  claim result.cut_last('-') is (start, some(digits))
    and start == code
    and digits.to_int() == serial

  "{code}-{serial}"
}

// Nothing says which part a link was about, so each part gets them all. They keep their old
// reviews, which are from before the parts existed, and so are doubtful.
fn hand_links_to_parts(edit state: State, id: Str) {
  parts = state.requirement(id).split_into
  if parts.is_empty() { return }

  (beneath, above) = (state.links_beneath(id), state.links_above(:requirement, id))
  if state.links.size() + (parts.size - 1) * (beneath.size + above.size) > max_links {
    fail error.conflict(
      "The splits would make more than {max_links} links.",
      code: "too_many_links",
    )
  }

  for link in beneath + above { state.links.remove(link.key()) }
  for part in parts {
    for link in beneath {
      state.links.insert(Link { ..link, upper: part }.key(), link.review)
    }

    for link in above {
      state.links.insert(Link { ..link, name: part }.key(), link.review)
    }
  }
}

// Casts doubt on everything beneath those of `ids` that this baseline has changed.
fn spread_doubt(edit state: State, ids: [Text]) {
  claim keeps_ids(old state, state)
  claim if has_only_own_doubt(old state, ids) { has_spread_doubt(state) }
  claim every id: Text {
    if (old state).requirements.row(id) is some(was) and state.requirements.row(id) is some(now) {
      now == Requirement { ..was, doubt: now.doubt }
        and (now.doubt == was.doubt or has_cause(state, id, now.doubt))
    }
  }

  sources = ids.filter(id => state.requirement(id).changed_in == state.baseline)
  prove every id: Text {
    sources.has(id) == (ids.has(id) and is_newly_changed(state, id))
  }

  hierarchy = state.hierarchy()
  reached = spread.from_sources(sources, hierarchy)
  prove every upper: Text, lower: Text {
    if reached.has(upper) and state.is_beneath(lower, upper) { reached.has(lower) }
  }

  prove every id, source in reached {
    is_newly_changed(state, source)
      and (id == source or any upper: Text { state.is_beneath(id, upper) and reached.has(upper) })
  }

  save_doubt(edit state, reached)
  prove every id, _ in reached { is_in_new_doubt(state, id) }
  prove every id: Text {
    is_newly_changed(state, id) == is_newly_changed(old state, id)
  }

  prove every id, source in reached {
    has_cause(state, id, Doubt { baseline: state.baseline, source })
  }
}

fn save_doubt(edit state: State, sources: Map<Text, Text>) {
  claim every id, _ in sources { (old state).requirements.row(id) is not none }
  claim every id: Text {
    state.requirements.row(id)
      == with_doubt((old state).requirements.row(id), sources.get(id), state.baseline)
  }

  for id, source in sources {
    invariant every other, _ in sources {
      _rest.has(other) or (old state).requirements.row(other) is not none
    }

    invariant every other: Text {
      state.requirements.row(other) == with_doubt(
        (old state).requirements.row(other),
        if _rest.has(other) { none } else { sources.get(other) },
        state.baseline,
      )
    }

    state.requirements.put(id, Requirement {
      ..state.requirement(id),
      doubt: Doubt { baseline: state.baseline, source },
    })
  }
}

spec fn with_doubt(row: Requirement?, source: Text?, baseline: Int) -> Requirement? {
  if row is some(was) and source is some(it) {
    Requirement { ..was, doubt: Doubt { baseline, source: it } }
  } else {
    row
  }
}
