// Makes an import the current edition of its document.
import error
import ./comparison { Fate }
import ./requirement { Doubt, Place, Requirement }
import ./spread
import ./state { Commit, Import, Link, max_links, Stamp, State }

// `fates` has to be for the import's origins, and its base has to be the current edition.
pub fn commit(edit state: State, import_id: Str, fates: [Fate], stamp: Stamp) {
  claim if succeeds and (old state).is_valid() { state.is_valid() }
  claim if succeeds { serials_rise(old state, state) }
  claim if succeeds {
    every id: Text {
      match ((old state).requirements.row(id), state.requirements.row(id)) {
        (some(was), some(now)) => not was.is_deleted or (now.is_deleted and now.place == was.place)
        (none, some(_)) => not (old state).has_issued(id) and state.has_issued(id)
        (was, none) => was is none
      }
    }
  }

  var draft = state.imports.get(import_id) else panic("the caller has found the import")
  state.baseline += 1
  old_ids = state.ids_in(draft.base)
  ids = assign_ids(edit state, import_id, draft, old_ids, fates)
  revise(edit state, import_id, old_ids, ids, fates)
  for id in old_ids.filter_map(id => id) { hand_links_to_parts(edit state, id) }
  spread_doubt(edit state, (old_ids + ids).filter_map(id => id))

  _ = state.documents.update(draft.document, document => document.import_id = import_id)
  draft.commit = Commit { baseline: state.baseline, stamp, ids }
  state.imports.put(import_id, draft)
}

// Whether no row is changed, and each one that's added has an identifier that was never issued.
spec fn only_adds(before: State, after: State) -> Bool {
  (every id: Text {
    if before.requirements.row(id) is some(row) {
      after.requirements.row(id) == row
    } else {
      after.requirements.row(id) is none or (not before.has_issued(id) and after.has_issued(id))
    }
  }) and serials_rise(before, after)
}

spec fn serials_rise(before: State, after: State) -> Bool {
  every code: Text {
    if before.documents.row(code) is some(was) {
      after.documents.row(code) is some(now) and was.last_serial <= now.last_serial
    }
  }
}

// Returns the requirement that each of the draft's paragraphs is, and adds those that are new.
fn assign_ids(
  edit state: State,
  import_id: Str,
  draft: Import,
  old_ids: [Text?],
  fates: [Fate],
) -> List<Text?> {
  claim only_adds(old state, state)

  var ids = List<Text?>()
  for position, origin in draft.origins {
    invariant only_adds(old state, state)

    old_id = if origin is some(at) { old_ids[at] } else { none }
    if origin is some(at) and fates[at] is not :split(_) {
      ids.push(old_id)
    } else if state.paragraph(Place { import_id, position }).is_heading {
      ids.push(none)
    } else {
      ids.push(add(edit state, draft.document, Place { import_id, position }, split_from: old_id))
    }
  }

  ids
}

// Whether the same identifiers have rows, and those that were deleted stay as they were.
spec fn keeps_ids(before: State, after: State) -> Bool {
  every id: Text {
    if before.requirements.row(id) is some(was) {
      after.requirements.row(id) is some(now)
        and (not was.is_deleted or (now.is_deleted and now.place == was.place))
    } else {
      after.requirements.row(id) is none
    }
  }
}

fn revise(edit state: State, import_id: Str, old_ids: [Text?], ids: [Text?], fates: [Fate]) {
  claim keeps_ids(old state, state)

  for at, fate in fates {
    invariant keeps_ids(old state, state)

    id = old_ids[at] else continue
    var row = state.requirement(id).revised(id, fate, import_id, state.baseline)
    if fate is :split(parts) { row.split_into = parts.filter_map(part => ids[part]) }
    state.requirements.put(id, row)
  }
}

// Returns the new requirement's identifier.
fn add(edit state: State, code: Str, take place: Place, take split_from: Text?) -> Text {
  claim only_adds(old state, state)

  id = issue_id(edit state, code)
  state.requirements.insert(id, Requirement {
    ..Requirement.added(id, place, state.baseline),
    split_from,
  })

  id
}

fn issue_id(edit state: State, code: Str) -> Text {
  // No requirement has ever had it, since the rows of deleted ones are kept.
  claim if (old state).is_valid() { state.requirements.row(result) is none }
  claim not (old state).has_issued(result) and state.has_issued(result)
  claim serials_rise(old state, state)
  claim identical(state, State { ..old state, documents: state.documents })

  var document = state.documents.get(code) else panic("a document is never removed")
  if document.last_serial < 0 { panic("serials count up from 0") }
  document.last_serial += 1
  state.documents.put(code, document)
  id_of(code, document.last_serial)
}

fn id_of(code: Str, serial: Int) -> Text {
  require serial > 0
  claim result.cut_last('-') is (start, some(digits))
    and start == code
    and digits.to_int() == serial

  "{code}-{serial}"
}

// Nothing says which part a link was about, so each part gets them all. They keep their old
// reviews, which are from before the parts existed, and so are doubtful.
fn hand_links_to_parts(edit state: State, id: Str) {
  parts = state.requirement(id).split_into
  if parts.is_empty() { return }

  (beneath, above) = (state.links_beneath(id), state.links_above(:requirement, id))
  if state.links.size() + (parts.size - 1) * (beneath.size + above.size) > max_links {
    fail error.conflict(
      "The splits would make more than {max_links} links.",
      code: "too_many_links",
    )
  }

  for link in beneath + above { state.links.remove(link.key()) }
  for part in parts {
    for link in beneath {
      state.links.insert(Link { ..link, upper: part }.key(), link.review)
    }

    for link in above {
      state.links.insert(Link { ..link, name: part }.key(), link.review)
    }
  }
}

// Casts doubt on everything beneath those of `ids` that this baseline has changed.
fn spread_doubt(edit state: State, ids: [Text]) {
  claim keeps_ids(old state, state)

  baseline = state.baseline
  sources = ids.filter(id => state.requirement(id).changed_in == baseline)
  for id, source in spread.from_sources(sources, state.hierarchy()) {
    invariant keeps_ids(old state, state)

    state.requirements.put(id, Requirement {
      ..state.requirement(id),
      doubt: Doubt { baseline, source },
    })
  }
}
