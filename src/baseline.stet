// Makes an import the current edition of its document.
import ./comparison { Fate }
import ./requirement { Place, Requirement }
import ./state { Commit, Stamp, State }

// `fates` has to be for the import's origins, and its base has to be the current edition.
pub fn commit(edit state: State, import_id: Str, fates: [Fate], stamp: Stamp) {
  var draft = state.imports.get(import_id) else panic("the caller has found the import")
  state.baseline += 1
  baseline = state.baseline
  old_ids = state.ids_in(draft.base)

  var ids = List<Text?>()
  for position, origin in draft.origins {
    old_id = if origin is some(at) { old_ids[at] } else { none }
    if origin is some(at) and fates[at] is not :split(_) {
      ids.push(old_id)
    } else if state.paragraph(Place { import_id, position }).is_heading {
      ids.push(none)
    } else {
      ids.push(add(edit state, draft.document, Place { import_id, position }, split_from: old_id))
    }
  }

  for at, fate in fates {
    id = old_ids[at] else continue
    var row = state.requirement(id)
    row.revise(id, fate, import_id, baseline)
    if fate is :split(parts) { row.split_into = parts.filter_map(part => ids[part]) }
    state.requirements.put(id, row)
  }

  _ = state.documents.update(draft.document, document => document.import_id = import_id)
  draft.commit = Commit { baseline, stamp, ids }
  state.imports.put(import_id, draft)
}

// Returns the new requirement's identifier.
fn add(edit state: State, code: Str, take place: Place, take split_from: Text?) -> Text {
  var document = state.documents.get(code) else panic("a document is never removed")
  document.last_serial += 1
  id = "{code}-{document.last_serial}"
  state.documents.put(code, document)
  state.requirements.insert(id, Requirement {
    ..Requirement.added(id, place, state.baseline),
    split_from,
  })

  id
}
