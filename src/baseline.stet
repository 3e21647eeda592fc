// Makes an import the current edition of its document.
import error
import ./comparison { Fate }
import ./requirement { Doubt, Place, Requirement }
import ./spread
import ./state { Commit, Link, max_links, Stamp, State }

// `fates` has to be for the import's origins, and its base has to be the current edition.
pub fn commit(edit state: State, import_id: Str, fates: [Fate], stamp: Stamp) {
  var draft = state.imports.get(import_id) else panic("the caller has found the import")
  state.baseline += 1
  baseline = state.baseline
  old_ids = state.ids_in(draft.base)

  var ids = List<Text?>()
  for position, origin in draft.origins {
    old_id = if origin is some(at) { old_ids[at] } else { none }
    if origin is some(at) and fates[at] is not :split(_) {
      ids.push(old_id)
    } else if state.paragraph(Place { import_id, position }).is_heading {
      ids.push(none)
    } else {
      ids.push(add(edit state, draft.document, Place { import_id, position }, split_from: old_id))
    }
  }

  for at, fate in fates {
    id = old_ids[at] else continue
    var row = state.requirement(id).revised(id, fate, import_id, baseline)
    if fate is :split(parts) { row.split_into = parts.filter_map(part => ids[part]) }
    state.requirements.put(id, row)
  }

  for id in old_ids.filter_map(id => id) { hand_links_to_parts(edit state, id) }
  spread_doubt(edit state, (old_ids + ids).filter_map(id => id))

  _ = state.documents.update(draft.document, document => document.import_id = import_id)
  draft.commit = Commit { baseline, stamp, ids }
  state.imports.put(import_id, draft)
}

// Returns the new requirement's identifier.
fn add(edit state: State, code: Str, take place: Place, take split_from: Text?) -> Text {
  var document = state.documents.get(code) else panic("a document is never removed")
  document.last_serial += 1
  id = "{code}-{document.last_serial}"
  state.documents.put(code, document)
  state.requirements.insert(id, Requirement {
    ..Requirement.added(id, place, state.baseline),
    split_from,
  })

  id
}

// Nothing says which part a link was about, so each part gets them all. They keep their old
// reviews, which are from before the parts existed, and so are doubtful.
fn hand_links_to_parts(edit state: State, id: Str) {
  parts = state.requirement(id).split_into
  if parts.is_empty() { return }

  (beneath, above) = (state.links_beneath(id), state.links_above(:requirement, id))
  if state.links.size() + (parts.size - 1) * (beneath.size + above.size) > max_links {
    fail error.conflict(
      "The splits would make more than {max_links} links.",
      code: "too_many_links",
    )
  }

  for link in beneath + above { state.links.remove(link.key()) }
  for part in parts {
    for link in beneath {
      state.links.insert(Link { ..link, upper: part }.key(), link.review)
    }

    for link in above {
      state.links.insert(Link { ..link, name: part }.key(), link.review)
    }
  }
}

// Casts doubt on everything beneath those of `ids` that this baseline has changed.
fn spread_doubt(edit state: State, ids: [Text]) {
  baseline = state.baseline
  sources = ids.filter(id => state.requirement(id).changed_in == baseline)
  for id, source in spread.from_sources(sources, state.hierarchy()) {
    state.requirements.put(id, Requirement {
      ..state.requirement(id),
      doubt: Doubt { baseline, source },
    })
  }
}
