// Makes an import the current edition of its document.
part commit_terms, proofs/baseline

import error
import ./comparison { Fate }
import ./requirement { Doubt, Place, Requirement }
import ./spread
import ./state { Commit, Import, Link, LinkKey, LinkKind, Review, max_links, Stamp, State }

// `fates` has to be for the import's origins, and its base has to be the current edition.
pub fn commit(edit state: State, import_id: Str, fates: [Fate], stamp: Stamp) {
  claim if succeeds and (old state).is_valid() { state.is_valid() }
  claim if succeeds { state.baseline == (old state).baseline + 1 }

  // No identifier is freed, and each new one has never been issued.
  claim if succeeds { serials_rise(old state, state) }
  claim if succeeds {
    every id: Text {
      match ((old state).requirements.row(id), state.requirements.row(id)) {
        (some(was), some(now)) => not was.is_deleted or (now.is_deleted and now.place == was.place)
        (none, some(_)) => not (old state).has_issued(id) and state.has_issued(id)
        (was, none) => was is none
      }
    }
  }

  // Whatever is changed, split or deleted is put in doubt, and so is all that's beneath it.
  spec listed = (old state).ids_before(import_id)
  claim if succeeds {
    every at, fate in fates {
      if listed.get(at) is some(some(id)) {
        state.requirements.row(id) is some(row) and has_met(row, fate, state.baseline)
      }
    }
  }

  claim if succeeds and (old state).is_valid() { has_spread_doubt(state) }

  // No other requirement counts as changed, and doubt never comes from anywhere else.
  claim if succeeds {
    every id: Text {
      if (old state).requirements.row(id) is some(was) and state.requirements.row(id) is some(now) {
        (now.doubt == was.doubt or has_cause(state, id, now.doubt))
          and (is_altered(id, listed, fates)
            or now == Requirement { ..was, place: now.place, doubt: now.doubt })
      }
    }
  }

  // No link is lost or counts as reviewed again, so a split's parts get theirs in doubt.
  spec origins = (old state).imports.row(import_id)?.origins else []
  spec is_fitting = (old state).is_valid()
    and fates.size == listed.size
    and every at, fate in fates { comparison.fits_matches(fate, at, origins) }
  claim if succeeds and is_fitting { has_handed_on_links(old state, state, listed) }
  claim if succeeds and (old state).is_valid() { state.has_no_review_after((old state).baseline) }

  // Each part of a split is a new requirement.
  claim if succeeds and is_fitting { has_new_parts(old state, state, import_id, listed, fates) }

  // If every paragraph is kept and none is new, only their places change.
  spec is_all_kept = is_fitting
    and (every fate in fates { fate is :kept(_) })
    and (every origin in origins { origin is some(at) and at < fates.size })
  claim if succeeds and is_all_kept { only_moves(old state, state) }

  var draft = state.imports.get(import_id) else panic("the caller has found the import")
  state.baseline += 1
  old_ids = state.ids_in(draft.base)
  prove old_ids == listed
  ids = assign_ids(edit state, import_id, draft, old_ids, fates)
  spec assigned = state
  prove if is_all_kept {
    every id in ids { listed.has(id) }
  }

  prove if is_all_kept {
    every id: Text { not is_added(id, old state, state) }
  }

  prove if (old state).is_valid() { (old state).has_rows_for(listed) and state.has_rows_for(ids) }
  revise(edit state, import_id, old_ids, ids, fates)
  prove if is_fitting {
    has_no_split_parts(state, listed) and has_new_parts(old state, state, import_id, listed, fates)
  } by {
    parts_are_new(old state, assigned, state, import_id, origins, listed, ids, fates)
  }

  prove if is_all_kept {
    every id: Text {
      not is_newly_changed(state, id) and (not listed.has(id) or parts_of(state, id).is_empty())
    }
  }

  prove if (old state).is_valid() { state.has_no_review_after((old state).baseline) }
  hand_on_links(edit state, old_ids)
  prove if (old state).is_valid() { state.has_no_review_after((old state).baseline) }
  spec handed = state
  all_ids = (old_ids + ids).filter_map(id => id)
  prove every id: Text {
    if listed.has(id) or ids.has(id) { all_ids.has(id) }
  }

  prove if (old state).is_valid() { has_only_own_doubt(state, all_ids) }
  spread_doubt(edit state, all_ids)
  prove every id: Text { parts_of(state, id) == parts_of(handed, id) }
  prove if is_fitting { has_handed_on_links(old state, state, listed) }
  prove if is_fitting { has_new_parts(old state, state, import_id, listed, fates) }

  _ = state.documents.update(draft.document, document => document.import_id = import_id)
  draft.commit = Commit { baseline: state.baseline, stamp, ids }
  state.imports.put(import_id, draft)
}

// Returns the requirement that each of the draft's paragraphs is, and adds those that are new.
fn assign_ids(
  edit state: State,
  import_id: Str,
  draft: Import,
  old_ids: [Text?],
  fates: [Fate],
) -> List<Text?> {
  claim only_adds(old state, state)
  claim every id: Text {
    if is_added(id, old state, state) { result.has(id) }
  }

  claim are_assigned(result, old state, state, import_id, draft.origins, old_ids, fates)

  var ids = List<Text?>()
  for position, origin in draft.origins {
    invariant are_assigned(
      ids,
      old state,
      state,
      import_id,
      draft.origins[..position],
      old_ids,
      fates,
    )
    invariant only_adds(old state, state)
    invariant every id: Text {
      if is_added(id, old state, state) { ids.has(id) }
    }

    old_id = if origin is some(at) { old_ids[at] } else { none }
    if origin is some(at) and fates[at] is not :split(_) {
      ids.push(old_id)
    } else if state.paragraph(Place { import_id, position }).is_heading {
      ids.push(none)
    } else {
      ids.push(add(edit state, draft.document, Place { import_id, position }, split_from: old_id))
    }
  }

  ids
}

fn revise(edit state: State, import_id: Str, old_ids: [Text?], ids: [Text?], fates: [Fate]) {
  claim keeps_ids(old state, state)
  claim has_revised(old state, state, old_ids, fates)
  claim has_named_parts(old state, state, old_ids, ids, fates)

  for at, fate in fates {
    invariant keeps_ids(old state, state)
    invariant has_revised(old state, state, old_ids, fates[..at])
    invariant has_named_parts(old state, state, old_ids, ids, fates[..at])

    id = old_ids[at] else continue
    var row = state.requirement(id).revised(id, fate, import_id, state.baseline)
    if fate is :split(parts) { row.split_into = parts.filter_map(part => ids[part]) }
    state.requirements.put(id, row)
  }
}

// Returns the new requirement's identifier.
fn add(edit state: State, code: Str, take place: Place, take split_from: Text?) -> Text {
  claim only_adds(old state, state)
  claim every id: Text { is_added(id, old state, state) == (id == result) }
  claim is_added_at(result, old place, old state, state)

  id = issue_id(edit state, code)
  state.requirements.insert(id, Requirement {
    ..Requirement.added(id, place, state.baseline),
    split_from,
  })

  id
}

fn issue_id(edit state: State, code: Str) -> Text {
  // No requirement has ever had it, since the rows of deleted ones are kept.
  claim if (old state).is_valid() { state.requirements.row(result) is none }
  claim not (old state).has_issued(result) and state.has_issued(result)
  claim serials_rise(old state, state)
  claim identical(state, State { ..old state, documents: state.documents })

  var document = state.documents.get(code) else panic("a document is never removed")
  if document.last_serial < 0 { panic("serials count up from 0") }
  document.last_serial += 1
  state.documents.put(code, document)
  id_of(code, document.last_serial)
}

fn id_of(code: Str, serial: Int) -> Text {
  require serial > 0
  claim result.cut_last('-') is (start, some(digits))
    and start == code
    and digits.to_int() == serial

  "{code}-{serial}"
}

fn hand_on_links(edit state: State, ids: [Text?]) {
  claim if succeeds { adds_no_review(old state, state) }
  claim if succeeds and has_no_split_parts(state, ids) {
    has_handed_on_links(old state, state, ids)
  }

  claim if has_no_splits(state, ids) { succeeds and identical(state.links, (old state).links) }

  for at, listed in ids {
    invariant if has_no_splits(state, ids) { identical(state.links, (old state).links) }
    invariant adds_no_review(old state, state)
    invariant if has_no_split_parts(state, ids) { has_handed_on_links(old state, state, ids[..at]) }

    id = listed else continue
    spec before = state
    hand_links_to_parts(edit state, id)
    proof one_more_is_handed_on(old state, before, state, ids, at, id)
  }
}

// Nothing says which part a link was about, so each part gets them all. They keep their old
// reviews, which are from before the parts existed, and so are doubtful.
fn hand_links_to_parts(edit state: State, id: Str) {
  claim if succeeds { adds_no_review(old state, state) }
  claim if succeeds {
    has_handed_to_parts(old state, state, id, parts_of(old state, id))
  }

  claim if parts_of(state, id).is_empty() { succeeds and identical(state.links, (old state).links) }

  parts = state.requirement(id).split_into
  if parts.is_empty() { return }

  (beneath, above) = (state.links_beneath(id), state.links_above(:requirement, id))
  if state.links.size() + (parts.size - 1) * (beneath.size + above.size) > max_links {
    fail error.conflict(
      "The splits would make more than {max_links} links.",
      code: "too_many_links",
    )
  }

  remove_links(edit state, beneath + above)
  spec emptied = state
  for at, part in parts {
    invariant adds_no_review(old state, state) and keeps_links(emptied, state)
    invariant every done in 0..at {
      (every link in beneath {
        state.links.row((parts[done], link.kind.name, link.name)) == link.review
      })
        and every link in above {
          state.links.row((link.upper, link.kind.name, parts[done])) == link.review
        }
    }

    copies = beneath.map(link => Link { ..link, upper: part })
      + above.map(link => Link { ..link, name: part })
    prove every i, link in beneath { copies[i] == Link { ..link, upper: part } }
    prove every i, link in above { copies[beneath.size + i] == Link { ..link, name: part } }
    prove every link in copies {
      any key: LinkKey { (old state).links.row(key) == link.review }
    }

    insert_links(edit state, copies)
  }
}

fn remove_links(edit state: State, links: [Link]) {
  claim every key: LinkKey {
    state.links.row(key)
      == if links.any(link => link.key() == key) { none } else { (old state).links.row(key) }
  }

  for at, link in links {
    invariant every key: LinkKey {
      state.links.row(key)
        == if links[..at].any(it => it.key() == key) { none } else { (old state).links.row(key) }
    }

    state.links.remove(link.key())
  }
}

fn insert_links(edit state: State, links: [Link]) {
  claim has_inserted(old state, state, links)

  for at, link in links {
    invariant has_inserted(old state, state, links[..at])

    state.links.insert(link.key(), link.review)
  }
}

// Casts doubt on everything beneath those of `ids` that this baseline has changed.
fn spread_doubt(edit state: State, ids: [Text]) {
  claim keeps_ids(old state, state)
  claim if has_only_own_doubt(old state, ids) { has_spread_doubt(state) }
  claim every id: Text {
    if (old state).requirements.row(id) is some(was) and state.requirements.row(id) is some(now) {
      now == Requirement { ..was, doubt: now.doubt }
        and (now.doubt == was.doubt or has_cause(state, id, now.doubt))
    }
  }

  sources = ids.filter(id => state.requirement(id).changed_in == state.baseline)
  prove every id: Text {
    sources.has(id) == (ids.has(id) and is_newly_changed(state, id))
  }

  hierarchy = state.hierarchy()
  reached = spread.from_sources(sources, hierarchy)
  prove every upper: Text, lower: Text {
    if reached.has(upper) and state.is_beneath(lower, upper) { reached.has(lower) }
  }

  prove every id, source in reached {
    is_newly_changed(state, source)
      and (id == source or any upper: Text { state.is_beneath(id, upper) and reached.has(upper) })
  }

  save_doubt(edit state, reached)
  prove every id, _ in reached { is_in_new_doubt(state, id) }
  prove every id: Text {
    is_newly_changed(state, id) == is_newly_changed(old state, id)
  }

  prove every id, source in reached {
    has_cause(state, id, Doubt { baseline: state.baseline, source })
  }
}

fn save_doubt(edit state: State, sources: Map<Text, Text>) {
  claim every id, _ in sources { (old state).requirements.row(id) is not none }
  claim every id: Text {
    state.requirements.row(id)
      == with_doubt((old state).requirements.row(id), sources.get(id), state.baseline)
  }

  for id, source in sources {
    invariant every other, _ in sources {
      _rest.has(other) or (old state).requirements.row(other) is not none
    }

    invariant every other: Text {
      state.requirements.row(other) == with_doubt(
        (old state).requirements.row(other),
        if _rest.has(other) { none } else { sources.get(other) },
        state.baseline,
      )
    }

    state.requirements.put(id, Requirement {
      ..state.requirement(id),
      doubt: Doubt { baseline: state.baseline, source },
    })
  }
}
