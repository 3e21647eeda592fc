// These tests break each rule in `State.rules` on purpose. The routes never do, so nothing else
// would notice if a rule were weakened or removed.
import ./set_aside { Block }

const stamp = Stamp { by: "ann", at: Moment.epoch() }
const paragraph = Paragraph { number: "1", text: "It shall run." }
const live = Requirement.added("CRS-1", Place { import_id: "first", position: 0 }, 1)

fn result_at(baseline: Int) -> TestResult {
  TestResult { run: Run { outcome: :failed, baseline }, stamp }
}

fn sample_state() -> State {
  var state = State {}
  state.documents.put("CRS", Document { title: "Customer requirements", last_serial: 3 })
  state.imports.put("draft", Import {
    document: "CRS",
    base: none,
    origins: [none],
    uploaded: stamp,
  })

  state.imports.put("outdated", Import {
    document: "CRS",
    base: "first",
    origins: [],
    uploaded: stamp,
  })

  state.paragraphs.put(("draft", 0), paragraph)
  state.set_aside.put("outdated", SetAside { front: Block { text: "B", numbers: [1] } })

  state.baseline = 1
  commit = Commit { baseline: 1, stamp, ids: [] }
  state.imports.put("first", Import {
    document: "CRS",
    base: none,
    origins: [],
    uploaded: stamp,
    commit,
  })

  state.requirements.put("CRS-1", live)
  state.requirements.put("CRS-2", Requirement { ..live, is_deleted: true })
  state.results.put(("T1", 0), result_at(1))
  state
}

// Returns whether the rules let someone with this role make this edit to the sample.
fn is_allowed(role: Int, make_edit: fn(edit State)) -> Bool {
  before = sample_state()
  var after = copy before, tx = saved_state.fake_tx("ann", Moment.epoch(), role)
  make_edit(edit after)
  saved_state.run_rules(before, after, edit tx)
  tx.broken_rule is none
}

fn set_serial(edit state: State, serial: Int) {
  _ = state.documents.update("CRS", document => document.last_serial = serial)
}

test "a document is never removed, and its serial never falls" {
  expect not is_allowed(1, state => state.documents.remove("CRS"))
  expect not is_allowed(1, state => set_serial(edit state, 2))
}

test "there are at most 1,000 documents" {
  document = Document { title: "More" }
  expect is_allowed(1, state => for i in 1..1_000 { state.documents.put("D{i}", document) })
  expect not is_allowed(1, state => for i in 1..1_001 { state.documents.put("D{i}", document) })
}

test "a paragraph stays as it was uploaded, while its import does" {
  expect not is_allowed(1, state => state.paragraphs.put(("draft", 0), Paragraph {
    ..paragraph,
    text: "No.",
  }))

  expect not is_allowed(1, state => state.paragraphs.remove(("draft", 0)))
  expect is_allowed(0, state => {
    state.paragraphs.remove(("draft", 0))
    state.imports.remove("draft")
  })
}

test "what's set aside stays, while its import does" {
  expect not is_allowed(1, state => state.set_aside.put("outdated", SetAside {}))
  expect not is_allowed(1, state => state.set_aside.remove("outdated"))
  expect is_allowed(0, state => {
    state.set_aside.remove("outdated")
    state.imports.remove("outdated")
  })
}

fn is_allowed_in_commit(make_edit: fn(edit State)) -> Bool {
  is_allowed(1, state => {
    state.baseline += 1
    make_edit(edit state)
  })
}

test "a requirement's identifier is never freed or used again" {
  expect is_allowed_in_commit(state => state.requirements.put("CRS-1", Requirement {
    ..live,
    is_deleted: true,
  }))

  expect not is_allowed_in_commit(state => state.requirements.remove(each("CRS-1", "CRS-2")))
  expect not is_allowed_in_commit(state => state.requirements.put("CRS-2", live))
}

test "a new identifier has never been issued" {
  id = each("CRS-3", "CRS-4", "CRS-5", "SW-1", "CRS")
  is_accepted = is_allowed_in_commit(state => {
    set_serial(edit state, 4)
    state.requirements.put(id, live)
  })

  expect is_accepted == (id == "CRS-4")
}

test "requirements only change in a lead's commit" {
  expect not is_allowed(0, state => state.baseline += 1)
  expect not is_allowed(1, state => state.baseline -= 1)
  expect not is_allowed(1, state => {
    set_serial(edit state, 4)
    state.requirements.put("CRS-4", live)
  })
}

test "a committed import is never changed" {
  expect not is_allowed_in_commit(state => state.imports.remove("first"))
}

fn edit_draft(edit state: State, change: fn(edit Import)) {
  _ = state.imports.update("draft", change)
}

test "a draft's matches and marks only change in a new version" {
  (version, is_committed, is_mark) = (each(0, 1, 2), each(false, true), each(false, true))
  is_accepted = is_allowed(1, state => edit_draft(edit state, draft => {
    if is_mark { draft.marks.add(0) } else { draft.origins = [0] }
    draft.version = version
    if is_committed { draft.commit = Commit { baseline: 1, stamp, ids: [] } }
  }))

  expect is_accepted == (version == 2 and not is_committed)
  expect not is_allowed(1, state => edit_draft(edit state, draft => draft.base = "first"))
  expect not is_allowed(1, state => edit_draft(edit state, draft => draft.front_text = "Issue B"))
}

test "only a draft of the current edition is committed" {
  commit = Commit { baseline: 2, stamp, ids: [] }
  id = each("draft", "outdated")
  expect is_allowed_in_commit(state => { _ = state.imports.update(id, row => row.commit = commit) })
    == (id == "draft")
}

test "a review is never of a future baseline" {
  key: LinkKey = ("CRS-1", "design", "D1")
  expect is_allowed(0, state => state.links.put(key, Review { baseline: 1, stamp }))
  expect not is_allowed(0, state => state.links.put(key, Review { baseline: 2, stamp }))
}

test "a test result is never of a future baseline, and never changed" {
  expect is_allowed(0, state => state.results.put(("T1", 1), result_at(1)))
  expect not is_allowed(0, state => state.results.put(("T1", 1), result_at(2)))
  expect not is_allowed(1, state => state.results.put(("T1", 0), result_at(0)))
  expect not is_allowed(1, state => state.results.remove(("T1", 0)))
}

test "doubt is never taken back" {
  doubted_in = each(0, 2)
  row = Requirement { ..live, doubt: requirement.Doubt { baseline: doubted_in, source: "CRS-2" } }
  expect is_allowed_in_commit(state => state.requirements.put("CRS-1", row)) == (doubted_in == 2)
}

test "there are at most 100,000 links" {
  count = each(100_000, 100_001)
  review = Review { baseline: 1, stamp }
  is_within = is_allowed(
    0,
    state => for i in 0..count { state.links.put(("CRS-1", "design", "D{i}"), review) },
  )
  expect is_within == (count == 100_000)
}
