// What the service can't judge is shown to the lead, who may mark requirements as changed.
import json
import tasks
import server/scenarios { kill, start }
import ./samples { Numberer }
import ./scenes {
  add_document, changes, commit_import, correct_match, hire, send_document, set_marks,
  tests_to_repeat, verified_in, with_revision,
}

const pressures = "All pressures are in psi.\n1.1 The low limit shall be 25."

test "a change to the front text is shown, and causes no doubt" with scenarios {
  with_revision(pressures, pressures.replace("psi", "kPa"), (lead, id) => {
    preview = lead.get("/imports/{id}")
    expect preview.json_at("front_text")
      == `{"before":"All pressures are in psi.","after":"All pressures are in kPa."}`
    expect preview.text_at("matches.0.change") == "unchanged"
  })
}

test "a change to the front text's layout isn't shown" with scenarios {
  with_revision(pressures, pressures.replace("pressures ", "pressures\n"), (lead, id) => {
    expect not lead.get("/imports/{id}").contains("front_text")
  })
}

test "a first edition has no front text to show, and a later one that drops it has" with scenarios {
  with_revision(pressures, "1.1 The low limit shall be 25.", (lead, id) => {
    expect lead.get("/imports/{id}").json_at("front_text")
      == `{"before":"All pressures are in psi.","after":""}`
    _ = add_document(lead, "S")
    first = send_document(lead, "S", [pressures]).text_at("id")
    expect not lead.get("/imports/{first}").contains("front_text")
  })
}

const valid = """
  1 Valid data
  1.1 Speed
  1.1.1 It shall use the value.
  1.2 It shall log the value.
  2 Starting
  2.1 It shall start.
  """

const invalid = valid.replace("Valid", "Invalid")
const renamed = `[{"lost":["Valid data"],"gained":["Invalid data"],"requirements":["R-1","R-2"]}]`

test "a renamed heading is shown with all that's under it" with scenarios {
  with_revision(valid, invalid, (lead, id) => {
    preview = lead.get("/imports/{id}")
    expect preview.json_at("to_judge") == renamed and not preview.contains("front_text")
    expect preview.int_at("counts.unchanged") == 3
  })
}

test "a lead's latest marks outlast a restart, and are what's committed" with scenarios {
  with_revision(valid, invalid, (lead, id) => {
    expect set_marks(hire("emil", "engineer"), id, 1, ["R-1"]).status() == 403
    expect set_marks(lead, id, 1, ["R-1", "R-2"]).int_at("version") == 2
    expect changes(lead, id) == ["content*", "content*", "unchanged"]
    expect set_marks(lead, id, 2, ["R-1"]).int_at("version") == 3
    kill()
    start([])

    expect commit_import(lead, id, version: 2).text_at("error") == "wrong_version"
    expect changes(lead, id) == ["content*", "unchanged", "unchanged"]
    preview = lead.get("/imports/{id}")
    expect preview.json_at("to_judge") == renamed and tests_to_repeat(preview) == ["T1"]
    expect preview.json_at("matches.0.is_lead_in_changed") == "false"
    expect tests_to_repeat(commit_import(lead, id, version: 3)) == ["T1"]
    expect verified_in(lead) == ["R-2 1.2", "R-3 2.1"]

    again = send_document(lead, "R", [invalid]).text_at("id")
    expect lead.get("/imports/{again}").json_at("to_judge") == "[]"
    expect changes(lead, again) == ["unchanged", "unchanged", "unchanged"]
  })
}

test "a changed limit is content, whether it's marked or its mark is cleared" with scenarios {
  with_revision(pressures, pressures.replace("25", "30"), (lead, id) => {
    _ = set_marks(lead, id, 1, ["R-1"])
    expect changes(lead, id) == ["content*"]
    _ = set_marks(lead, id, 2, [])
    expect changes(lead, id) == ["content"]
  })
}

test "a doubtful match across renamed sections is shown, until a lead corrects it" with scenarios {
  first = "1 Channel A\n1.1 It shall trip at 105 %.\n2 Channel B\n2.1 It shall trip at 110 %."
  second = "1 Primary\n1.1 It shall trip at 110 %.\n2 Secondary\n2.1 It shall trip at 115 %."
  with_revision(first, second, (lead, id) => {
    expect lead.get("/imports/{id}").json_at("to_judge")
      == `[{"lost":["Channel B"],"gained":["Primary"],"requirements":["R-2"]}]`
    _ = correct_match(lead, id, "R-1", 1, ["1.1"])
    _ = correct_match(lead, id, "R-2", 2, ["2.1"])
    preview = lead.get("/imports/{id}")
    expect preview.int_at("counts.content") == 2 and preview.json_at("to_judge") == "[]"
  })
}

type Heading = valid | invalid | speed | starting
type Path = List<Heading> where it.size <= 3

// Each of four requirements is under its own path of headings, and shares what it can with the
// last.
fn under(paths: [Path]) -> Text {
  var document = "", numberer = Numberer {}, last = List<Heading>()
  for at, path in paths {
    var depth = 0
    while depth < path.size and last.get(depth) == path[depth] { depth += 1 }
    for level, text in path[depth..].map(it => "The {it} data") + ["Hold {"x".repeat(at + 1)}."] {
      document.add("{numberer.next_at(depth + level)} {text}\n\n")
    }

    last = path
  }

  document
}

// The headings of a path that the other doesn't have as often.
fn beyond(path: [Heading], other: [Heading]) -> List<Text> {
  var found = List<Text>()
  for at, it in path {
    if path[..=at].count(one => one == it) > other.count(one => one == it) {
      found.push("The {it} data")
    }
  }

  found
}

test "every heading that a requirement loses or gains is shown, and no other" (
  paths: [(Path, Path); 4],
) with scenarios {
  set_time_limit(120s)
  var expected = Map<(List<Text>, List<Text>), List<Text>>()
  for at, (was, now) in paths {
    lists = (beyond(was, now), beyond(now, was))
    if lists != ([], []) { expected.get_or_insert(lists, []).push("R-{at + 1}") }
  }

  items = expected.map(
    (lists, ids) => json.object()
      .put("lost", lists.0)
      .put("gained", lists.1)
      .put("requirements", ids)
      .finish()
  )
  with_revision(under(paths.map(it => it.0)), under(paths.map(it => it.1)), (lead, id) => {
    preview = lead.get("/imports/{id}")
    expect preview.json_at("to_judge") == "[{items.join(",")}]" and tests_to_repeat(preview) == []
  })
}

test "marks are refused as a correction is, and survive one" with scenarios {
  with_revision(valid, invalid, (lead, id) => {
    expect set_marks(lead, "missing", 1, []).status() == 404
    expect set_marks(lead, id, 1, ["R-1", "R-9"]).status() == 404
    expect set_marks(lead, id, 2, ["R-1"]).text_at("error") == "wrong_version"
    expect changes(lead, id) == ["unchanged", "unchanged", "unchanged"]

    _ = set_marks(lead, id, 1, ["R-3", "R-3"])
    _ = correct_match(lead, id, "R-3", 2, [])
    expect changes(lead, id) == ["unchanged", "unchanged", "deleted*"]
    _ = correct_match(lead, id, "R-3", 3, ["2.1"])
    expect changes(lead, id) == ["unchanged", "unchanged", "content*"]

    rival = send_document(lead, "R", [valid]).text_at("id")
    _ = commit_import(lead, id, version: 4)
    expect changes(lead, id) == ["unchanged", "unchanged", "content*"]
    expect set_marks(lead, id, 4, []).text_at("error") == "committed"
    expect set_marks(lead, rival, 1, []).text_at("error") == "outdated"
  })
}

test "a marked lead-in puts what completes it in doubt" with scenarios {
  text = "1 The FADEC shall:\n1.1 Run.\n2 These apply.\n2.1 Stop."
  with_revision(text, text, (lead, id) => {
    _ = set_marks(lead, id, 1, ["R-1", "R-3"])
    expect changes(lead, id) == ["content*", "content", "content*", "unchanged"]
    expect tests_to_repeat(commit_import(lead, id, version: 2)) == ["T1", "T2", "T3"]
  })
}

test "marks that race a commit never slip into it, or out of it, unseen" with scenarios {
  with_revision(valid, invalid, (lena, id) => {
    lars = hire("lars", "lead")
    _ = set_marks(lena, id, 1, ["R-1"])
    statuses = simulate(only: [], () => tasks.map_index(2, at => {
      reply = if at == 0 {
        commit_import(lena, id, version: 2)
      } else {
        set_marks(lars, id, 2, ["R-2"])
      }

      reply.status()
    }))

    expect statuses.sorted() == [200, 409]
    unmarked: List<Text> = ["R-2 1.2", "R-3 2.1"]
    expect verified_in(lena) == if statuses[0] == 200 { unmarked } else { ["R-1 1.1.1"] + unmarked }
  })
}
