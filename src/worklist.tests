import server/scenarios { TestClient }
import ./scenes {
  add_link, add_result, changes, commit_import, is_verified, publish, send_document, standings,
  tests_to_repeat, with_revision, with_two_documents,
}

fn add_evidence(engineer: TestClient) {
  for lower in ["design/D1", "requirement/SW-1", "test/T1", "test/never-run"] {
    _ = add_link(engineer, "CRS-1", lower, 2)
  }

  _ = add_link(engineer, "SW-1", "test/T1", 2)
  _ = add_link(engineer, "CRS-2", "test/T2", 2)
  for name in ["T1", "T2"] { _ = add_result(engineer, name, "passed", 2) }
}

test "a draft shows what would become doubtful, and the commit returns the same list"
    with scenarios {
  with_two_documents((emil, lena) => {
    add_evidence(emil)
    id = send_document(emil, "CRS", ["1 Close the valve in 40 ms."]).text_at("id")
    preview = emil.get("/imports/{id}")
    expect emil.get("/worklist").body == `{"baseline":2,"reviews":[],"tests":[],"orphans":[]}`

    done = commit_import(lena, id)
    expect done.json_at("to_repeat") == preview.json_at("to_repeat")
    expect done.json_at("to_repeat") == emil.get("/worklist").body
    expect done.int_at("to_repeat.reviews.size") == 2 and done.int_at("to_repeat.tests.size") == 1
    expect done.text_at("to_repeat.tests.0.name") == "T1"
    expect done.int_at("to_repeat.tests.0.links.size") == 2
    expect done.text_at("to_repeat.orphans.0.name") == "T2"
  })
}

test "renumbering asks for nothing, and leaves earlier work on the list until it's done"
    with scenarios {
  with_two_documents((emil, lena) => {
    add_evidence(emil)
    _ = publish(lena, "CRS", ["1 Close the valve in 40 ms.", "2 Heat the probe."])
    renumbered = publish(lena, "CRS", ["7 Heat the probe.", "8 Close the valve in 40 ms."])
    nothing = `{"baseline":4,"reviews":[],"tests":[],"orphans":[]}`
    expect renumbered.json_at("to_repeat") == nothing
      and emil.get("/worklist?since=4").body == nothing
    expect emil.get("/worklist").int_at("reviews.size") == 2

    for lower in ["design/D1", "requirement/SW-1"] { _ = add_link(emil, "CRS-1", lower, 3) }
    _ = add_result(emil, "T1", "passed", 3)
    expect emil.get("/worklist").body == nothing
  })
}

test "a test that's repeated and fails leaves the worklist, and verifies nothing until it passes"
    with scenarios {
  first = "1.1 The valve shall close within 50 ms."
  with_revision(first, first.replace("50", "40"), (lead, id) => {
    _ = commit_import(lead, id)
    expect lead.get("/worklist").text_at("tests.0.name") == "T1"

    _ = add_result(lead, "T1", "failed", 2)
    expect lead.get("/worklist").json_at("tests") == "[]"
    expect standings(lead, "R-1") == ["T1 failed"] and not is_verified(lead, "R-1")

    _ = add_result(lead, "T1", "passed", 2)
    expect standings(lead, "R-1") == ["T1 sound"] and is_verified(lead, "R-1")
  })
}

test "of two requirements that are merged, one is tested again and the other's link is orphaned"
    with scenarios {
  first = "1.1 The FADEC shall close the fuel valve on overspeed.⏎1.2 The FADEC shall log a fault."
  second = "1.1 The FADEC shall close the fuel valve on overspeed and log a fault."
  with_revision(first, second, (lead, id) => {
    expect changes(lead, id) == ["content", "deleted"]
    done = commit_import(lead, id)
    expect tests_to_repeat(done) == ["T1"] and done.int_at("to_repeat.orphans.size") == 1
    expect done.text_at("to_repeat.orphans.0.requirement") == "R-2"
    expect done.text_at("to_repeat.orphans.0.name") == "T2"
  })
}
