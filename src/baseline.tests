import json
import tasks
import server/scenarios { TestClient }
import ./scenes {
  add_document, add_link, add_result, commit_import, hire, publish, send_document, standings,
  with_server, with_two_documents,
}

fn listed(client: TestClient) -> List<Text> {
  reply = client.get("/documents/CRS/requirements")
  List.filled_by(
    reply.int_at("requirements.size"),
    at => "{reply.text_at("requirements.{at}.number")} {reply.text_at("requirements.{at}.id")}",
  )
}

test "identifiers follow their requirements, and a deleted one is never used again" with scenarios {
  with_server(() => {
    lena = hire("lena", "lead")
    _ = add_document(lena, "CRS")
    _ = publish(lena, "CRS", ["1 Fuel", "1.1 Open the valve in 5 s.", "1.2 Heat the probe."])
    expect listed(lena) == ["1.1 CRS-1", "1.2 CRS-2"]

    _ = publish(lena, "CRS", ["4 Open the valve in 6 s."])
    expect listed(lena) == ["4 CRS-1"]

    _ = publish(lena, "CRS", ["1 Heat the probe.", "2 Open the valve in 6 s."])
    expect listed(lena) == ["1 CRS-3", "2 CRS-1"]
    expect lena.get("/requirements/CRS-1").int_at("requirement.changed_in") == 2
    expect lena.get("/requirements/CRS-2").json_at("requirement.is_deleted") == "true"
  })
}

test "a split retires its requirement, and its parts say where they came from" with scenarios {
  with_server(() => {
    lena = hire("lena", "lead")
    _ = add_document(lena, "CRS")
    _ = publish(lena, "CRS", ["1 It shall log a fault and light the lamp."])
    _ = publish(lena, "CRS", ["1 It shall log a fault.", "2 It shall light the lamp."])
    expect listed(lena) == ["1 CRS-2", "2 CRS-3"]
    expect lena.get("/requirements/CRS-1").json_at("requirement.split_into") == `["CRS-2","CRS-3"]`
    expect lena.get("/requirements/CRS-3").text_at("requirement.split_from") == "CRS-1"
  })
}

test "only a lead commits, once, and only the version that they saw" with scenarios {
  with_server(() => {
    (emil, lena) = (hire("emil", "engineer"), hire("lena", "lead"))
    _ = add_document(emil, "CRS")
    id = send_document(emil, "CRS", ["1 It shall run."]).text_at("id")
    expect commit_import(emil, id).status() == 403
    expect commit_import(lena, id, version: 2).text_at("error") == "wrong_version"
    expect listed(emil) == []

    expect commit_import(lena, id).status() == 200
    expect commit_import(lena, id).text_at("error") == "committed"
    expect lena.delete("/imports/{id}").text_at("error") == "committed"
  })
}

test "of two drafts that are committed at once, the second is outdated" with scenarios {
  with_server(() => {
    lena = hire("lena", "lead")
    _ = add_document(lena, "CRS")
    drafts = ["1 Run.", "2 Stop."].map(line => send_document(lena, "CRS", [line]).text_at("id"))
    replies = simulate(only: [], () => tasks.map_index(2, at => commit_import(lena, drafts[at])))
    expect replies.map(reply => reply.status()).sorted() == [200, 409]
    expect replies.any(reply => reply.contains("outdated")) and listed(lena).size == 1
  })
}

test "doubt spreads down through other documents, and not up or sideways" with scenarios {
  with_two_documents((emil, lena) => {
    _ = add_link(emil, "CRS-1", "requirement/SW-1", 2)
    _ = add_link(emil, "CRS-2", "requirement/SW-2", 2)
    _ = add_link(emil, "CRS-2", "design/D1", 2)
    _ = add_link(emil, "SW-1", "requirement/SW-2", 2)
    _ = add_link(emil, "SW-2", "test/T1", 2)
    _ = add_result(emil, "T1", "passed", 2)

    _ = publish(lena, "CRS", ["1 Never close the valve in 50 ms.", "2 Heat the probe."])
    expect standings(emil, "CRS-1") == ["SW-1 doubtful"]
    expect standings(emil, "SW-1") == ["SW-2 doubtful"]
    expect standings(emil, "SW-2") == ["T1 doubtful"]
    expect emil.get("/requirements/SW-2").text_at("beneath.0.cause.source") == "CRS-1"
    expect standings(emil, "CRS-2") == ["D1 sound", "SW-2 sound"]
  })
}

test "deleting a requirement casts doubt on what was beneath it" with scenarios {
  with_two_documents((emil, lena) => {
    _ = add_link(emil, "CRS-1", "requirement/SW-1", 2)
    _ = add_link(emil, "SW-1", "design/D1", 2)
    _ = publish(lena, "CRS", ["2 Heat the probe."])
    expect standings(emil, "CRS-1") == ["SW-1 orphaned"]
    expect standings(emil, "SW-1") == ["D1 doubtful"]
  })
}

test "each part of a split gets its links, in doubt, even if both ends are split" with scenarios {
  with_server(() => {
    lena = hire("lena", "lead")
    _ = add_document(lena, "CRS")
    _ = publish(lena, "CRS", ["1 Log faults and light lamps.", "2 Poll speed and drive valves."])
    _ = add_link(lena, "CRS-1", "requirement/CRS-2", 1)
    _ = add_link(lena, "CRS-2", "design/D1", 1)

    _ = publish(lena, "CRS", [
      "1 Log faults.", "2 Light lamps.", "3 Poll speed.", "4 Drive valves.",
    ])
    for id in ["CRS-1", "CRS-2"] { expect standings(lena, id) == [] }
    for id in ["CRS-3", "CRS-4"] {
      expect standings(lena, id) == ["CRS-5 doubtful", "CRS-6 doubtful"]
    }

    for id in ["CRS-5", "CRS-6"] { expect standings(lena, id) == ["D1 doubtful"] }
  })
}

// This runs many times, with a crash, a power loss, a full disk or a failed sync at each write.
test "whatever fails, a commit is whole or absent, and its retry gets the list" with scenarios {
  with_two_documents((emil, lena) => {
    _ = add_link(emil, "CRS-1", "design/D1", 2)
    id = send_document(emil, "CRS", ["1 Close the valve in 40 ms.", "2 Log it."]).text_at("id")
    retrying = lena.with_header("idempotency-key", "k")
    first = simulate(() => commit_import(retrying, id))

    is_committed = emil.get("/imports/{id}").text_at("status") == "committed"
    if first.end is :status(200) { expect is_committed }
    expect standings(emil, "CRS-1") == [if is_committed { "D1 doubtful" } else { "D1 sound" }]
    expect listed(emil) == ["1 CRS-1", if is_committed { "2 CRS-3" } else { "2 CRS-2" }]

    retry = commit_import(retrying, id)
    expect retry.int_at("baseline") == 3 and retry.text_at("to_repeat.reviews.0.name") == "D1"
  })
}

test "a review or a run that races a commit never clears its doubt" with scenarios {
  with_two_documents((emil, lena) => {
    _ = add_link(emil, "CRS-1", "design/D1", 2)
    _ = add_link(emil, "CRS-1", "test/T1", 2)
    id = send_document(emil, "CRS", ["1 Close the valve in 40 ms."]).text_at("id")
    _ = simulate(only: [], () => tasks.map_index(3, at => match at {
      0 => commit_import(lena, id)
      1 => add_link(emil, "CRS-1", "design/D1", 2)
      else => add_result(emil, "T1", "passed", 2)
    }))

    expect standings(emil, "CRS-1") == ["D1 doubtful", "T1 doubtful"]
  })
}

test "a split that would pass the quota of links is refused, and changes nothing" with scenarios {
  set_time_limit(120s)
  with_two_documents((emil, lena) => {
    for n in 0..101 { _ = add_link(emil, "CRS-1", "design/D{n}", 2) }
    numbers = List.filled_by(1_000, at => "{at + 1}")
    id = send_document(emil, "CRS", [numbers.map(it => "{it} Part.").join("\n")]).text_at("id")
    _ = lena.put(
      "/imports/{id}/matches/CRS-1",
      json.object().put("version", 1).put("paragraphs", numbers).finish(),
    )

    preview = emil.get("/imports/{id}")
    expect preview.status() == 200 and not preview.contains("to_repeat")
    expect commit_import(lena, id, version: 2).text_at("error") == "too_many_links"
    expect listed(emil) == ["1 CRS-1", "2 CRS-2"]
  })
}
