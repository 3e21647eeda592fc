import tasks
import server/scenarios { TestClient }
import ./scenes { add_document, commit_import, hire, publish, send_document, with_server }

fn listed(client: TestClient) -> List<Text> {
  reply = client.get("/documents/CRS/requirements")
  List.filled_by(
    reply.int_at("requirements.size"),
    at => "{reply.text_at("requirements.{at}.number")} {reply.text_at("requirements.{at}.id")}",
  )
}

test "identifiers follow their requirements, and a deleted one is never used again" with scenarios {
  with_server(() => {
    lena = hire("lena", "lead")
    _ = add_document(lena, "CRS")
    _ = publish(lena, "CRS", ["1 Fuel", "1.1 Open the valve in 5 s.", "1.2 Heat the probe."])
    expect listed(lena) == ["1.1 CRS-1", "1.2 CRS-2"]

    _ = publish(lena, "CRS", ["4 Open the valve in 6 s."])
    expect listed(lena) == ["4 CRS-1"]

    _ = publish(lena, "CRS", ["1 Heat the probe.", "2 Open the valve in 6 s."])
    expect listed(lena) == ["1 CRS-3", "2 CRS-1"]
    expect lena.get("/requirements/CRS-1").int_at("requirement.changed_in") == 2
    expect lena.get("/requirements/CRS-2").json_at("requirement.is_deleted") == "true"
  })
}

test "a split retires its requirement, and its parts say where they came from" with scenarios {
  with_server(() => {
    lena = hire("lena", "lead")
    _ = add_document(lena, "CRS")
    _ = publish(lena, "CRS", ["1 It shall log a fault and light the lamp."])
    _ = publish(lena, "CRS", ["1 It shall log a fault.", "2 It shall light the lamp."])
    expect listed(lena) == ["1 CRS-2", "2 CRS-3"]
    expect lena.get("/requirements/CRS-1").json_at("requirement.split_into") == `["CRS-2","CRS-3"]`
    expect lena.get("/requirements/CRS-3").text_at("requirement.split_from") == "CRS-1"
  })
}

test "only a lead commits, once, and only the version that they saw" with scenarios {
  with_server(() => {
    (emil, lena) = (hire("emil", "engineer"), hire("lena", "lead"))
    _ = add_document(emil, "CRS")
    id = send_document(emil, "CRS", ["1 It shall run."]).text_at("id")
    expect commit_import(emil, id).status() == 403
    expect commit_import(lena, id, version: 2).text_at("error") == "wrong_version"
    expect listed(emil) == []

    expect commit_import(lena, id).status() == 200
    expect commit_import(lena, id).text_at("error") == "committed"
    expect lena.delete("/imports/{id}").text_at("error") == "committed"
  })
}

test "of two drafts that are committed at once, the second is outdated" with scenarios {
  with_server(() => {
    lena = hire("lena", "lead")
    _ = add_document(lena, "CRS")
    drafts = ["1 Run.", "2 Stop."].map(line => send_document(lena, "CRS", [line]).text_at("id"))
    replies = simulate(only: [], () => tasks.map_index(2, at => commit_import(lena, drafts[at])))
    expect replies.map(reply => reply.status()).sorted() == [200, 409]
    expect replies.any(reply => reply.contains("outdated")) and listed(lena).size == 1
  })
}
