import tasks
import server/scenarios { kill, start }
import ./scenes {
  add_document, commit_import, correct_match, hire, publish, send_document, with_server,
}

test "an upload is kept as a draft, which its author or a lead may discard" with scenarios {
  with_server(() => {
    (emil, erik, lena) = (hire("emil", "engineer"), hire("erik", "engineer"), hire("lena", "lead"))
    _ = add_document(emil, "CRS")
    first = send_document(emil, "CRS", ["1 It shall run."]).text_at("id")
    second = send_document(emil, "CRS", ["1 It shall stop."]).text_at("id")
    kill()
    start([])
    expect erik.get("/documents/CRS/imports").int_at("imports.size") == 2

    expect erik.delete("/imports/{first}").status() == 403
    expect emil.delete("/imports/{first}").status() == 204
    expect lena.delete("/imports/{second}").status() == 204
    expect erik.get("/documents/CRS/imports").int_at("imports.size") == 0
  })
}

test "a document that can't be read is refused, with the line" with scenarios {
  with_server(() => {
    emil = hire("emil", "engineer")
    expect send_document(emil, "CRS", ["1 It shall run."]).status() == 404
    _ = add_document(emil, "CRS")

    refused = send_document(emil, "CRS", ["2 It shall run.", "1 It shall stop."])
    expect refused.status() == 422 and refused.text_at("error") == "out_of_order"
    expect refused.contains("line 2")

    unsure = send_document(emil, "CRS", ["4.1 It shall not exceed:", "900 Rankine.", "4.2 Stop."])
    expect unsure.status() == 422 and unsure.text_at("error") == "mid_sentence"
    expect unsure.contains("Line 2")

    expect send_document(emil, "CRS", [""]).text_at("error") == "no_requirements"
    expect emil.call_with_bytes("POST", "/documents/CRS/imports", [0xff]).text_at("error")
      == "not_text"
  })
}

test "an import shows its matches, before and after it's committed" with scenarios {
  with_server(() => {
    lena = hire("lena", "lead")
    _ = add_document(lena, "CRS")
    _ = publish(lena, "CRS", ["1 It shall trip in 50 ms."])
    id = send_document(lena, "CRS", ["1 Log faults.", "2 It shall trip in 50 s."]).text_at("id")

    draft = lena.get("/imports/{id}")
    expect draft.text_at("status") == "draft" and draft.text_at("added.0.text") == "Log faults."
    expect draft.text_at("matches.0.requirement") == "CRS-1"
    expect draft.json_at("matches.0.differences")
      == `[{"kind":"unit","before":["ms"],"after":["s"]}]`

    _ = commit_import(lena, id)
    committed = lena.get("/imports/{id}")
    expect committed.text_at("status") == "committed"
    expect committed.json_at("matches") == draft.json_at("matches")
  })
}

test "a lead corrects matches, and the wording still decides what has changed" with scenarios {
  with_server(() => {
    (emil, lena) = (hire("emil", "engineer"), hire("lena", "lead"))
    _ = add_document(lena, "CRS")
    _ = publish(lena, "CRS", ["1 Run the pump.", "2 Heat the probe."])
    lines = ["1 All", "1.1 Deliver oil.", "1.2 Heat the probe."]
    id = send_document(emil, "CRS", lines).text_at("id")
    expect lena.get("/imports/{id}").text_at("matches.0.change") == "deleted"

    expect correct_match(emil, id, "CRS-1", 1, ["1.1"]).status() == 403
    expect correct_match(lena, id, "CRS-9", 1, ["1.1"]).status() == 404
    for number in ["1", "9"] {
      expect correct_match(lena, id, "CRS-1", 1, [number]).status() == 422
    }

    expect correct_match(lena, id, "CRS-1", 1, ["1.1", "1.2"]).int_at("version") == 2
    split = lena.get("/imports/{id}")
    expect split.text_at("matches.0.change") == "split"
    expect split.text_at("matches.1.change") == "deleted"

    _ = correct_match(lena, id, "CRS-1", 2, ["1.1"])
    matched = lena.get("/imports/{id}")
    expect matched.text_at("matches.0.change") == "content"
    expect matched.text_at("added.0.number") == "1.2"

    expect commit_import(lena, id, version: 3).status() == 200
    expect lena.get("/requirements/CRS-1").text_at("requirement.text") == "Deliver oil."
    expect correct_match(lena, id, "CRS-1", 3, []).text_at("error") == "committed"
  })
}

test "a correction that races a commit never slips into it unseen" with scenarios {
  with_server(() => {
    (lena, lars) = (hire("lena", "lead"), hire("lars", "lead"))
    _ = add_document(lena, "CRS")
    _ = publish(lena, "CRS", ["1 Run the pump."])
    id = send_document(lena, "CRS", ["2 Run the pump."]).text_at("id")
    statuses = simulate(only: [], () => tasks.map_index(2, at => {
      reply = if at == 0 {
        commit_import(lena, id)
      } else {
        correct_match(lars, id, "CRS-1", 1, [])
      }

      reply.status()
    }))

    expect statuses.sorted() == [200, 409]
    expect lena.get("/requirements/CRS-1").json_at("requirement.is_deleted") == "false"
  })
}

test "a lead can match a requirement to a heading, if that alone has its words" with scenarios {
  with_server(() => {
    lena = hire("lena", "lead")
    _ = add_document(lena, "CRS")
    _ = publish(lena, "CRS", ["1 Log faults"])
    lines = [
      "1 Log faults", "1.1 Run.", "2 Log faults", "2.1 Stop.", "3 Log all faults", "3.1 Idle.",
    ]
    id = send_document(lena, "CRS", lines).text_at("id")
    expect correct_match(lena, id, "CRS-1", 1, ["3"]).status() == 422
    expect correct_match(lena, id, "CRS-1", 1, ["2", "2.1"]).status() == 422
    expect correct_match(lena, id, "CRS-1", 1, ["2"]).status() == 200

    _ = commit_import(lena, id, version: 2)
    expect lena.get("/requirements/CRS-1").text_at("requirement.number") == "2"
    expect lena.get("/documents/CRS/requirements").int_at("requirements.size") == 4
  })
}
