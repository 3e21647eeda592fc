// Tests of the whole server, which find each route by themselves.
import json
import server/access_test { Customer }
import server/request_search
import server/scenarios
import ./scenes {
  add_document, add_link, add_person, add_result, correct_match, hire, publish, send_document,
  set_marks, signed_in, with_server,
}

// Sends a request that works to each route that the tests couldn't make one up for.
fn set_up_group(name: Str) -> Customer {
  (lead, engineer) = (hire("{name}-lead", "lead"), hire(name, "engineer"))
  _ = add_person(signed_in("admin"), "{name}-admin", "admin")
  code = name.upper_ascii()
  _ = add_document(engineer, code)
  first = publish(lead, code, ["1 The {name} shall run.", "2 It shall stop and cool.", "3 Log it."])
  baseline = first.int_at("baseline")
  _ = add_link(engineer, "{code}-1", "requirement/{code}-2", baseline)
  _ = add_link(engineer, "{code}-2", "design/{name}", baseline)
  _ = add_link(engineer, "{code}-2", "test/{name}", baseline)
  _ = add_result(engineer, name, "passed", baseline)
  for lower in ["requirement/{code}-3", "design/spare", "test/spare"] {
    _ = add_link(engineer, "{code}-1", lower, baseline)
    _ = lead.delete("/requirements/{code}-1/links/{lower}")
  }

  draft = send_document(engineer, code, [
    "1 The {name} shall not run.",
    "2 It shall stop.",
    "3 It shall cool.",
  ])

  _ = correct_match(lead, draft.text_at("id"), "{code}-2", 1, ["2", "3"])
  _ = set_marks(lead, draft.text_at("id"), 2, ["{code}-3"])

  spare_id = add_person(lead, "{name}-spare", "engineer").text_at("id")
  passwords = json.object()
    .put("old_password", "{name}-spare password")
    .put("new_password", "{name}-spare password")
  _ = signed_in("{name}-spare").post("/password", passwords.finish())
  dismissed = signed_in("{name}-spare")
  _ = lead.delete("/people/{spare_id}")

  Customer {
    people: [lead, engineer],
    refused: [
      (engineer, "POST DELETE /people/*"),
      (engineer, "POST PUT /imports/*"),
      (engineer, "DELETE /requirements/*"),
      (dismissed, "/* except /login /healthz"),
    ],
  }
}

// Everyone in the group shares everything, so this is about roles and strangers.
test "each route refuses those who may not use it" with scenarios {
  set_time_limit(5m)
  access_test.run(with_server, set_up_group, [:shared("/*")])
}

test "no sequence of requests breaks a rule or gets a 500" (seed: request_search.Seed)
    with scenarios {
  set_time_limit(5m)
  request_search.run(with_server, seed, set_up_group)
}
