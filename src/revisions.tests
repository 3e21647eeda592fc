// Follows revisions from the uploaded text to the tests that have to be repeated.
import server/scenarios { Reply }
import ./scenes {
  add_document, add_link, add_result, commit_import, publish, send_document, signed_in, with_server,
}

// Commits `first`, gives each requirement a test that has passed, and commits `second`. Expects
// these changes, and that just those in content have a test to repeat and are no longer verified.
fn expect_changes(first: Str, second: Str, changes: [Str]) {
  with_server(() => { _ = revise(first, second, changes) })
}

// The same, in a scene. Returns the preview.
fn revise(first: Str, second: Str, changes: [Str]) -> Reply {
  lead = signed_in("admin")
  _ = add_document(lead, "R")
  _ = publish(lead, "R", [first])
  expect lead.get("/documents/R/requirements").int_at("requirements.size") == changes.size
  for n in 1..=changes.size {
    _ = add_link(lead, "R-{n}", "test/T{n}", 1)
    _ = add_result(lead, "T{n}", "passed", 1)
  }

  id = send_document(lead, "R", [second]).text_at("id")
  preview = lead.get("/imports/{id}")
  done = commit_import(lead, id)
  expect preview.int_at("added.size") == 0
  for at, change in changes {
    expect preview.text_at("matches.{at}.change") == change
    expect done.json_at("to_repeat.tests").contains("\"T{at + 1}\"") == (change == "content")
    expect lead.get("/requirements/R-{at + 1}").json_at("requirement.is_verified")
      == "{change != "content"}"
  }

  preview
}

test "a limit that begins a line belongs to its requirement" with scenarios {
  first = "4.1 EGT shall not exceed:\n950 °C at takeoff.\n4.2 The FADEC shall log each fault."
  with_server(() => {
    preview = revise(first, first.replace("950", "980"), ["content", "unchanged"])
    expect preview.json_at("matches.0.differences")
      == `[{"kind":"number","before":["950"],"after":["980"]}]`
  })
}

test "a limit on the document's last line isn't taken for a requirement" with scenarios {
  first = "4.1 It shall not exceed:\n250 {each("°C", "KCAS")} below the transition level."
  expect_changes(first, first.replace("250", "280"), ["content"])
}

test "a line break before a limit changes nothing" with scenarios {
  first = "4.1 The FADEC shall measure EGT to within 5 °C at takeoff.\n4.2 It shall log each fault."
  expect_changes(first, first.replace("within 5", "within\n5"), ["unchanged", "unchanged"])
}
