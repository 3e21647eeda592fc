// Helpers for the tests that run the real server on a simulated network, disk and clock.
import json
import server/scenarios { Reply, TestClient, anonymous, as_user }
import ./main
import ./samples { exported }

pub const admin_settings: [Str] = ["ADMIN_NAME=admin", "ADMIN_PASSWORD=admin password"]

pub fn with_server(scene: fn()) { scenarios.run(main.main, settings: admin_settings, scene) }

pub fn signed_in(name: Str) -> TestClient {
  as_user(name)
    .with_login(anonymous().post("/login", "name={name}&password={name}+password", :form))
}

pub fn add_person(lead: TestClient, name: Str, role: Str) -> Reply {
  person = json.object().put("name", name).put("password", "{name} password").put("role", role)
  lead.post("/people", person.finish())
}

// Adds someone in this role, and signs them in.
pub fn hire(name: Str, role: Str) -> TestClient {
  expect add_person(signed_in("admin"), name, role).status() == 201
  signed_in(name)
}

pub fn add_document(client: TestClient, code: Str) -> Reply {
  client.post("/documents", json.object().put("code", code).put("title", "About {code}").finish())
}

pub fn send_document(client: TestClient, code: Str, lines: [Str]) -> Reply {
  client.post("/documents/{code}/imports", lines.join("\n"), :text)
}

// The text is written with ⏎ and ␌.
pub fn send_pages(client: TestClient, code: Str, text: Str) -> Reply {
  client.post("/documents/{code}/imports?form=pages", exported(text), :text)
}

pub fn commit_import(lead: TestClient, id: Str, version: Int = 1) -> Reply {
  lead.post("/imports/{id}/commit", json.object().put("version", version).finish())
}

// Uploads a document, and commits it as it was matched.
pub fn publish(lead: TestClient, code: Str, lines: [Str]) -> Reply {
  reply = commit_import(lead, send_document(lead, code, lines).text_at("id"))
  expect reply.status() == 200
  reply
}

pub fn correct_match(
  lead: TestClient,
  id: Str,
  requirement: Str,
  version: Int,
  numbers: [Str],
) -> Reply {
  correction = json.object().put("version", version).put("paragraphs", numbers.map(it => copy it))
  lead.put("/imports/{id}/matches/{requirement}", correction.finish())
}

pub fn set_marks(lead: TestClient, id: Str, version: Int, requirements: [Str]) -> Reply {
  marks = json.object().put("version", version).put("requirements", requirements.map(it => copy it))
  lead.put("/imports/{id}/marks", marks.finish())
}

// Runs a scene with an engineer and a lead, at baseline 2.
pub fn with_two_documents(scene: fn(TestClient, TestClient)) {
  with_server(() => {
    (engineer, lead) = (hire("emil", "engineer"), hire("lena", "lead"))
    for code in ["CRS", "SW"] { _ = add_document(engineer, code) }
    _ = publish(lead, "CRS", ["1 Close the valve in 50 ms.", "2 Heat the probe."])
    _ = publish(lead, "SW", ["1 Poll the speed every 5 ms.", "2 Drive the solenoid."])
    scene(engineer, lead)
  })
}

// `lower` is a kind and a name, such as "design/D1".
pub fn add_link(client: TestClient, upper: Str, lower: Str, baseline: Int) -> Reply {
  client.put(
    "/requirements/{upper}/links/{lower}",
    json.object().put("baseline", baseline).finish(),
  )
}

pub fn add_result(client: TestClient, name: Str, outcome: Str, baseline: Int) -> Reply {
  run = json.object().put("outcome", outcome).put("baseline", baseline)
  client.post("/tests/{name}/results", run.finish())
}

// Uploads an edition of the document R, and returns the import's id. The text may be written with ⏎
// and ␌, and is sent as pages just if it has a ␌.
pub fn draft_of(client: TestClient, text: Str) -> Text {
  if text.contains("␌") { return send_pages(client, "R", text).text_at("id") }
  send_document(client, "R", [exported(text)]).text_at("id")
}

// Commits the first edition of R, verifies its requirements, and returns how many there are.
pub fn verified_edition(lead: TestClient, text: Str) -> Int {
  _ = add_document(lead, "R")
  expect commit_import(lead, draft_of(lead, text)).status() == 200
  verify_each(lead)
}

// Runs a scene with a lead, and the id of a draft of `second` that follows a verified `first`.
pub fn with_revision(first: Str, second: Str, scene: fn(TestClient, Str)) {
  with_server(() => {
    lead = hire("lena", "lead")
    _ = verified_edition(lead, first)
    scene(lead, draft_of(lead, second))
  })
}

// Commits `second` after a verified `first`. Expects these changes, and that just those in content
// have a test to repeat and are no longer verified. The three counts are of the preview's lists,
// and `inspect` gets the preview.
pub fn expect_changes(
  first: Str,
  second: Str,
  expected: [Str],
  added: Int = 0,
  to_judge: Int = 0,
  stale: Int = 0,
  inspect: fn(Reply) = expect_nothing_more,
) {
  with_revision(first, second, (lead, id) => {
    expect verified_in(lead).size == expected.size
    expect changes(lead, id).join(" ") == expected.join(" ")
    preview = lead.get("/imports/{id}")
    expect preview.int_at("added.size") == added
    expect preview.int_at("to_judge.size") == to_judge
    stale_counts =
      List.filled_by(expected.size, at => preview.int_at("matches.{at}.stale_references.size"))
    expect stale_counts.sum() == stale
    inspect(preview)

    repeated = tests_to_repeat(commit_import(lead, id))
    for at, change in expected {
      expect repeated.has("T{at + 1}") == (change == "content")
      expect is_verified(lead, "R-{at + 1}") == (change != "content")
    }
  })
}

pub fn expect_nothing_more(_preview: Reply) {}

pub fn is_verified(client: TestClient, id: Str) -> Bool {
  client.get("/requirements/{id}").json_at("requirement.is_verified") == "true"
}

// Gives each requirement R-n a test Tn that has passed, and returns how many there are.
pub fn verify_each(lead: TestClient) -> Int {
  count = lead.get("/documents/R/requirements").int_at("requirements.size")
  for n in 1..=count {
    _ = add_link(lead, "R-{n}", "test/T{n}", 1)
    _ = add_result(lead, "T{n}", "passed", 1)
  }

  count
}

// The identifier and the number of each of R's requirements that's verified.
pub fn verified_in(client: TestClient) -> List<Text> {
  reply = client.get("/documents/R/requirements")
  var found = List<Text>()
  for at in 0..reply.int_at("requirements.size") {
    if reply.json_at("requirements.{at}.is_verified") == "true" {
      found.push(
        "{reply.text_at("requirements.{at}.id")} {reply.text_at("requirements.{at}.number")}"
      )
    }
  }

  found
}

// The name and the standing of each link beneath a requirement.
pub fn standings(client: TestClient, id: Str) -> List<Text> {
  reply = client.get("/requirements/{id}")
  List.filled_by(
    reply.int_at("beneath.size"),
    at => "{reply.text_at("beneath.{at}.name")} {reply.text_at("beneath.{at}.standing")}",
  )
}

// Each match's change, with a * if it's marked.
pub fn changes(lead: TestClient, id: Str) -> List<Text> {
  preview = lead.get("/imports/{id}")
  List.filled_by(preview.int_at("matches.size"), at => {
    is_marked = preview.json_at("matches.{at}.is_marked") == "true"
    "{preview.text_at("matches.{at}.change")}{if is_marked { "*" } else { "" }}"
  })
}

pub fn tests_to_repeat(reply: Reply) -> List<Text> {
  List.filled_by(
    reply.int_at("to_repeat.tests.size"),
    at => reply.text_at("to_repeat.tests.{at}.name"),
  )
}
