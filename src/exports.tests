// Follows paged documents from the upload to the tests that have to be repeated.
import server/scenarios { kill, start }
import ./scenes { add_document, send_document, send_pages, signed_in, with_server }

test "just a paged import shows what's set aside, even if that's nothing" with scenarios {
  with_server(() => {
    lead = signed_in("admin")
    _ = add_document(lead, "R")
    covered = send_pages(lead, "R", "Issue  B␌1.1 It shall run.").text_at("id")
    bare = send_pages(lead, "R", "1.1 It shall run.").text_at("id")
    plain = send_document(lead, "R", ["Issue B", "1.1 It shall run."]).text_at("id")
    kill()
    start([])

    expect lead.get("/imports/{covered}").json_at("set_aside")
      == `[{"kind":"front","text":"Issue B","lines":[1]}]`
    expect lead.get("/imports/{bare}").json_at("set_aside") == "[]"
    expect not lead.get("/imports/{plain}").contains("set_aside")
    for id in [covered, plain] { expect lead.delete("/imports/{id}").status() == 204 }
  })
}

test "another form is refused, and leaves no draft" with scenarios {
  with_server(() => {
    lead = signed_in("admin")
    _ = add_document(lead, "R")
    for form in ["pdf", "", "Pages", "pages&form=pdf"] {
      expect lead.post("/documents/R/imports?form={form}", "1 Run.", :text).status() == 400
    }

    expect lead.get("/documents/R/imports").int_at("imports.size") == 0
  })
}
