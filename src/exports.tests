// Follows paged documents from the upload to the tests that have to be repeated.
import server/scenarios { kill, start }
import ./samples { issue_c, limits, with_appendix, with_contents }
import ./scenes {
  add_document, correct_match, set_marks, changes, commit_import, send_document, send_pages,
  signed_in, tests_to_repeat, verified_edition, verified_in, with_revision, with_server,
}

test "just a paged import shows what's set aside, even if that's nothing" with scenarios {
  with_server(() => {
    lead = signed_in("admin")
    _ = add_document(lead, "R")
    covered = send_pages(lead, "R", "Issue  B␌1.1 It shall run.").text_at("id")
    bare = send_pages(lead, "R", "1.1 It shall run.").text_at("id")
    plain = send_document(lead, "R", ["Issue B", "1.1 It shall run."]).text_at("id")
    kill()
    start([])

    expect lead.get("/imports/{covered}").json_at("set_aside")
      == `[{"kind":"front","text":"Issue B","lines":[1]}]`
    expect lead.get("/imports/{bare}").json_at("set_aside") == "[]"
    expect not lead.get("/imports/{plain}").contains("set_aside")
    for id in [covered, plain] { expect lead.delete("/imports/{id}").status() == 204 }
  })
}

test "a refused upload leaves no draft" with scenarios {
  with_server(() => {
    lead = signed_in("admin")
    _ = add_document(lead, "R")
    for form in ["pdf", "", "Pages", "pages&form=pdf"] {
      expect lead.post("/documents/R/imports?form={form}", "1 Run.", :text).status() == 400
    }

    endless = send_pages(lead, "R", "Contents⏎1 Fuel ..... 2␌2.1 It shall close.")
    expect endless.status() == 422 and endless.text_at("error") == "bad_contents"
    repeated = send_pages(lead, "R", issue_c.replace("1.3", "1.1"))
    expect repeated.text_at("error") == "out_of_order" and repeated.contains("line 10")
    expect lead.get("/documents/R/imports").int_at("imports.size") == 0
  })
}

const issue_d = [
  "ECS Issue D⏎1 Fuel⏎1.1 The valve shall⏎Page 1 of 4",
  "ECS Issue D⏎close within 50 ms.⏎Page 2 of 4",
  "ECS Issue D⏎1.2 The pump shall prime.⏎Page 3 of 4",
  "ECS Issue D⏎1.3 The lamp shall light.⏎Page 4 of 4",
].join("␌")

test "new running lines are shown and cause no doubt, before and after a restart and the commit"
    with scenarios {
  with_revision(issue_c, issue_d, (lead, id) => {
    for step in 0..3 {
      if step == 2 { expect tests_to_repeat(commit_import(lead, id)) == [] }
      if step > 0 {
        kill()
        start([])
      }

      preview = lead.get("/imports/{id}")
      expect changes(lead, id) == ["unchanged", "unchanged", "unchanged"]
      expect preview.json_at("running_text")
        == `{"before":["ECS Issue C","Page # of 3"],"after":["ECS Issue D","Page # of 4"]}`
      expect preview.int_at("set_aside.size") == 2
      expect preview.json_at("set_aside.0")
        == `{"kind":"running","text":"ECS Issue D","lines":[1,5,8,11]}`
      expect preview.json_at("set_aside.1")
        == `{"kind":"running","text":"Page # of 4","lines":[4,7,10,13]}`
    }

    expect verified_in(lead) == ["R-1 1.1", "R-2 1.2", "R-3 1.3"]
  })
}

test "a limit that changes along with the running lines is content" with scenarios {
  with_revision(issue_c, issue_d.replace("50 ms", "40 ms"), (lead, id) => {
    expect changes(lead, id) == ["content", "unchanged", "unchanged"]
    expect tests_to_repeat(commit_import(lead, id)) == ["T1"]
  })
}

test "a limit that changes just above a page number is content" with scenarios {
  with_revision(limits, limits.replace("40", "45"), (lead, id) => {
    expect changes(lead, id) == ["unchanged", "content", "unchanged"]
    expect not lead.get("/imports/{id}").contains("running_text")
  })
}

// Three pages, each with a requirement between these lines.
fn framed(above: Str, below: Str) -> Text {
  ["1.1 Run.", "1.2 Stop.", "1.3 Idle."].map(it => "{above}⏎{it}⏎{below}").join("␌")
}

test "the layout of running lines isn't shown" with scenarios {
  (above, below) =
    each(("ECS  –  Issue C", "Private"), ("Private", "ECS - Issue C"), ("ECS -⏎Issue C", "Private"))
  with_revision(framed("ECS - Issue C", "Private"), framed(above, below), (lead, id) => {
    expect not lead.get("/imports/{id}").contains("running_text")
  })
}

test "either form may revise the other, and only one has running lines" with scenarios {
  with_server(() => {
    (lead, plain) = (signed_in("admin"), "1.1 Run.\n1.2 Stop.\n1.3 Idle.")
    _ = verified_edition(lead, plain)
    paged = send_pages(lead, "R", framed("ECS", "")).text_at("id")
    expect lead.get("/imports/{paged}").json_at("running_text") == `{"before":[],"after":["ECS"]}`
    _ = commit_import(lead, paged)

    again = send_document(lead, "R", [plain]).text_at("id")
    expect lead.get("/imports/{again}").json_at("running_text") == `{"before":["ECS"],"after":[]}`
    _ = commit_import(lead, again)
    expect verified_in(lead).size == 3

    _ = add_document(lead, "S")
    first = send_pages(lead, "S", issue_c).text_at("id")
    expect not lead.get("/imports/{first}").contains("running_text")
  })
}

test "new contents change nothing, a new cover is shown, and a table's value is content"
    with scenarios {
  (was, now, change, is_shown) = each(
    (". 3⏎2 Starting in⏎flight ..... 3", ". 4⏎2 Starting in⏎flight ..... 5", "unchanged", false),
    ("15 January", "16 March", "unchanged", true),
    ("300", "320", "content", false),
  )

  expect with_contents.contains(was)
  with_revision(with_contents, with_contents.replace(was, now), (lead, id) => {
    expect changes(lead, id) == [change, "unchanged"]
    expect lead.get("/imports/{id}").contains("front_text") == is_shown
  })
}

const limits_page = "1.1 It shall run.␌Annex A - Limits (psi)⏎A.1 The low limit shall be 25."

test "an appendix's title is judged as a chapter's is" with scenarios {
  (title, change, to_judge) = each(
    ("Appendix C: Limits (psi)", "layout", "[]"),
    ("Appendix C: Limits (kPa)", "content", "[]"),
    (
      "Annex C Oil (psi)",
      "layout",
      `[{"lost":["Limits (psi)"],"gained":["Oil (psi)"],"requirements":["R-2"]}]`,
    ),
  )

  second = limits_page.replace("Annex A - Limits (psi)", title).replace("A.1", "C.1")
  with_revision(limits_page, second, (lead, id) => {
    expect changes(lead, id) == ["unchanged", change]
    expect lead.get("/imports/{id}").json_at("to_judge") == to_judge
  })
}

test "an appendix without a title leaves nothing to judge" with scenarios {
  with_revision("1.1 Run.⏎1.2 Stop.␌", "1.1 Run.␌Annex A⏎A.1 Stop.", (lead, id) => {
    expect changes(lead, id) == ["unchanged", "layout"]
    expect lead.get("/imports/{id}").json_at("to_judge") == "[]"
  })
}

test "a requirement in an appendix can be split" with scenarios {
  first = "Annex A Faults⏎A.1 The unit shall log a fault and light the lamp.␌"
  with_revision(first, first.replace(" and", ".⏎A.2 The unit shall"), (lead, id) => {
    expect changes(lead, id) == ["split"]
    expect tests_to_repeat(commit_import(lead, id)) == ["T1"]
  })
}

const relettered = with_appendix
  .replace("Appendix A", "Appendix B")
  .replace("A.", "B.")
  .replace("␌", "␌Appendix A - Signals⏎A.1 Each signal shall be filtered.␌")

test "references follow an appendix to its new letter, even if it's renamed" with scenarios {
  with_revision(
    with_appendix,
    relettered.replace("Limits", each("Limits", "Bounds")),
    (lead, id) => {
      expect changes(lead, id) == ["layout", "layout", "layout", "layout"]
      expect lead.get("/imports/{id}").int_at("added.size") == 1
      expect tests_to_repeat(commit_import(lead, id)) == []
    },
  )
}

test "a reference that doesn't follow its appendix is listed as stale" with scenarios {
  with_revision(
    with_appendix,
    relettered.replace("meet Appendix B", "meet Appendix A"),
    (lead, id) => {
      expect lead.get("/imports/{id}").json_at("matches.0.stale_references") == `["A"]`
    },
  )
}

test "a unit in an appendix's title reaches what's in it, and not what cites it" with scenarios {
  with_revision(with_appendix, with_appendix.replace("psi", "kPa"), (lead, id) => {
    expect changes(lead, id) == ["unchanged", "unchanged", "content", "content"]
    for at in [2, 3] {
      expect lead.get("/imports/{id}").json_at("matches.{at}.is_fact_changed_above") == "true"
    }
  })
}

test "a reference that's turned to another paragraph of an appendix is content" with scenarios {
  with_revision(with_appendix, with_appendix.replace("section A.1", "section A.2"), (lead, id) => {
    expect changes(lead, id) == ["unchanged", "content", "unchanged", "unchanged"]
  })
}

test "a reworded title's reference may follow an appendix" with scenarios {
  first = "1 Backup for Appendix A⏎1.1 It shall run.␌Annex A Limits⏎A.1 It shall stop."
  second = "1 Spare for Appendix B⏎1.1 It shall run.␌Annex B Limits⏎B.1 It shall stop."
  with_revision(first, second, (lead, id) => {
    expect changes(lead, id) == ["unchanged", "layout"]
  })
}

test "a chapter may become an appendix, and references follow it as they would a chapter"
    with scenarios {
  (was, now, change) = each(
    ("section 2.1", "section A.1", "layout"),
    ("section 2.1 of the ICD", "section A.1 of the ICD", "content"),
  )

  with_server(() => {
    lead = signed_in("admin")
    first = "1.1 The backup shall meet {was}.\n2 Limits\n2.1 The low limit shall be 25."
    _ = verified_edition(lead, first)
    second = "1.1 The backup shall meet {now}.␌ANNEX A⏎Limits⏎A.1 The low limit shall be 25."
    id = send_pages(lead, "R", second).text_at("id")
    expect changes(lead, id) == [change, "layout"]
    expect lead.get("/imports/{id}").json_at("to_judge") == "[]"

    _ = commit_import(lead, id)
    expect changes(lead, send_document(lead, "R", [first]).text_at("id")) == [change, "layout"]
  })
}

test "without an appendix in either edition, a letter still tells paragraphs apart" with scenarios {
  first = "1 It shall meet Annex A.⏎2 It shall meet Annex B.␌"
  with_revision(first, "1 It shall meet Annex B.⏎2 It shall meet Annex A.␌", (lead, id) => {
    expect changes(lead, id) == ["layout", "layout"]
  })
}

test "a lead corrects and marks an appendix's requirements" with scenarios {
  with_revision(with_appendix, relettered, (lead, id) => {
    _ = correct_match(lead, id, "R-3", 1, ["A.1"])
    expect changes(lead, id)[2] == "content"
    _ = correct_match(lead, id, "R-3", 2, ["B.1"])
    _ = set_marks(lead, id, 3, ["R-4"])
    preview = lead.get("/imports/{id}").body
    kill()
    start([])

    expect lead.get("/imports/{id}").body == preview
    expect tests_to_repeat(commit_import(lead, id, version: 4)) == ["T4"]
  })
}
