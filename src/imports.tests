import server/scenarios { kill, start }
import ./scenes { add_document, hire, send_document, with_server }

test "an upload is kept as a draft, which its author or a lead may discard" with scenarios {
  with_server(() => {
    (emil, erik, lena) = (hire("emil", "engineer"), hire("erik", "engineer"), hire("lena", "lead"))
    _ = add_document(emil, "CRS")
    first = send_document(emil, "CRS", ["1 It shall run."]).text_at("id")
    second = send_document(emil, "CRS", ["1 It shall stop."]).text_at("id")
    kill()
    start([])
    expect erik.get("/documents/CRS/imports").int_at("imports.size") == 2

    expect erik.delete("/imports/{first}").status() == 403
    expect emil.delete("/imports/{first}").status() == 204
    expect lena.delete("/imports/{second}").status() == 204
    expect erik.get("/documents/CRS/imports").int_at("imports.size") == 0
  })
}

test "a document that can't be read is refused, with the line" with scenarios {
  with_server(() => {
    emil = hire("emil", "engineer")
    expect send_document(emil, "CRS", ["1 It shall run."]).status() == 404
    _ = add_document(emil, "CRS")

    refused = send_document(emil, "CRS", ["2 It shall run.", "1 It shall stop."])
    expect refused.status() == 422 and refused.text_at("error") == "out_of_order"
    expect refused.contains("line 2")
    expect send_document(emil, "CRS", [""]).text_at("error") == "no_requirements"
    expect emil.call_with_bytes("POST", "/documents/CRS/imports", [0xff]).text_at("error")
      == "not_text"
  })
}
