import server/scenarios { anonymous, kill, start }
import ./scenes { add_document, signed_in, with_server }

test "a document's code is taken for good, even after a crash" with scenarios {
  with_server(() => {
    admin = signed_in("admin")
    expect add_document(admin, "CRS").status() == 201
    kill()
    start([])
    expect add_document(admin, "CRS").text_at("error") == "code_taken"
    expect admin.get("/documents").body
      == `{"baseline":0,"documents":[{"code":"CRS","title":"About CRS"}]}`
  })
}

test "a document needs a valid code and someone who is signed in" with scenarios {
  with_server(() => {
    expect add_document(anonymous(), "CRS").status() == 401
    admin = signed_in("admin")
    for code in ["", "crs", "CRS-1"] { expect add_document(admin, code).status() == 400 }
  })
}
