import server/scenarios { anonymous }
import ./scenes { add_person, hire, signed_in, with_server }

test "only a lead adds people, and to no higher role than their own" with scenarios {
  with_server(() => {
    expect add_person(signed_in("admin"), "lena", "lead").status() == 201
    lena = signed_in("lena")
    expect add_person(lena, "emil", "engineer").text_at("role") == "engineer"
    expect add_person(lena, "adam", "admin").status() == 403
    expect add_person(signed_in("emil"), "erik", "engineer").status() == 403
    expect lena.get("/people").int_at("people.size") == 3
  })
}

test "someone who is dismissed is signed out, and stays on the list" with scenarios {
  with_server(() => {
    admin = signed_in("admin")
    id = add_person(admin, "lena", "lead").text_at("id")
    lena = signed_in("lena")
    expect admin.delete("/people/{id}").status() == 204
    expect lena.get("/people").status() == 401
    expect admin.get("/people").json_at("people.1.is_dismissed") == "true"
  })
}

test "a lead dismisses an engineer, and only an admin dismisses a lead" with scenarios {
  with_server(() => {
    (admin, lena) = (signed_in("admin"), hire("lena", "lead"))
    engineer_id = add_person(admin, "emil", "engineer").text_at("id")
    lead_id = add_person(admin, "lars", "lead").text_at("id")
    expect lena.delete("/people/{engineer_id}").status() == 204
    expect lena.delete("/people/{lead_id}").status() == 403
    expect admin.delete("/people/{lead_id}").status() == 204
  })
}

test "a token is refused once its owner has logged out" with scenarios {
  with_server(() => {
    lena = hire("lena", "lead")
    expect lena.get("/documents").status() == 200
    expect lena.post("/logout", "").status() == 204
    expect lena.get("/documents").status() == 401
  })
}

test "people change their own passwords" with scenarios {
  with_server(() => {
    change = `{"old_password":"admin password","new_password":"a better password"}`
    expect signed_in("admin").post("/password", change).status() == 200
    expect anonymous().post("/login", "name=admin&password=admin+password", :form).status() == 401
    expect anonymous().post("/login", "name=admin&password=a+better+password", :form).status()
      == 200
  })
}
