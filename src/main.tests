// Tests of the whole server, which find each route by themselves.
import server/access_test { Customer }
import server/request_search
import server/scenarios
import ./scenes { add_document, log_in, with_server }

// Sends a request that works to each route that the tests couldn't make one up for.
fn set_up_group(name: Str) -> Customer {
  admin = log_in("admin")
  _ = add_document(admin, name.upper_ascii())
  Customer { people: [admin] }
}

// Everyone in the group shares everything, so this is about roles and strangers.
test "each route refuses those who may not use it" with scenarios {
  set_time_limit(5m)
  access_test.run(with_server, set_up_group, [:shared("/*")])
}

test "no sequence of requests breaks a rule or gets a 500" (seed: request_search.Seed)
    with scenarios {
  request_search.run(with_server, seed, set_up_group)
}
