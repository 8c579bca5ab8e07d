// These tests run the real server on a simulated network, disk and clock.
import json
import server/access_test { Customer }
import server/request_search
import server/scenarios { TestClient, anonymous, as_user, kill, start }

fn with_server(scenario: fn()) { scenarios.run(main, scenario) }

fn sign_up(name: Str) -> TestClient {
  as_user(name).with_login(anonymous().post("/join", "name={name}&password={name}+password", :form))
}

fn log_in(name: Str) -> TestClient {
  as_user(name)
    .with_login(anonymous().post("/login", "name={name}&password={name}+password", :form))
}

// Returns the new site's path.
fn add_site(manager: TestClient, name: Str = "Hilltop") -> Text {
  id = manager.post("/sites", json.object().put("name", name).finish()).text_at("id")
  "/sites/{id}"
}

// ## Sites

test "a site survives a crash, and is listed only for its crew" with scenarios {
  with_server(() => {
    (ann, bo) = (sign_up("ann"), sign_up("bo"))
    _ = add_site(ann)
    expect ann.post("/sites", `{"name":" "}`).status() == 400

    kill()
    start([])
    sites = ann.get("/sites")
    expect sites.int_at("items.size") == 1
    expect sites.text_at("items.0.name") == "Hilltop" and sites.text_at("items.0.role") == "manager"
    expect bo.get("/sites").int_at("items.size") == 0
    expect anonymous().get("/sites").status() == 401
  })
}

// ## Every route

fn set_up_customer(name: Str) -> Customer {
  (manager, spare) = (sign_up(name), log_in(name))
  _ = add_site(manager, name)
  Customer { people: [manager], leavers: [(spare, spare.new_request("POST", "/logout", ""))] }
}

test "each route keeps sites apart" with scenarios {
  set_time_limit(5m)
  access_test.run(with_server, set_up_customer)
}

// This fails if a generated request breaks a rule in state.stet, causes a panic or gets a 500.
test "no sequence of requests breaks a rule" (seed: request_search.Seed) with scenarios {
  request_search.run(with_server, seed, set_up_customer)
}
