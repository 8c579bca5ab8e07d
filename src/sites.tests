// Making and listing sites.
import server/scenarios { anonymous, kill, start }
import ./steps { add_site, log_in, sign_up, with_server }

test "a site survives a crash, and is listed only for its crew" with scenarios {
  with_server(() => {
    (ann, bo) = (sign_up("ann"), sign_up("bo"))
    _ = add_site(ann)
    expect ann.post("/sites", `{"name":" "}`).status() == 400

    kill()
    start([])
    sites = log_in("ann").get("/sites")
    expect sites.int_at("items.size") == 1
    expect sites.text_at("items.0.name") == "Hilltop" and sites.text_at("items.0.role") == "manager"
    expect bo.get("/sites").int_at("items.size") == 0
    expect anonymous().get("/sites").status() == 401
  })
}
