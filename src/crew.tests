// Joining and leaving a crew, and what each role may do.
import tasks
import server/scenarios { anonymous, as_user }
import ./steps {
  Credentials, Farm, add_site, area, hire, jpeg, row_body, set_role, sign_up, upload, with_server,
}

test "the crew can see the site until they're dismissed, and only managers change it"
    with scenarios {
  with_server(() => {
    Farm { ann, site, .. } = Farm()
    role = each("pilot", "technician")
    bo = hire(ann, site, "bo", role)
    expect bo.get("/sites").text_at("items.0.role") == role
    crew = bo.get("{site}/crew")
    expect crew.text_at("items.0.name") == "ann" and crew.text_at("items.1.role") == role
    expect set_role(bo, site, "bo", "manager").status() == 403
    expect bo.put("{site}/rows/A", row_body(1)).status() == 403
    expect set_role(ann, site, "nobody", role).status() == 404

    expect ann.delete("{site}/crew/bo").status() == 204
    expect bo.get("{site}/rows").status() == 404 and bo.get("/sites").int_at("items.size") == 0
  })
}

test "anyone in the crew can leave it, but for the last manager" with scenarios {
  with_server(() => {
    Farm { ann, site, survey } = Farm()
    (pat, tess) = (hire(ann, site, "pat", "pilot"), hire(ann, site, "tess", "technician"))
    image = upload(pat, survey, area(0, 0, 9, 9), 80).text_at("image")
    for name in ["tess", "ann", "nobody"] {
      expect pat.delete("{site}/crew/{name}").status() == 403
    }

    for role in ["manager", "pilot", "technician"] {
      expect set_role(pat, site, "pat", role).status() == 403
    }

    expect pat.delete("{site}/crew/pat").status() == 204
    expect pat.get("/sites").int_at("items.size") == 0
    expect pat.get("{site}/crew").status() == 404 and pat.get(image).status() == 404
    expect upload(pat, survey, area(0, 0, 9, 9), 80).status() == 404
    expect pat.delete("{site}/crew/pat").status() == 404
    expect ann.get(image).bytes() == jpeg("a")

    expect tess.delete("{site}/crew/tess").status() == 204
    expect ann.delete("{site}/crew/ann").status() == 409
    expect ann.get("{site}/crew").json_at("items") == `[{"name":"ann","role":"manager"}]`
    expect set_role(ann, site, "pat", "pilot").status() == 204
    expect upload(pat, survey, area(0, 0, 9, 9), 80).status() == 201
  })
}

test "a pilot who has left can't get an old reply by repeating its key" with scenarios {
  with_server(() => {
    Farm { ann, site, survey } = Farm()
    pat = hire(ann, site, "pat", "pilot")
    repeater = pat.with_header("idempotency-key", "first")
    expect upload(repeater, survey, area(0, 0, 9, 9), 80).status() == 201
    expect pat.delete("{site}/crew/Pat").status() == 204
    expect upload(repeater, survey, area(0, 0, 9, 9), 80).text_at("error") == "already_done"
  })
}

test "when a pilot leaves just as he's handed the site, it keeps a manager" with scenarios {
  with_server(() => {
    Farm { ann, site, .. } = Farm()
    pat = hire(ann, site, "pat", "pilot")
    statuses = simulate(
      only: [],
      () => tasks.all(
        () => pat.delete("{site}/crew/pat").status(),
        () => {
          expect set_role(ann, site, "pat", "manager").status() == 204
          ann.delete("{site}/crew/ann").status()
        },
      ),
    )

    // If he went first, she has added him again.
    expect statuses is (204, 204) | (204, 409) | (409, 204)
    (stayer, name) = if statuses.1 == 409 { (ann, "ann") } else { (pat, "pat") }
    expect stayer.get("{site}/crew").json_at("items")
      == "[\{\"name\":\"{name}\",\"role\":\"manager\"}]"
  })
}

test "a founder whose name is an email address can be dismissed" with scenarios {
  with_server(() => {
    eve = sign_up("eve@example.com")
    site = add_site(eve)
    ann = hire(eve, site, "ann", "manager")
    expect ann.delete("{site}/crew/eve@example.com").status() == 204
    expect eve.get("{site}/rows").status() == 404

    // Nothing confirms that the address is hers, so nobody can add her by it.
    expect set_role(ann, site, "eve@example.com", "pilot").status() == 404
    expect eve.get("{site}/rows").status() == 404
  })
}

// What a lookup or a path might treat specially.
const name_parts: [Str] = ["eve", "@", "Example.com", "É", " ", ".", "/", "%2F", "?", "#", "+"]
type NamePart = Int where 0 <= it < name_parts.size
type NameParts = List<NamePart> where 1 <= it.size <= 4

test "whatever a person is called, their listed name serves to demote them, dismiss them or leave" (
  parts: NameParts,
  leaves: Bool,
) with scenarios {
  with_server(() => {
    name = parts.map(part => name_parts[part]).join("")
    joined = anonymous().post("/join", Credentials(name, "a long password").to_json())
    if joined.status() == 400 and joined.text_at("error") == "bad_name" { return }

    founder = as_user("founder").with_login(joined)
    site = add_site(founder)
    ann = hire(founder, site, "ann", "manager")
    listed = ann.get("{site}/crew").text_at("items.0.name").percent_encode()
    expect set_role(ann, site, listed, "technician").status() == 204
    expect founder.get("/sites").text_at("items.0.role") == "technician"
    remover = if leaves { founder } else { ann }
    expect remover.delete("{site}/crew/{listed}").status() == 204
    expect founder.get("{site}/rows").status() == 404
  })
}

test "when two managers step down at once, one has to stay" with scenarios {
  with_server(() => {
    Farm { ann, site, .. } = Farm()
    bo = hire(ann, site, "bo", "manager")
    statuses = simulate(
      only: [],
      () => tasks.all(
        () => ann.delete("{site}/crew/ann").status(),
        () => set_role(bo, site, "bo", "pilot").status(),
      ),
    )

    expect statuses == (204, 409) or statuses == (409, 204)
  })
}
