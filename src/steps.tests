// What people do with the server, for the tests that run it.
import json
import server/scenarios { Reply, TestClient, anonymous, as_user }
import ./ground { Point }
import ./layout { Panel }
import ./main
import ./shapes { panel }

pub fn with_server(scenario: fn()) { scenarios.run(main.main, scenario) }

// Where most scenes begin. Ann manages the site, and `site` and `survey` are paths.
pub data Farm { ann: TestClient, site: Text, survey: Text }

// Ann's new site, and a survey of it that has no pictures.
pub fn Farm.new(rows: [(Str, List<Panel>)] = [], launch_points: [(Str, Point)] = []) -> Farm {
  ann = sign_up("ann")
  site = add_site(ann)
  for (name, panels) in rows { put_panels(ann, site, name, panels) }
  for (name, place) in launch_points {
    expect put_launch_point(ann, site, name, place).status() == 200
  }

  Farm { ann, site, survey: add_survey(ann, site) }
}

// What /join and /login are sent.
pub data Credentials is json.Json { name: Text, password: Text, code: Text? }

// Unless it's given, Ann's password is "ann password", and so on.
pub fn Credentials.new(name: Str, password: Str? = none, code: Str? = none) -> Credentials {
  Credentials { name, password: password else "{name} password", code }
}

pub fn Credentials.to_json(self) -> Text { json.encode(self) }

pub fn Credentials.to_form(self) -> Text {
  form = "name={form_value(@name)}&password={form_value(@password)}"
  if @code is some(code) { "{form}&code={form_value(code)}" } else { form }
}

fn form_value(text: Str) -> Text { text.percent_encode().replace("%20", "+") }

pub fn sign_up(name: Str) -> TestClient { signed_in_by("/join", name) }
pub fn log_in(name: Str) -> TestClient { signed_in_by("/login", name) }

fn signed_in_by(route: Str, name: Str) -> TestClient {
  as_user(name).with_login(anonymous().post(route, Credentials(name).to_form(), :form))
}

pub fn send_passwords(person: TestClient, old_password: Str, new_password: Str) -> Reply {
  body = json.object().put("old_password", old_password).put("new_password", new_password)
  person.post("/password", body.finish())
}

// Returns the new site's path.
pub fn add_site(manager: TestClient, name: Str = "Hilltop") -> Text {
  id = manager.post("/sites", json.object().put("name", name).finish()).text_at("id")
  "/sites/{id}"
}

pub fn set_role(manager: TestClient, site: Str, name: Str, role: Str) -> Reply {
  manager.put("{site}/crew/{name}", json.object().put("role", role).finish())
}

// Signs someone up, and adds them to the site's crew.
pub fn hire(manager: TestClient, site: Str, name: Str, role: Str) -> TestClient {
  person = sign_up(name)
  expect set_role(manager, site, name, role).status() == 204
  person
}

data SentPanel is json.Json { name: Text, corners: [Point; 4] }

// The panels are named from 1. They're 1 m by 2 m, and side by side from x = 0.
pub fn row_body(count: Int, y: Int = 0) -> Text {
  panels = List.filled_by(count, i => {
    SentPanel { name: "{i + 1}", corners: panel("any", i, y).outline.corners() }
  })

  json.object().put("panels", panels).finish()
}

pub fn put_row(manager: TestClient, site: Str, name: Str, count: Int, y: Int = 0) {
  expect manager.put("{site}/rows/{name}", row_body(count, y)).status() == 200
}

pub fn put_panels(manager: TestClient, site: Str, row: Str, panels: [Panel]) {
  sent = panels.map(it => SentPanel { name: it.name, corners: it.outline.corners() })
  body = json.object().put("panels", sent).finish()
  expect manager.put("{site}/rows/{row}", body).status() == 200
}

pub fn put_launch_point(manager: TestClient, site: Str, name: Str, place: Point) -> Reply {
  manager.put("{site}/launch-points/{name}", json.encode(place))
}

pub fn survey_body(name: Str, min_sharpness: Int) -> Text {
  json.object().put("name", name).put("min_sharpness", min_sharpness).finish()
}

// Returns the new survey's path. A picture needs a score of 50 to cover a panel in it.
pub fn add_survey(manager: TestClient, site: Str, name: Str = "May") -> Text {
  "{site}/surveys/{manager.post("{site}/surveys", survey_body(name, 50)).text_at("id")}"
}

pub fn jpeg(contents: Str) -> List<u8> {
  start: List<u8> = [0xff, 0xd8, 0xff, 0xe0]
  concat([start, "JFIF, a picture of {contents}"])
}

// The corners of a rectangle, as an upload gives them.
pub fn area(west: Int, south: Int, east: Int, north: Int) -> Text {
  "{west},{south},{east},{south},{east},{north},{west},{north}"
}

pub fn upload(
  pilot: TestClient,
  survey: Str,
  corners: Str,
  sharpness: Int,
  name: Str = "a",
) -> Reply {
  path = "{survey}/pictures?corners={corners}&sharpness={sharpness}&name={name}"
  pilot.call_with_bytes("POST", path, jpeg(name))
}

// Uploads a sharp picture with exactly the panel's corners.
pub fn cover(pilot: TestClient, survey: Str, shown: Panel) {
  corners = shown.outline.corners().map(corner => "{corner.x},{corner.y}").join(",")
  expect upload(pilot, survey, corners, 80).status() == 201
}
