// These tests break each rule in `State.rules` on purpose. The routes never do, so nothing else
// would notice if a rule were weakened or removed.
import ./coverage { Sharpness, Shot }
import ./shapes { panel, point, rectangle }

// Ann manages the site "farm", where Pat is a pilot and Tess a technician. Its survey "0" has
// one picture.
fn farm() -> State {
  var state = State {}, site = Site("Farm", "ann")
  site.crew["pat"] = :pilot
  site.crew["tess"] = :technician
  state.sites.insert("farm", site)
  state.surveys.insert(("farm", "0"), survey_of("farm"))
  state.pictures.insert(("farm", "0", "0"), picture_of("farm"))
  state
}

// Returns whether the rules let `user_id` make this edit to the farm.
fn is_allowed(user_id: Str, make_edit: fn(edit State)) -> Bool {
  broken_rule(farm(), user_id, make_edit) is none
}

// Returns the name of the rule that stops this edit, or its message if it has one.
fn broken_rule(before: State, user_id: Str, make_edit: fn(edit State)) -> Text? {
  var after = copy before, tx = saved_state.fake_tx(user_id, Moment.epoch())
  make_edit(edit after)
  saved_state.run_rules(before, after, edit tx)
  tx.broken_rule.map(rule => copy Str(rule.text()))
}

test "only a site's managers can change it" {
  user = each("ann", "pat", "tess", "stranger", "")
  expect is_allowed(user, state => state.sites.put("farm", Site("Mine", user))) == (user == "ann")
  expect is_allowed(user, state => state.sites.put("new", Site("New", "pat"))) == (user == "pat")
}

// What else may change about a site as someone leaves it.
type WithLeaving =
  | nothing_else
  | other_dismissed
  | other_promoted
  | stranger_added
  | back_as_manager
  | renamed
  | founder_replaced

test "anyone else in the crew can leave it, and can change nothing more" {
  (user, something_else) = (each("pat", "tess"), each(WithLeaving.all))
  other = if user == "pat" { "tess" } else { "pat" }
  var site = farm().sites.get("farm") else panic("the farm is there")
  _ = site.crew.swap_remove(user)
  match something_else {
    :nothing_else => {}
    :other_dismissed => _ = site.crew.swap_remove(other)
    :other_promoted => site.crew[other] = :manager
    :stranger_added => site.crew["stranger"] = :pilot
    :back_as_manager => site.crew[user] = :manager
    :renamed => site.name = "Mine"
    :founder_replaced => site.founder = user
  }

  expect is_allowed(user, state => state.sites.put("farm", site))
    == (something_else is :nothing_else)
  for someone_else in [other, "stranger"] {
    expect not is_allowed(someone_else, state => state.sites.put("farm", site))
  }

  expect not is_allowed(user, state => state.sites.remove("farm"))
}

test "a member founds at most 100 sites" {
  count = each(100, 101)
  is_within = is_allowed("pat", state => {
    for i in 0..count { state.sites.insert("{i}", Site("New", "pat")) }
  })

  expect is_within == (count == 100)
}

test "a crew has at most 500 people" {
  var site = Site("Farm", "ann")
  for i in 1..each(500, 501) { site.crew["{i}"] = :pilot }
  expect is_allowed("ann", state => state.sites.put("farm", site)) == (site.crew.size == 500)
}

fn short_row(owner: Str = "farm") -> Private<Row> { Private(owner, Row([panel("1", 0, 0)])) }

test "only a site's managers can change its layout" {
  user = each("ann", "pat", "tess", "stranger", "")
  row = short_row()
  expect is_allowed(user, state => state.rows.put(("farm", "A"), row)) == (user == "ann")
}

fn launch_point_of(owner: Str) -> Private<LaunchPoint> {
  Private(owner, LaunchPoint { place: point(0, 0) })
}

test "only a site's managers can change its launch points" {
  user = each("ann", "pat", "tess", "stranger", "")
  gate = launch_point_of("farm")
  expect is_allowed(user, state => state.launch_points.put(("farm", "Gate"), gate))
    == (user == "ann")
}

test "a site has at most 100 launch points" {
  count = each(100, 101)
  is_within = is_allowed("ann", state => {
    for i in 0..count {
      state.launch_points.insert(("farm", "{i}"), launch_point_of("farm"))
    }
  })

  expect is_within == (count == 100)
}

test "what's saved under a site belongs to it" {
  row = short_row("other")
  expect not is_allowed("ann", state => state.rows.put(("farm", "A"), row))
  expect not is_allowed("ann", state => state.surveys.put(("farm", "1"), survey_of("other")))
  gate = launch_point_of("other")
  expect not is_allowed("ann", state => state.launch_points.put(("farm", "Gate"), gate))
  picture = picture_of("other")
  expect not is_allowed("ann", state => state.pictures.put(("farm", "0", "1"), picture))
}

test "a site has at most 500,000 panels" {
  long_row = Private("farm", Row(List.filled_by(2_000, i => panel("{i}", i, 0))))
  (extra_row, has_extra) = (short_row(), each(false, true))
  is_within = is_allowed("ann", state => {
    for i in 0..250 { state.rows.insert(("farm", "{i}"), long_row) }
    if has_extra { state.rows.insert(("farm", "extra"), extra_row) }
  })

  expect is_within == not has_extra
}

fn survey_of(owner: Str) -> Private<Survey> {
  Private(owner, Survey { name: "May", min_sharpness: 50 })
}

test "only a site's managers can change its surveys" {
  user = each("ann", "pat", "tess", "stranger", "")
  expect is_allowed(user, state => state.surveys.put(("farm", "1"), survey_of("farm")))
    == (user == "ann")
}

test "a site has at most 1,000 surveys" {
  count = each(1_000, 1_001)
  is_within = is_allowed("ann", state => {
    for i in state.surveys.size()..count {
      state.surveys.insert(("farm", "{i}"), survey_of("farm"))
    }
  })

  expect is_within == (count == 1_000)
}

fn picture_of(owner: Str, width: Int = 9, sharpness: Sharpness = 50) -> Private<Picture> {
  shot = Shot { footprint: rectangle(0, 0, width, 9), sharpness }
  Private(owner, Picture {
    name: none,
    shot,
    file: attachments.fake_file(),
    media_type: "image/png",
  })
}

test "only a site's pilots and managers can change its pictures" {
  user = each("ann", "pat", "tess", "stranger", "")
  may = user == "ann" or user == "pat"
  picture = picture_of("farm")
  expect is_allowed(user, state => state.pictures.put(("farm", "0", "1"), picture)) == may
  expect is_allowed(user, state => state.pictures.remove(("farm", "0", "0"))) == may
}

test "a new picture's corners are within 500 m of each other" {
  (rule, width) = ("a new picture's corners are within 500 m of each other", each(499, 500))
  picture = picture_of("farm", width)
  broken = broken_rule(farm(), "pat", state => state.pictures.insert(("farm", "0", "1"), picture))
  expect broken == if width == 499 { none } else { rule }
}

test "a larger picture that's already saved stops nothing, and can be removed" {
  var before = farm()
  before.pictures.put(("farm", "0", "0"), picture_of("farm", width: 2_000))
  small = picture_of("farm")
  expect broken_rule(before, "pat", state => state.pictures.insert(("farm", "0", "1"), small))
    is none
  expect broken_rule(before, "pat", state => state.pictures.remove(("farm", "0", "0"))) is none
}

test "a saved picture is never altered" {
  altered = each(picture_of("farm", width: 10), picture_of("farm", sharpness: 51))
  expect broken_rule(farm(), "ann", state => state.pictures.put(("farm", "0", "0"), altered))
    == "a saved picture is never altered"
}

// What else may change as a picture is removed.
type WithRemoval =
  | moved_to_another_survey
  | second_picture_removed
  | row_added
  | survey_removed
  | launch_point_added
  | crew_changed

test "a change that adds or removes a picture does nothing else" {
  (rule, picture) =
    ("a change that adds or removes a picture does nothing else", picture_of("farm"))
  var before = farm()
  before.surveys.insert(("farm", "1"), survey_of("farm"))
  before.pictures.insert(("farm", "0", "1"), picture)

  (row, something_else) = (short_row(), each(WithRemoval.all))
  broken = broken_rule(before, "ann", state => {
    state.pictures.remove(("farm", "0", "0"))
    match something_else {
      :moved_to_another_survey => state.pictures.insert(("farm", "1", "0"), picture)
      :second_picture_removed => state.pictures.remove(("farm", "0", "1"))
      :row_added => state.rows.insert(("farm", "A"), row)
      :survey_removed => state.surveys.remove(("farm", "1"))
      :launch_point_added => state.launch_points.insert(("farm", "Gate"), launch_point_of("farm"))
      :crew_changed => state.sites.put("farm", Site("Farm", "ann"))
    }
  })

  expect broken == rule
}

test "every picture is in a survey" {
  picture = picture_of("farm")
  expect not is_allowed("ann", state => state.pictures.put(("farm", "1", "0"), picture))
  expect not is_allowed("ann", state => state.surveys.remove(("farm", "0")))
}

test "a survey has at most 50,000 pictures" {
  (picture, count) = (picture_of("farm"), each(50_000, 50_001))
  var before = farm()
  for i in 1..count - 1 { before.pictures.insert(("farm", "0", "{i}"), picture) }
  broken =
    broken_rule(before, "pat", state => state.pictures.insert(("farm", "0", "last"), picture))
  expect broken == if count == 50_000 { none } else { "The survey has too many pictures." }
}
