// Compares the server's replies with a plain model of the spec, which shares no code with it.
import json { Json }
import server/scenarios { TestClient }
import ./steps { add_site, add_survey, sign_up, survey_body, upload, with_server }

// The model's ground is in squares of 5 m, so that shapes cross the edges of tiles and both axes.
const unit = 5

type Place = Int where -4 <= it <= 4
type Reach = Int where 1 <= it <= 8
type Level = Int where 0 <= it <= 3
type Which = Int where 0 <= it <= 1
type Length = Int where 1 <= it <= 8

// A footprint is a square, which may stand on its corner. Either has a simple test of its own.
data Shape { x: Place, y: Place, reach: Reach, is_turned: Bool }

fn Shape.has(self, x: Int, y: Int) -> Bool {
  (dx, dy) = ((x - @x).abs(), (y - @y).abs())
  if @is_turned { dx + dy <= @reach } else { max(dx, dy) <= @reach }
}

// Panel `at` of a row is the square whose south-west corner is (at - 4, row * 3 - 2).
fn panel_corners(row: Int, at: Int) -> [(Int, Int); 4] {
  (x, y) = (at - 4, row * 3 - 2)
  [(x, y), (x + 1, y), (x + 1, y + 1), (x, y + 1)]
}

fn Shape.shows(self, row: Int, at: Int) -> Bool {
  panel_corners(row, at).all(((x, y)) => @has(x, y))
}

// The turned ones go clockwise, and the others anticlockwise.
fn Shape.corners(self) -> Text {
  offsets = if @is_turned {
    [(0, 1), (1, 0), (0, -1), (-1, 0)]
  } else {
    [(1, 1), (-1, 1), (-1, -1), (1, -1)]
  }

  offsets.map(((dx, dy)) => "{(@x + dx * @reach) * unit},{(@y + dy * @reach) * unit}").join(",")
}

data Photo { id: Text, shape: Shape, sharpness: Int }
data ModelSurvey { path: Text, min_sharpness: Int = 50, photos: List<Photo> = [] }

// A row with a length of 0 isn't in the layout.
data Model { site: Text, row_lengths: [Int; 2] = [0, 0], surveys: List<ModelSurvey> }

fn ModelSurvey.covers(self, row: Int, at: Int) -> Bool {
  @photos.any(photo => photo.sharpness >= @min_sharpness and photo.shape.shows(row, at))
}

fn ModelSurvey.best_id(self, row: Int, at: Int) -> Text? {
  var best: Photo? = none
  for photo in @photos {
    if photo.shape.shows(row, at) and photo.sharpness > (best?.sharpness else -1) { best = photo }
  }

  best?.id
}

// ## Steps

type Step =
  | put_row(Which, Length)
  | remove_row(Which)
  | set_minimum(Which, Level)
  | add_photo(Which, Shape, Level)
  | remove_oldest_photo(Which)

// The panels are sent from east to west, so the server has to put them in order.
fn row_json(row: Int, length: Int) -> Text {
  panels = List.filled_by(length, at => {
    corners = panel_corners(row, at).map(((x, y)) => "\{\"x\":{x * unit},\"y\":{y * unit}}")
    "\{\"name\":\"{at}\",\"corners\":[{corners.join(",")}]}"
  })

  "\{\"panels\":[{panels.reversed().join(",")}]}"
}

fn Model.apply(edit self, client: TestClient, step: Step) {
  match step {
    :put_row(row, length) => {
      expect client.put("{@site}/rows/{row}", row_json(row, length)).status() == 200
      @row_lengths[row] = length
    }
    :remove_row(row) => {
      expect client.delete("{@site}/rows/{row}").status()
        == if @row_lengths[row] > 0 { 204 } else { 404 }
      @row_lengths[row] = 0
    }
    :set_minimum(which, level) => {
      edit survey = @surveys[which]
      survey.min_sharpness = level * 25
      expect client.put(survey.path, survey_body("Survey", survey.min_sharpness)).status() == 200
    }
    :add_photo(which, shape, level) => {
      edit survey = @surveys[which]
      id = upload(client, survey.path, shape.corners(), level * 25).text_at("id")
      survey.photos.push(Photo { id, shape, sharpness: level * 25 })
    }
    :remove_oldest_photo(which) => {
      edit survey = @surveys[which]
      if survey.photos.is_empty() { return }
      expect client.delete("{survey.path}/pictures/{survey.photos.remove(0).id}").status() == 204
    }
  }
}

// ## Comparing

data Group is Json { row: Text, panels: List<Text> }
data Plan is Json { covered_count: Int, missed_count: Int, runs: List<Group> }
data Shown is Json { shows: List<Group> }
data Identified is Json { id: Text }
data View is Json { is_covered: Bool, picture: Identified? }
data Views is Json { items: List<View> }

fn Model.plan(self, survey: ModelSurvey) -> Plan {
  var plan = Plan { covered_count: 0, missed_count: 0, runs: [] }
  for row, length in @row_lengths {
    for at in 0..length {
      if survey.covers(row, at) {
        plan.covered_count += 1
        continue
      }

      if at == 0 or survey.covers(row, at - 1) {
        plan.runs.push(Group { row: "{row}", panels: [] })
      }

      plan.runs[plan.runs.size - 1].panels.push("{at}")
      plan.missed_count += 1
    }
  }

  plan
}

fn Model.shown_in(self, shape: Shape) -> Shown {
  var shows = List<Group>()
  for row, length in @row_lengths {
    inside = List.filled_by(length, at => at).filter(at => shape.shows(row, at))
    if not inside.is_empty() {
      shows.push(Group { row: "{row}", panels: inside.map(at => "{at}") })
    }
  }

  Shown { shows }
}

fn Model.views(self, row: Int, at: Int) -> Views {
  Views {
    items: @surveys.reversed().map(survey => View {
      is_covered: survey.covers(row, at),
      picture: survey.best_id(row, at).map(id => Identified { id }),
    }),
  }
}

fn Model.compare(self, client: TestClient) {
  for survey in @surveys {
    expect json.decode<Plan>(client.get("{survey.path}/repeat-plan").body) == @plan(survey)
    for photo in survey.photos {
      reply = client.get("{survey.path}/pictures/{photo.id}")
      expect json.decode<Shown>(reply.body) == @shown_in(photo.shape)
    }
  }

  for row, length in @row_lengths {
    for at in 0..length {
      reply = client.get("{@site}/rows/{row}/panels/{at}/views")
      expect json.decode<Views>(reply.body) == @views(row, at)
    }
  }
}

// Every run begins with both rows and a few pictures, so that even a short one has much to compare.
test "plans, views and pictures agree with the model" (
  first: [(Which, Shape, Level); 6],
  steps: List<Step>,
) with scenarios {
  with_server(() => {
    ann = sign_up("ann")
    site = add_site(ann)
    var model = Model {
      site,
      surveys: List.filled_by(2, _ => ModelSurvey { path: add_survey(ann, site) }),
    }

    for row in 0..2 { model.apply(ann, :put_row(row, 8)) }
    for (which, shape, level) in first { model.apply(ann, :add_photo(which, shape, level)) }
    model.compare(ann)

    for step in steps { model.apply(ann, step) }
    model.compare(ann)
  })
}
