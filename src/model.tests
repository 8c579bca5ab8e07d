// Compares the server's replies with a plain model of the spec, which shares no code with it.
import json { Json }
import server/scenarios { TestClient, kill, start }
import ./steps { add_site, add_survey, sign_up, survey_body, upload, with_server }

type Place = Int where -4 <= it <= 4
type Reach = Int where 1 <= it <= 8
type Level = Int where 0 <= it <= 3
type Which = Int where 0 <= it <= 1
type Length = Int where 1 <= it <= 8
type Tiers = Int where 1 <= it <= 3
type Pad = Int where 0 <= it <= 2
type Battery = Int where 1 <= it <= 250
type TurnCost = Int where 0 <= it <= 40

// ## The ground

type Metres = Decimal(3)
data Spot is Json { x: Metres, y: Metres }

// In millimetres. Around the first, shapes cross both axes.
table Origin | x: Int         | y: Int {
  zero       | 0              | 0
  utm        | 500_123_457    | 4_649_776_221
  far_corner | -9_999_500_001 | 9_999_500_001
}

type Degrees = Int where 0 <= it < 360
type Skew = Int where -45 <= it <= 45

// The model works on a small grid of whole numbers, and this lays that grid on the ground. Moving,
// turning or skewing it doesn't change what's inside what.
data Ground { origin: Origin = :zero, turn: Degrees = 0, skew: Skew = 0 }

// A side of one of the grid's squares, in centimetres. At 5 m, shapes cross the edges of tiles.
fn side_at(degrees: Int) -> (Int, Int) {
  angle = F64(degrees).to_radians()
  (
    (500 * angle.cos()).round().to_int_clamped(-500, 500),
    (500 * angle.sin()).round().to_int_clamped(-500, 500),
  )
}

// The place that's midway between two points of the grid.
fn Ground.between(self, one: (Int, Int), other: (Int, Int)) -> Spot {
  (x, y) = (one.0 + other.0, one.1 + other.1)
  (along, across) = (side_at(@turn), side_at(@turn + 90 + @skew))
  Spot {
    x: Metres.units(@origin.x + 5 * (x * along.0 + y * across.0)),
    y: Metres.units(@origin.y + 5 * (x * along.1 + y * across.1)),
  }
}

fn Ground.spot(self, point: (Int, Int)) -> Spot { @between(point, point) }

// ## Rows

table Heading | dx: Int | dy: Int {
  right       | 1       | 0
  up_right    | 1       | 1
  up          | 0       | 1
  up_left     | -1      | 1
}

// Lines of square panels, side by side. A row with a length of 0 isn't in the layout.
data ModelRow { number: Int, length: Int = 0, tiers: Tiers = 1, heading: Heading = :right }

fn ModelRow.size(self) -> Int { @length * @tiers }

// How many panels this one is along the row, and across it.
fn ModelRow.cell(self, at: Int) -> (Int, Int) { (at / @tiers, at % @tiers) }

fn ModelRow.corners(self, at: Int) -> [(Int, Int); 4] {
  (along, across) = @cell(at)
  (dx, dy, offset) = (@heading.dx, @heading.dy, @number * 3 - 2 + across)
  (x, y) = ((along - 4) * dx - offset * dy, (along - 4) * dy + offset * dx)
  [(x, y), (x + dx, y + dy), (x + dx - dy, y + dy + dx), (x - dy, y + dx)]
}

fn ModelRow.centre(self, ground: Ground, at: Int) -> Spot {
  ground.between(@corners(at)[0], @corners(at)[2])
}

// The panels from west to east, or from south to north if the row is longer that way.
fn ModelRow.in_order(self, ground: Ground) -> List<Int> {
  centres = List.filled_by(@size(), at => @centre(ground, at))
  (xs, ys) = (centres.map(centre => centre.x.units), centres.map(centre => centre.y.units))
  runs_east = extent(xs) >= extent(ys)
  List
    .filled_by(@size(), at => at)
    .sorted_by(at => if runs_east { (xs[at], ys[at]) } else { (ys[at], xs[at]) })
}

fn extent(values: [Int]) -> Int { (values.max() else 0) - (values.min() else 0) }

// Whether the line between two panels' centres goes inside a third. It walks along the line, in
// steps that are short enough to land in every panel that it enters.
fn ModelRow.passes_through(self, first: Int, last: Int, other: Int) -> Bool {
  ((x, y), (last_x, last_y), (other_x, other_y)) = (@cell(first), @cell(last), @cell(other))
  (dx, dy) = (last_x - x, last_y - y)
  steps = 4 * max(dx.abs(), 1) * max(dy.abs(), 1)
  List.filled_by(steps + 1, step => step).any(step => {
    2 * max(((x - other_x) * steps + dx * step).abs(), ((y - other_y) * steps + dy * step).abs())
      < steps
  })
}

data SentPanel is Json { name: Text, corners: List<Spot> }

// The panels are sent out of order, so the server has to put them in order.
fn ModelRow.body(self, ground: Ground) -> Text {
  order = List.filled_by(@size(), at => at).sorted_by(at => (at % 2, -at))
  panels = order.map(at => {
    SentPanel { name: "{at}", corners: @corners(at).map(corner => ground.spot(corner)) }
  })

  json.object().put("panels", panels).finish()
}

// ## Footprints

const directions: [(Int, Int); 8] = [
  (1, 0),
  (2, 1),
  (1, 1),
  (1, 2),
  (0, 1),
  (-1, 2),
  (-1, 1),
  (-2, 1),
]

type Direction = Int where 0 <= it <= 7

// Any convex shape with four sides is two diagonals that cross. `reaches` says how far they go from
// there: along the first, along the second, and then back along each.
data Diagonals { first: Direction, second: Direction, reaches: [Reach; 4] } where first != second

// Each kind has a test of its own, and none is the server's test of the sides.
type Outline = square(Reach) | diamond(Reach) | skewed(Diagonals)
data Shape { x: Place, y: Place, outline: Outline }

fn Shape.has(self, x: Int, y: Int) -> Bool {
  (dx, dy) = (x - @x, y - @y)
  match @outline {
    :square(reach) => max(dx.abs(), dy.abs()) <= reach
    :diamond(reach) => dx.abs() + dy.abs() <= reach
    :skewed(Diagonals { first, second, reaches }) => {
      // The point is `p / scale` along the first diagonal, and `q / scale` along the second. As
      // shares of the reaches on those sides, they mustn't add up to more than 1.
      ((ux, uy), (vx, vy)) = (directions[first], directions[second])
      (scale, p, q) = (ux * vy - uy * vx, dx * vy - dy * vx, ux * dy - uy * dx)
      p_reach = reaches[if p * scale >= 0 { 0 } else { 2 }]
      q_reach = reaches[if q * scale >= 0 { 1 } else { 3 }]
      p.abs() * q_reach + q.abs() * p_reach <= scale.abs() * p_reach * q_reach
    }
  }
}

fn Shape.shows(self, row: ModelRow, at: Int) -> Bool { row.corners(at).all(((x, y)) => @has(x, y)) }

// Squares go anticlockwise, diamonds go clockwise, and the others go either way.
fn Shape.corners(self, ground: Ground) -> Text {
  offsets: [(Int, Int); 4] = match @outline {
    :square(r) => [(r, r), (-r, r), (-r, -r), (r, -r)]
    :diamond(r) => [(0, r), (r, 0), (0, -r), (-r, 0)]
    :skewed(Diagonals { first, second, reaches: [a, b, c, d] }) => {
      ((ux, uy), (vx, vy)) = (directions[first], directions[second])
      [(a * ux, a * uy), (b * vx, b * vy), (-c * ux, -c * uy), (-d * vx, -d * vy)]
    }
  }

  spots = offsets.map(((dx, dy)) => ground.spot((@x + dx, @y + dy)))
  spots.map(spot => "{spot.x},{spot.y}").join(",")
}

// ## The site

data Photo { id: Text, shape: Shape, sharpness: Int }
data ModelSurvey { path: Text, min_sharpness: Int = 50, photos: List<Photo> = [] }

data Model {
  site: Text,
  ground: Ground,
  rows: [ModelRow; 2] = [ModelRow { number: 0 }, ModelRow { number: 1 }],
  surveys: List<ModelSurvey>,
  launch_points: [Spot?; 3] = [none, none, none],  // by name
  range: Battery = 90,
  turn_cost: TurnCost = 0,
}

fn ModelSurvey.covers(self, row: ModelRow, at: Int) -> Bool {
  @photos.any(photo => photo.sharpness >= @min_sharpness and photo.shape.shows(row, at))
}

fn ModelSurvey.best_id(self, row: ModelRow, at: Int) -> Text? {
  var best: Photo? = none
  for photo in @photos {
    if photo.shape.shows(row, at) and photo.sharpness > (best?.sharpness else -1) { best = photo }
  }

  best?.id
}

// ## Steps

type Step =
  | put_row(Which, Length, Tiers, Heading)
  | remove_row(Which)
  | set_minimum(Which, Level)
  | add_photo(Which, Shape, Level)
  | remove_oldest_photo(Which)
  | put_launch_point(Pad, Place, Place)
  | remove_launch_point(Pad)
  | set_range(Battery)
  | set_turn_cost(TurnCost)
  | crash

fn Model.apply(edit self, client: TestClient, step: Step) {
  match step {
    :put_row(number, length, tiers, heading) => {
      @rows[number] = ModelRow { number, length, tiers, heading }
      expect client.put("{@site}/rows/{number}", @rows[number].body(@ground)).status() == 200
    }
    :remove_row(number) => {
      expect client.delete("{@site}/rows/{number}").status()
        == if @rows[number].length > 0 { 204 } else { 404 }
      @rows[number].length = 0
    }
    :set_minimum(which, level) => {
      edit survey = @surveys[which]
      survey.min_sharpness = level * 25
      expect client.put(survey.path, survey_body("Survey", survey.min_sharpness)).status() == 200
    }
    :add_photo(which, shape, level) => {
      edit survey = @surveys[which]
      id = upload(client, survey.path, shape.corners(@ground), level * 25).text_at("id")
      survey.photos.push(Photo { id, shape, sharpness: level * 25 })
    }
    :remove_oldest_photo(which) => {
      edit survey = @surveys[which]
      if survey.photos.is_empty() { return }
      expect client.delete("{survey.path}/pictures/{survey.photos.remove(0).id}").status() == 204
    }
    :put_launch_point(pad, x, y) => {
      spot = @ground.spot((x, y))
      @launch_points[pad] = spot
      expect client.put("{@site}/launch-points/{pad}", json.encode(spot)).status() == 200
    }
    :remove_launch_point(pad) => {
      expect client.delete("{@site}/launch-points/{pad}").status()
        == if @launch_points[pad] is none { 404 } else { 204 }
      @launch_points[pad] = none
    }
    :set_range(range) => @range = range
    :set_turn_cost(cost) => @turn_cost = cost
    :crash => {
      kill()
      start([])
    }
  }
}

// ## Comparing

data Run is Json { row: Text, panels: List<Text>, from: Spot, to: Spot }
data Plan is Json { covered_count: Int, missed_count: Int, runs: List<Run> }
data Group is Json { row: Text, panels: List<Text> }
data Shown is Json { is_sharp_enough: Bool, shows: List<Group> }
data Identified is Json { id: Text }
data View is Json { is_covered: Bool, picture: Identified? }
data Views is Json { items: List<View> }

fn Model.plan(self, survey: ModelSurvey) -> Plan {
  var plan = Plan { covered_count: 0, missed_count: 0, runs: [] }
  for row in @rows {
    order = row.in_order(@ground)
    covered = order.filter(at => survey.covers(row, at))
    plan.covered_count += covered.size
    var run_start: Int? = none
    for at in order.filter(it => not covered.has(it)) {
      centre = row.centre(@ground, at)
      joins =
        run_start is some(first) and not covered.any(other => row.passes_through(first, at, other))
      if not joins {
        run_start = at
        plan.runs.push(Run { row: "{row.number}", panels: [], from: centre, to: centre })
      }

      edit run = plan.runs[plan.runs.size - 1]
      run.panels.push("{at}")
      run.to = centre
      plan.missed_count += 1
    }
  }

  plan
}

data Flight is Json { launch_point: Text, length: Metres, passes: List<Run> }

data Flights is Json {
  missed_count: Int,
  length: Metres,
  flights: List<Flight>,
  out_of_range: List<Group>,
}

fn squared_gap(one: Spot, other: Spot) -> Int {
  (one.x.units - other.x.units).pow(2) + (one.y.units - other.y.units).pow(2)
}

// The millimetres from home, through each of the stops, and home again.
fn trip(home: Spot, stops: [Spot]) -> Int {
  path = [home] + stops + [home]
  List.filled_by(path.size - 1, i => squared_gap(path[i], path[i + 1])).sum(squared => {
    if squared == 0 { 0 } else { (squared - 1).isqrt() + 1 }
  })
}

// `turning` is the metres that the trip's turns cost.
fn Model.fits(self, home: Spot, stops: [Spot], turning: Int) -> Bool {
  trip(home, stops) <= 1_000 * (@range - turning)
}

// The launch point that a panel with this centre belongs to, or none if it's out of range.
fn Model.owner(self, centre: Spot, turning: Int) -> Int? {
  var best: (Int, Spot)? = none
  for pad, spot in @launch_points {
    home = spot else continue
    if best is not some((_, other)) or squared_gap(home, centre) < squared_gap(other, centre) {
      best = (pad, home)
    }
  }

  (pad, home) = try best
  if @fits(home, [centre], turning) { pad } else { none }
}

fn Model.passes(self, survey: ModelSurvey, row: ModelRow, pad: Int, turning: Int) -> List<Run> {
  home = @launch_points[pad] else return []
  order = row.in_order(@ground)
  covered = order.filter(at => survey.covers(row, at))
  var passes = List<Run>(), pass_start: Int? = none
  for at in order.filter(it => not covered.has(it)) {
    centre = row.centre(@ground, at)
    if @owner(centre, turning) != pad { continue }
    joins = pass_start is some(first)
      and not covered.any(other => row.passes_through(first, at, other))
      and @fits(home, [row.centre(@ground, first), centre], turning)
    if not joins {
      pass_start = at
      passes.push(Run { row: "{row.number}", panels: [], from: centre, to: centre })
    }

    edit pass = passes[passes.size - 1]
    pass.panels.push("{at}")
    pass.to = centre
  }

  passes
}

// The metres that a row's passes leave for a turn: none, unless one of them couldn't then be flown.
fn Model.allowance(self, survey: ModelSurvey, row: ModelRow) -> Int {
  for pad, spot in @launch_points {
    home = spot else continue
    for pass in @passes(survey, row, pad, 0) {
      if not @fits(home, [pass.from, pass.to], @turn_cost) { return @turn_cost }
    }
  }

  0
}

fn stops_on(passes: [Run]) -> List<Spot> { passes.flat_map(pass => [pass.from, pass.to]) }

// One flight's passes, which it takes from those that are left.
fn Model.fly(self, home: Spot, edit left: List<Run>) -> List<Run> {
  var flown = List<Run>()
  while not left.is_empty() {
    here = flown.last()?.to else home
    gaps = stops_on(left).map(end => squared_gap(here, end))
    picked = gaps.find(gaps.min() else 0) else panic("a pass is left")
    var pass = left[picked / 2]
    if picked % 2 == 1 {
      pass = Run { row: pass.row, panels: pass.panels.reversed(), from: pass.to, to: pass.from }
    }

    if not @fits(home, stops_on(flown + [pass]), (flown.size + 1) * @turn_cost) { break }
    flown.push(pass)
    _ = left.remove(picked / 2)
  }

  flown
}

fn Model.flights(self, survey: ModelSurvey) -> Flights {
  var flights = List<Flight>(), out_of_range = List<Group>()
  for pad, spot in @launch_points {
    home = spot else continue
    var left = @rows.flat_map(row => @passes(survey, row, pad, @allowance(survey, row)))
    while not left.is_empty() {
      passes = @fly(home, edit left)
      length = Metres.units(trip(home, stops_on(passes)) + 1_000 * passes.size * @turn_cost)
      flights.push(Flight { launch_point: "{pad}", length, passes })
    }
  }

  for row in @rows {
    turning = @allowance(survey, row)
    too_far = row.in_order(@ground).filter(at => {
      not survey.covers(row, at) and @owner(row.centre(@ground, at), turning) is none
    })

    if not too_far.is_empty() {
      out_of_range.push(Group { row: "{row.number}", panels: too_far.map(at => "{at}") })
    }
  }

  length = Metres.units(flights.sum(flight => flight.length.units))
  Flights { missed_count: @plan(survey).missed_count, length, flights, out_of_range }
}

fn Model.shown_in(self, survey: ModelSurvey, photo: Photo) -> Shown {
  var shows = List<Group>()
  for row in @rows {
    inside = row.in_order(@ground).filter(at => photo.shape.shows(row, at))
    if not inside.is_empty() {
      shows.push(Group { row: "{row.number}", panels: inside.map(at => "{at}") })
    }
  }

  Shown { is_sharp_enough: photo.sharpness >= survey.min_sharpness, shows }
}

fn Model.views(self, row: ModelRow, at: Int) -> Views {
  Views {
    items: @surveys.reversed().map(survey => View {
      is_covered: survey.covers(row, at),
      picture: survey.best_id(row, at).map(id => Identified { id }),
    }),
  }
}

fn Model.compare(self, client: TestClient) {
  query = if @turn_cost == 0 { "range={@range}" } else { "range={@range}&turn={@turn_cost}" }
  for survey in @surveys {
    flights = client.get("{survey.path}/flights?{query}")
    if @launch_points.all(spot => spot is none) {
      expect flights.status() == 409
    } else {
      expect json.decode<Flights>(flights.body) == @flights(survey)
    }

    expect json.decode<Plan>(client.get("{survey.path}/repeat-plan").body) == @plan(survey)
    for photo in survey.photos {
      reply = client.get("{survey.path}/pictures/{photo.id}")
      expect json.decode<Shown>(reply.body) == @shown_in(survey, photo)
    }
  }

  for row in @rows {
    for at in 0..row.size() {
      reply = client.get("{@site}/rows/{row.number}/panels/{at}/views")
      expect json.decode<Views>(reply.body) == @views(row, at)
    }
  }
}

// Every run begins with both rows, two launch points and a few pictures, so that even a short one
// has much to compare. One of those rows is one panel high, and the other is two.
fn expect_agreement(ground: Ground, first: [(Which, Shape, Level)], steps: [Step]) {
  with_server(() => {
    ann = sign_up("ann")
    site = add_site(ann)
    var model = Model {
      site,
      ground,
      surveys: List.filled_by(2, _ => ModelSurvey { path: add_survey(ann, site) }),
    }

    for row in 0..2 { model.apply(ann, :put_row(row, 8, row + 1, :right)) }
    model.apply(ann, :put_launch_point(0, 1, 4))
    model.apply(ann, :put_launch_point(2, -2, -1))
    for (which, shape, level) in first { model.apply(ann, :add_photo(which, shape, level)) }
    model.compare(ann)

    for step in steps { model.apply(ann, step) }
    model.compare(ann)
  })
}

test "plans, flights, views and pictures agree with the model, on an upright grid" (
  first: [(Which, Shape, Level); 6],
  steps: List<Step>,
) with scenarios {
  expect_agreement(Ground {}, first, steps)
}

test "plans, flights, views and pictures agree with the model, wherever its grid lies" (
  ground: Ground,
  first: [(Which, Shape, Level); 6],
  steps: List<Step>,
) with scenarios {
  expect_agreement(ground, first, steps)
}

// Generated angles seldom tie. At 45 degrees, a row is as long one way as the other.
test "a skewed picture agrees with the model all around the compass, in UTM" with scenarios {
  turn = 15 * each(0..24)
  outline = Outline.skewed(Diagonals { first: 0, second: 3, reaches: [7, 3, 4, 2] })
  expect_agreement(
    Ground { origin: :utm, turn },
    [(0, Shape { x: 0, y: 0, outline }, 2), (1, Shape { x: -1, y: 1, outline }, 1)],
    [:put_row(1, 8, each(1, 2), :up_left)],
  )
}

// The pictures cover some of the middle tiers, and there's one launch point or two.
test "flights agree with the model at short and long ranges" with scenarios {
  expect_agreement(
    Ground {},
    [
      (0, Shape { x: 0, y: 2, outline: :square(1) }, 2),
      (1, Shape { x: 1, y: 0, outline: :diamond(3) }, 2),
    ],
    [:put_row(0, 8, 3, :right), :remove_launch_point(each(0, 1)), :set_range(20 * each(1..=8))],
  )
}

// The turns make some rows' passes too long, and not others'.
test "flights agree with the model when turns are cheap or dear" with scenarios {
  expect_agreement(
    Ground {},
    [(0, Shape { x: 0, y: 2, outline: :square(1) }, 2)],
    [:put_row(0, 8, 3, :right), :set_range(15 * each(2..=7)), :set_turn_cost(each(1, 7, 25))],
  )
}
