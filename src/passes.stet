// Shares a survey's missed panels among the launch points, and groups them into straight passes
// that one battery can fly.
import ./ground { Metres, Point, Quad, distance, squared_distance }
import ./layout { Label, Panel }
import ./lines { Line, times_named }
import ./obstacles { Obstacles }

// How far one battery flies.
pub type Range = Metres where 0 < it <= 100_000

// What the turn before each pass uses of a battery, as metres of flight.
pub type Turn = Metres where 0 <= it <= 1_000

pub data Battery { range: Range, turn: Turn = 0 }

// A launch point, and the passes that are to be flown from it.
pub data Base { name: Text, place: Point, passes: List<Line> = [] }

// `base` is the position of the one that's to fly the pass.
pub data Assignment { base: Size, pass: Line }

// What becomes of one row's missed panels.
pub data Grouping { assignments: List<Assignment>, out_of_range: List<Label> }

// `missed` and `covered` are the panels of one row, in its order. Each missed one goes in a pass of
// the nearest base, or else is out of range.
pub fn group_row(
  bases: [Base],
  row: Str,
  missed: [Panel],
  covered: [Quad],
  battery: Battery,
) -> Grouping {
  require not bases.is_empty()
  claim result.is_right(bases, row, missed, covered, battery)

  // A turn only changes the row's passes if it makes one of them too long to fly. Counting it from
  // the start could split one that fits, since a trip can get shorter as its pass grows.
  if battery.turn > 0 {
    without_turn = group_in_order(bases, row, missed, covered, Battery { ..battery, turn: 0 })
    if without_turn.assignments.all(it => it.fits(bases, battery)) { return without_turn }
  }

  group_in_order(bases, row, missed, covered, battery)
}

// Each panel joins its base's latest pass if it can, and otherwise starts one. The battery's turn
// counts in every trip.
fn group_in_order(
  bases: [Base],
  row: Str,
  missed: [Panel],
  covered: [Quad],
  battery: Battery,
) -> Grouping {
  require not bases.is_empty()
  claim result.is_right(bases, row, missed, covered, battery)

  obstacles = Obstacles(covered)
  var assignments = List<Assignment>(), out_of_range = List<Label>()
  var latest: List<Size?> = List.filled(bases.size, none)  // where each base's latest pass is
  for done, panel in missed {
    invariant latest.size == bases.size and every base, position in latest {
      position is not some(i) or (i < assignments.size and assignments[i].base == base)
    }

    invariant every it in assignments { it.is_good(bases, row, missed, covered, battery) }
    invariant names_each_once(assignments, out_of_range, row, missed[..done])

    centre = panel.outline.centre()
    base = nearest(bases, centre)
    home = bases[base].place
    if not fits(home, centre, centre, battery) {
      prove every other in bases { is_too_far(other.place, panel, battery) } by {
        ground.nearer_is_no_further(home, centre, other.place, centre)
        ground.is_as_far_both_ways(home, centre)
      }

      out_of_range.push(panel.name)
    } else if latest[base] is some(i)
        and fits(home, assignments[i].pass.from, centre, battery)
        and not obstacles.block(assignments[i].pass.from, centre) {
      edit pass = assignments[i].pass
      pass.panels.push(panel.name)
      pass.to = centre
    } else {
      latest[base] = assignments.size
      pass = Line { row, panels: [panel.name], from: centre, to: centre }
      assignments.push(Assignment { base, pass })
    }
  }

  Grouping { assignments, out_of_range }
}

// A tie goes to the first.
fn nearest(bases: [Base], point: Point) -> Size {
  require not bases.is_empty()
  claim result < bases.size and every i in 0..bases.size {
    (squared_distance(bases[result].place, point), result)
      <= (squared_distance(bases[i].place, point), i)
  }

  bases.find_min_by(base => squared_distance(base.place, point)) else panic("there are bases")
}

// Whether a battery lasts from home to `from`, through a turn, along the line to `to`, and back.
pub fn fits(home: Point, from: Point, to: Point, battery: Battery) -> Bool {
  distance(home, from) + battery.turn.units + distance(from, to) + distance(to, home)
    <= battery.range.units
}

// The claims use this too, and they need it to say that the base is one of these.
fn Assignment.fits(self, bases: [Base], battery: Battery) -> Bool {
  @base < bases.size and fits(bases[@base].place, @pass.from, @pass.to, battery)
}

// Gives each pass to its base.
pub fn hand_out(take assignments: List<Assignment>, edit bases: [Base]) {
  proved require every assignment in assignments { assignment.base < bases.size }
  claim are_same_points(bases, old bases)
  claim every at, base in bases {
    every pass in base.passes {
      (old bases)[at].passes.has(pass) or (old assignments).has(Assignment { base: at, pass })
    }
  }

  claim every row: Text, label: Label {
    times_at_bases(bases, row, label)
      == times_at_bases(old bases, row, label) + times_assigned(old assignments, row, label)
  }

  for assignment in take assignments { bases[assignment.base].passes.push(take assignment.pass) }
}

// ## The terms that the claims use

pub spec fn Grouping.is_right(
  self,
  bases: [Base],
  row: Str,
  missed: [Panel],
  covered: [Quad],
  battery: Battery,
) -> Bool {
  (every it in @assignments { it.is_good(bases, row, missed, covered, battery) })
    and names_each_once(@assignments, @out_of_range, row, missed)
    and are_too_far(@out_of_range, missed, bases, battery)
}

// The pass is in this row, between missed panels and clear of covered ones, and its base can fly
// it.
spec fn Assignment.is_good(
  self,
  bases: [Base],
  row: Str,
  missed: [Panel],
  covered: [Quad],
  battery: Battery,
) -> Bool {
  @pass.row == row
    and @pass.joins_centres(missed)
    and @pass.keeps_clear(covered)
    and @fits(bases, battery)
}

// Each missed panel is named once, in a pass or as out of range, and nothing else is.
spec fn names_each_once(
  assignments: [Assignment],
  out_of_range: [Label],
  row: Str,
  missed: [Panel],
) -> Bool {
  every name: Text, label: Label {
    times_assigned(assignments, name, label)
        + (if name == row { out_of_range.count_of(label) } else { 0 })
      == if name == row { missed.count(panel => panel.name == label) } else { 0 }
  }
}

pub spec fn times_assigned(assignments: [Assignment], row: Str, label: Label) -> Int {
  assignments.sum(it => it.pass.times_naming(row, label))
}

pub spec fn times_at_bases(bases: [Base], row: Str, label: Label) -> Int {
  bases.sum(base => times_named(base.passes, row, label))
}

// A battery wouldn't last there, through a turn, and back.
pub spec fn is_too_far(home: Point, panel: Panel, battery: Battery) -> Bool {
  2 * distance(home, panel.outline.centre()) + battery.turn.units > battery.range.units
}

// None of the bases could reach any of these panels.
pub spec fn are_too_far(labels: [Label], panels: [Panel], bases: [Base], battery: Battery) -> Bool {
  every label in labels {
    any panel in panels {
      panel.name == label and every base in bases { is_too_far(base.place, panel, battery) }
    }
  }
}

pub spec fn are_same_points(bases: [Base], earlier: [Base]) -> Bool {
  bases.size == earlier.size and every i in 0..bases.size {
    bases[i].name == earlier[i].name and bases[i].place == earlier[i].place
  }
}
