// Shares a survey's missed panels among the launch points, and groups them into straight passes
// that one battery can fly.
import ./ground { Metres, Point, Quad, distance, squared_distance }
import ./layout { Label, Panel }
import ./lines { Line, times_named }
import ./obstacles { Obstacles }

// How far one battery flies.
pub type Range = Metres where 0 < it <= 100_000

// What the turn before each pass uses of a battery, as metres of flight.
pub type Turn = Metres where 0 <= it <= 1_000

pub data Battery { range: Range, turn: Turn = 0 }

// A launch point, and the passes that are to be flown from it.
pub data Base { name: Text, place: Point, passes: List<Line> = [] }

// `missed` and `covered` are the panels of one row, in its order. Each missed one goes in a pass of
// the nearest base, or else is out of range. Returns the names of those that are.
pub fn add_row(
  edit bases: [Base],
  row: Str,
  missed: [Panel],
  covered: [Quad],
  battery: Battery,
) -> List<Label> {
  require not bases.is_empty()
  proved require every base in bases {
    every pass in base.passes { pass.row != row }
  }

  claim bases.size == (old bases).size and every i in 0..bases.size {
    bases[i].has_grown_from((old bases)[i], row, missed, covered, battery)
  }

  // Each missed panel is named once more than it was, and nothing else is.
  claim every label: Label {
    times_at_bases(bases, row, label) + result.count_of(label)
      == times_at_bases(old bases, row, label) + missed.count(panel => panel.name == label)
  }

  claim every other: Text, label: Label {
    other == row or times_at_bases(bases, other, label) == times_at_bases(old bases, other, label)
  }

  // No panel is given up that any of the bases could reach.
  claim every label in result {
    any panel in missed {
      panel.name == label and every base in old bases { is_too_far(base.place, panel, battery) }
    }
  }

  if battery.turn > 0 {
    // A turn only changes the row's passes if it makes one of them too long to fly. Counting it
    // from the start could split one that fits, since a trip can get shorter as its pass grows.
    counts: List<Size> = bases.map(base => base.passes.size)
    out_of_range = group_row(edit bases, row, missed, covered, Battery { ..battery, turn: 0 })
    if new_passes_fit(bases, counts, battery) { return out_of_range }

    for at, count in counts { bases[at].passes.truncate(count) }
    prove identical(bases, old bases)
  }

  group_row(edit bases, row, missed, covered, battery)
}

// `counts` says how many passes each base had before the new ones.
fn new_passes_fit(bases: [Base], counts: [Size], battery: Battery) -> Bool {
  require counts.size == bases.size
  claim if result {
    every at, base in bases {
      every i, pass in base.passes {
        i < counts[at] or fits(base.place, pass.from, pass.to, battery)
      }
    }
  }

  for at, base in bases {
    for pass in base.passes[counts[at]..] {
      if not fits(base.place, pass.from, pass.to, battery) { return false }
    }
  }

  true
}

// Adds the row's passes, with a turn counted in every trip. Returns the panels that are out of
// range.
fn group_row(
  edit bases: [Base],
  row: Str,
  missed: [Panel],
  covered: [Quad],
  battery: Battery,
) -> List<Label> {
  require not bases.is_empty()
  proved require every base in bases {
    every pass in base.passes { pass.row != row }
  }

  claim bases.size == (old bases).size and every i in 0..bases.size {
    bases[i].has_grown_from((old bases)[i], row, missed, covered, battery)
      and bases[i].begins_with((old bases)[i])
  }

  claim every label: Label {
    times_at_bases(bases, row, label) + result.count_of(label)
      == times_at_bases(old bases, row, label) + missed.count(panel => panel.name == label)
  }

  claim every other: Text, label: Label {
    other == row or times_at_bases(bases, other, label) == times_at_bases(old bases, other, label)
  }

  claim every label in result {
    any panel in missed {
      panel.name == label and every base in old bases { is_too_far(base.place, panel, battery) }
    }
  }

  obstacles = Obstacles(covered)
  var out_of_range = List<Label>()
  for panel in missed {
    invariant bases.size == (old bases).size and every i in 0..bases.size {
      bases[i].has_grown_from((old bases)[i], row, missed, covered, battery)
    }

    centre = panel.outline.centre()
    at = nearest(bases, centre)
    if fits(bases[at].place, centre, centre, battery) {
      bases[at].add(row, panel, obstacles, battery)
    } else {
      prove every base in bases { is_too_far(base.place, panel, battery) } by {
        ground.nearer_is_no_further(bases[at].place, centre, base.place, centre)
        ground.is_as_far_both_ways(bases[at].place, centre)
      }

      out_of_range.push(panel.name)
    }
  }

  out_of_range
}

// A tie goes to the first.
fn nearest(bases: [Base], point: Point) -> Size {
  require not bases.is_empty()
  claim result < bases.size and every i in 0..bases.size {
    (squared_distance(bases[result].place, point), result)
      <= (squared_distance(bases[i].place, point), i)
  }

  bases.find_min_by(base => squared_distance(base.place, point)) else panic("there are bases")
}

// Whether a battery lasts from home to `from`, through a turn, along the line to `to`, and back.
pub fn fits(home: Point, from: Point, to: Point, battery: Battery) -> Bool {
  distance(home, from) + battery.turn.units + distance(from, to) + distance(to, home)
    <= battery.range.units
}

// The panel joins the latest pass if it can, and otherwise starts one.
fn Base.add(edit self, row: Str, panel: Panel, obstacles: Obstacles, battery: Battery) {
  claim every name: Text, label: Label {
    times_named(@passes, name, label)
      == times_named(old @passes, name, label) + Int(name == row and label == panel.name)
  }

  centre = panel.outline.centre()
  if @passes.last() is some(latest)
      and latest.row == row
      and fits(@place, latest.from, centre, battery)
      and not obstacles.block(latest.from, centre) {
    edit pass = @passes[@passes.size - 1]
    pass.panels.push(panel.name)
    pass.to = centre
  } else {
    @passes.push(Line { row, panels: [panel.name], from: centre, to: centre })
  }
}

// ## The terms that the claims use

pub spec fn times_at_bases(bases: [Base], row: Str, label: Label) -> Int {
  bases.sum(base => times_named(base.passes, row, label))
}

// A battery wouldn't last there, through a turn, and back.
pub spec fn is_too_far(home: Point, panel: Panel, battery: Battery) -> Bool {
  2 * distance(home, panel.outline.centre()) + battery.turn.units > battery.range.units
}

// The passes that it had earlier are unchanged, and still come first.
spec fn Base.begins_with(self, earlier: Base) -> Bool {
  earlier.passes.size <= @passes.size and every i, pass in earlier.passes { @passes[i] == pass }
}

// It's the same launch point, and any pass that it has gained is a good one in this row.
pub spec fn Base.has_grown_from(
  self,
  earlier: Base,
  row: Str,
  missed: [Panel],
  covered: [Quad],
  battery: Battery,
) -> Bool {
  @name == earlier.name and @place == earlier.place and every pass in @passes {
    if pass.row == row {
      pass.joins_centres(missed)
        and pass.keeps_clear(covered)
        and fits(@place, pass.from, pass.to, battery)
    } else {
      earlier.passes.has(pass)
    }
  }
}
