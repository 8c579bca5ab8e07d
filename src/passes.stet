// Shares a survey's missed panels among the launch points, and groups them into straight passes
// that one battery can fly.
import json { Json }
import ./ground { Metres, Point, Quad, distance, squared_distance }
import ./layout { Label, Panel }
import ./obstacles { Obstacles }

// How far one battery flies.
pub type Range = Metres where 0 < it <= 100_000

// `from` and `to` are the centres of the first and last panels.
pub data Pass is Json { row: Text, panels: List<Label>, from: Point, to: Point }

// A launch point, and the passes that are to be flown from it.
pub data Base { name: Text, place: Point, passes: List<Pass> = [] }

// `missed` and `covered` are the panels of one row, in its order. Each missed one goes in a pass of
// the nearest base, or else is out of range. Returns the names of those that are.
pub fn add_row(
  edit bases: [Base],
  row: Str,
  missed: [Panel],
  covered: [Quad],
  range: Range,
) -> List<Label> {
  require not bases.is_empty()

  obstacles = Obstacles(covered)
  var out_of_range = List<Label>()
  for panel in missed {
    centre = panel.outline.centre()
    at = nearest(bases, centre)
    if fits(bases[at].place, centre, centre, range) {
      bases[at].add(row, panel, obstacles, range)
    } else {
      out_of_range.push(panel.name)
    }
  }

  out_of_range
}

// A tie goes to the first.
fn nearest(bases: [Base], point: Point) -> Size {
  require not bases.is_empty()

  bases.find_min_by(base => squared_distance(base.place, point)) else panic("there are bases")
}

// Whether a battery lasts from home to `from`, along the line to `to`, and back.
fn fits(home: Point, from: Point, to: Point, range: Range) -> Bool {
  distance(home, from) + distance(from, to) + distance(to, home) <= range.units
}

// The panel joins the latest pass if it can, and otherwise starts one.
fn Base.add(edit self, row: Str, panel: Panel, obstacles: Obstacles, range: Range) {
  centre = panel.outline.centre()
  if @passes.last() is some(latest)
      and latest.row == row
      and fits(@place, latest.from, centre, range)
      and not obstacles.block(latest.from, centre) {
    edit pass = @passes[@passes.size - 1]
    pass.panels.push(panel.name)
    pass.to = centre
  } else {
    @passes.push(Pass { row, panels: [panel.name], from: centre, to: centre })
  }
}
