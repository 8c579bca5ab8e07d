// Strings a launch point's passes together into flights, each on one battery.
import json { Json }
import ./ends { End, Tree }
import ./ground { Metres, distance }
import ./passes { Base, Pass, Range }

// `length` counts the way out and the way home.
pub data Flight is Json { launch_point: Text, length: Metres, passes: List<Pass> }

// The flights are in the order flown. Each of the base's passes has to fit the range by itself.
pub fn from(base: Base, range: Range) -> List<Flight> {
  if base.passes.is_empty() { return [] }

  all = ends.of(base.passes)
  var flights = List<Flight>(), tree = Tree(all), is_flown = List.filled(base.passes.size, false)

  // The tree could find each flight's first end too, but would try every end in a ring around the
  // base, and do so again for each flight.
  for first in all.sorted_by(end => end.cost_from(base.place)) {
    if not is_flown[first.pass] {
      flights.push(fly(base, first, range, edit tree, edit is_flown))
    }
  }

  flights
}

fn fly(base: Base, first: End, range: Range, edit tree: Tree, edit is_flown: [Bool]) -> Flight {
  var flown: List<Pass> = [beginning_at(first, base.passes)]
  var here = flown[0].to
  var length = distance(base.place, flown[0].from) + distance(flown[0].from, here)
  is_flown[first.pass] = true
  while tree.nearest(here, is_flown) is some(end) {
    pass = beginning_at(end, base.passes)
    longer = length + distance(here, pass.from) + distance(pass.from, pass.to)
    if longer + distance(pass.to, base.place) > range.units { break }

    (here, length) = (pass.to, longer)
    is_flown[end.pass] = true
    flown.push(pass)
  }

  Flight {
    launch_point: base.name,
    length: Metres.units(length + distance(here, base.place)),
    passes: flown,
  }
}

// The pass, in the direction that it's flown from this end.
fn beginning_at(end: End, passes: [Pass]) -> Pass {
  pass = passes[end.pass]
  if not end.is_last { return pass }

  Pass { row: pass.row, panels: pass.panels.reversed(), from: pass.to, to: pass.from }
}
