// Strings a launch point's passes together into flights, each on one battery.
import json { Json }
import ./ends { End, Tree }
import ./ground { Metres, Point, distance }
import ./layout { Label }
import ./lines { Line, is_either_way, times_named }
import ./passes { Base, Battery, Turn }

// `length` counts the way out, the way home and a turn for each pass.
pub data Flight is Json { launch_point: Text, length: Metres, passes: List<Line> }

// The flights are in the order flown.
pub fn from(base: Base, battery: Battery) -> List<Flight> {
  proved require every pass in base.passes { passes.fits(base.place, pass.from, pass.to, battery) }
  claim every flight in result { flight.is_from(base, battery) }
  claim every row: Text, label: Label {
    times_flown(result, row, label) == times_named(base.passes, row, label)
  }

  if base.passes.is_empty() { return [] }

  all = ends.of(base.passes)
  var flights = List<Flight>(), tree = Tree(all), is_flown = List.filled(base.passes.size, false)

  // The tree could find each flight's first end too, but would try every end in a ring around the
  // base, and do so again for each flight.
  in_order = all.sorted_by(end => end.cost_from(base.place))
  for done, first in in_order {
    invariant every end in in_order[..done] { is_flown.get(end.pass) == true }
    invariant every row: Text, label: Label {
      times_flown(flights, row, label) == times_marked(base.passes, is_flown, row, label)
    }

    if not is_flown[first.pass] {
      flights.push(fly(base, first, battery, edit tree, edit is_flown))
    }
  }

  prove every at in 0..is_flown.size { is_flown[at] }
  flights
}

fn fly(base: Base, first: End, battery: Battery, edit tree: Tree, edit is_flown: [Bool]) -> Flight {
  proved require every pass in base.passes { passes.fits(base.place, pass.from, pass.to, battery) }
  proved require is_flown.size == base.passes.size and is_flown.get(first.pass) == false
  claim result.is_from(base, battery)
  claim is_flown.size == base.passes.size and is_flown[first.pass]
  claim every at in 0..is_flown.size {
    if (old is_flown)[at] { is_flown[at] }
  }

  claim every row: Text, label: Label {
    times_marked(base.passes, is_flown, row, label)
      == times_marked(base.passes, old is_flown, row, label)
        + times_named(result.passes, row, label)
  }

  var flown: List<Line> = [beginning_at(first, base.passes)]
  proof fits_either_way(base.place, flown[0], base.passes[first.pass], battery)
  var here = flown[0].to
  var length =
    distance(base.place, flown[0].from) + battery.turn.units + distance(flown[0].from, here)
  proof marking_adds_its_names(base.passes, is_flown, first.pass)
  is_flown[first.pass] = true
  while tree.nearest(here, is_flown) is some(end) {
    invariant not flown.is_empty() and here == flown[flown.size - 1].to
    invariant length == length_out(base.place, flown) + flown.size * battery.turn.units
    invariant length + distance(here, base.place) <= battery.range.units

    pass = beginning_at(end, base.passes)
    longer = length + distance(here, pass.from) + battery.turn.units + distance(pass.from, pass.to)
    if longer + distance(pass.to, base.place) > battery.range.units { break }

    (here, length) = (pass.to, longer)
    proof marking_adds_its_names(base.passes, is_flown, end.pass)
    is_flown[end.pass] = true
    flown.push(pass)
  }

  Flight {
    launch_point: base.name,
    length: Metres.units(length + distance(here, base.place)),
    passes: flown,
  }
}

// The pass, in the direction that it's flown from this end.
fn beginning_at(end: End, passes: [Line]) -> Line {
  claim is_either_way(result, passes[end.pass])
  claim every row: Text, label: Label {
    result.times_naming(row, label) == passes[end.pass].times_naming(row, label)
  }

  pass = passes[end.pass]
  if not end.is_last { return pass }

  Line { row: pass.row, panels: pass.panels.reversed(), from: pass.to, to: pass.from }
}

// ## The terms that the claims use

// It flies some of the base's passes, and its length is right, and within the range.
pub spec fn Flight.is_from(self, base: Base, battery: Battery) -> Bool {
  @launch_point == base.name
    and @is_round_trip(base.place, battery.turn)
    and @length <= battery.range
    and every pass in @passes {
      any given in base.passes { is_either_way(pass, given) }
    }
}

// Its length is that of all its legs, from home and back, plus a turn for each pass.
pub spec fn Flight.is_round_trip(self, home: Point, turn: Turn) -> Bool {
  @passes.last() is some(last)
    and @length.units
      == length_out(home, @passes) + distance(last.to, home) + @passes.size * turn.units
}

// The legs from home to the end of the last pass.
spec fn length_out(home: Point, flown: [Line]) -> Int {
  last = flown.last() else return 0
  earlier = flown[..flown.size - 1]
  start = if earlier.last() is some(pass) { pass.to } else { home }
  length_out(home, earlier) + distance(start, last.from) + distance(last.from, last.to)
}

pub spec fn times_flown(flights: [Flight], row: Str, label: Label) -> Int {
  flights.sum(flight => times_named(flight.passes, row, label))
}

// How often the passes that are marked name this panel.
spec fn times_marked(given: [Line], marks: [Bool], row: Str, label: Label) -> Int {
  range_list(0, given.size).sum(at => {
    if marks.get(at) == true { given[at].times_naming(row, label) } else { 0 }
  })
}

proof fn marking_adds_its_names(given: [Line], marks: [Bool], at: Int) {
  require marks.size == given.size, marks.get(at) == false
  claim every row: Text, label: Label {
    times_marked(given, marks.with_item_at(at, true), row, label)
      == times_marked(given, marks, row, label) + given[at].times_naming(row, label)
  }
}

proof fn fits_either_way(home: Point, pass: Line, given: Line, battery: Battery) {
  require is_either_way(pass, given), passes.fits(home, given.from, given.to, battery)
  claim passes.fits(home, pass.from, pass.to, battery)

  // The trip has the same three legs, whichever way around it's flown.
  ground.is_as_far_both_ways(home, given.from)      // the way out
  ground.is_as_far_both_ways(given.from, given.to)  // the pass
  ground.is_as_far_both_ways(given.to, home)        // the way home
}
