// Finds the nearest end of a pass that's still to be flown, without trying them all.
import ./ground { Bounds, Point, squared_distance }
import ./lines { Line }

// `pass` is a position in a base's passes. Its last end is the later one in the row's order.
pub data End { pass: Size, is_last: Bool, place: Point }

// A pass that's just a point has only its first end, since that would win the tie.
pub fn of(passes: [Line]) -> List<End> {
  claim every at in 0..passes.size {
    any end in result { end.pass == at }
  }

  var ends = List<End>()
  for at, pass in passes {
    ends.push(End { pass: at, is_last: false, place: pass.from })
    if pass.to != pass.from { ends.push(End { pass: at, is_last: true, place: pass.to }) }
  }

  ends
}

// Of two ends that are equally near, the one with the lower rank is picked.
fn End.rank(self) -> Int { 2 * @pass + Int(@is_last) }

// The end with the lowest cost is picked.
pub fn End.cost_from(self, from: Point) -> (i128, Int) { (squared_distance(from, @place), @rank()) }

// Ends in nested groups, by where they are. Those of flown passes stay until a search meets them.
// `lowest_rank` spares a search from visiting every end in a tie, and is none once no end is left.
pub type Tree { bounds: Bounds, lowest_rank: Int?, parts: Parts }

type Parts = few(List<End>) | halves(Tree, Tree)

const max_ungrouped = 16

pub fn Tree.new(ends: [End]) -> Tree {
  require not ends.is_empty()
  claim terminates

  bounds = bounds_of(ends)
  parts: Parts = if ends.size <= max_ungrouped {
    :few(copy ends)
  } else {
    is_wide = bounds.east - bounds.west >= bounds.north - bounds.south
    var in_order = copy ends
    in_order.sort_by_int(end => if is_wide { end.place.x.units } else { end.place.y.units })
    middle = in_order.size / 2

    // allow(deep-input): each level halves the ends, so 500,000 need 15 levels
    :halves(Tree(in_order[..middle]), Tree(in_order[middle..]))
  }

  Tree { bounds, lowest_rank: parts.lowest_rank(), parts }
}

fn bounds_of(ends: [End]) -> Bounds {
  require not ends.is_empty()

  Point { x, y } = ends[0].place
  var bounds = Bounds { west: x.units, east: x.units, south: y.units, north: y.units }
  for end in ends {
    bounds.west = min(bounds.west, end.place.x.units)
    bounds.east = max(bounds.east, end.place.x.units)
    bounds.south = min(bounds.south, end.place.y.units)
    bounds.north = max(bounds.north, end.place.y.units)
  }

  bounds
}

fn Parts.lowest_rank(self) -> Int? {
  match self {
    :few(ends) => ends.min_by(end => end.rank())?.rank()
    :halves(first, second) => {
      one = first.lowest_rank else return second.lowest_rank
      min(one, second.lowest_rank else one)
    }
  }
}

// Returns none if every pass has been flown. A pass that's marked as flown has to stay so.
pub fn Tree.nearest(edit self, from: Point, is_flown: [Bool]) -> End? {
  claim if result is some(end) { is_flown.get(end.pass) == false }

  var best: End? = none
  @search(from, is_flown, edit best)
  best
}

fn Tree.search(edit self, from: Point, is_flown: [Bool], edit best: End?) {
  claim best == old best or (best is some(end) and is_flown.get(end.pass) == false)

  least = @least_cost(from) else return
  if best is some(end) and end.cost_from(from) <= least { return }

  match edit @parts {
    :few(ends) => {
      ends.retain(end => not is_flown[end.pass])
      for end in ends {
        if best is not some(other) or end.cost_from(from) < other.cost_from(from) { best = end }
      }
    }
    :halves(first, second) => {
      // Beginning with the likelier half usually rules out the other.
      if second.least_cost(from) is some(cost) and cost < (first.least_cost(from) else cost) {
        second.search(from, is_flown, edit best)
        first.search(from, is_flown, edit best)
      } else {
        first.search(from, is_flown, edit best)
        second.search(from, is_flown, edit best)
      }
    }
  }

  @lowest_rank = @parts.lowest_rank()
}

// No end in here costs less. Returns none if there are none.
fn Tree.least_cost(self, from: Point) -> (i128, Int)? {
  rank = try @lowest_rank
  east = i128(from.x.units - from.x.units.clamp(@bounds.west, @bounds.east))
  north = i128(from.y.units - from.y.units.clamp(@bounds.south, @bounds.north))
  (east * east + north * north, rank)
}
