import random
import ./shapes { point }

type Count = Int where 1 <= it <= 150
type Width = Int where 1 <= it <= 40

// Tries both ends of every pass in turn, and keeps the first of any that tie.
fn plain_nearest(passes: [Line], from: Point, is_flown: [Bool]) -> End? {
  var best: End? = none
  for at, pass in passes {
    if is_flown[at] { continue }
    for (is_last, place) in [(false, pass.from), (true, pass.to)] {
      if best is some(end) and squared_distance(from, end.place) <= squared_distance(from, place) {
        continue
      }

      best = End { pass: at, is_last, place }
    }
  }

  best
}

// The grid is small, so many ends are equally near, or in the same place.
test "the tree finds what trying every end does, until no pass is left" (
  seed: u64,
  count: Count,
  width: Width,
  height: Width,
) {
  var rng = random.new(seed)
  places = List.filled_by(3 * count, _ => point(rng.below(width) - 9, rng.below(height) - 9))
  passes = List.filled_by(count, i => {
    Line { row: "A", panels: [], from: places[i], to: places[count + i] }
  })

  var tree = Tree(of(passes)), is_flown = List.filled(count, false)
  for from in places[2 * count..] {
    found = tree.nearest(from, is_flown) else panic("a pass is left")
    expect found == plain_nearest(passes, from, is_flown)

    // A flight may go home without flying what it picked, and the next one flies another.
    left = List.filled_by(count, i => i).filter(i => not is_flown[i])
    is_flown[if rng.below(3) > 0 { found.pass } else { left[rng.below(left.size)] }] = true
  }

  expect tree.nearest(point(0, 0), is_flown) is none
}
