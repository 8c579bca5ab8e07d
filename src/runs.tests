import ./coverage { Shot }
import ./shapes { panel }

// In the pattern, "#" is a panel that has a sharp picture, and "." is one that has none.
fn runs_for(pattern: Str) -> List<(Int, Int)> {
  panels = List.filled_by(pattern.size, i => panel("{i}", i, 0))
  var shots = List<Shot>()
  for at, mark in pattern.bytes {
    if mark == '#' {
      shots.push(Shot { footprint: panels[at].outline, sharpness: 1 })
    }
  }

  along(Row(panels), Coverage(shots, 1)).map(run => (Int(run.start), Int(run.end)))
}

expect runs_for("####") == []
expect runs_for("....") == [(0, 4)]
expect runs_for(".") == [(0, 1)]
expect runs_for("#..#") == [(1, 3)]
expect runs_for("..#.##...") == [(0, 2), (3, 4), (6, 9)]
