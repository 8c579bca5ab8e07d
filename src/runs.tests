import ./shapes { panel }

// In the pattern, "#" is a covered panel, and "." is a missed one. The runs are given by their
// positions in the pattern.
fn runs_for(pattern: Str) -> List<(Int, Int)> {
  positions = List.filled_by(pattern.size, at => at)
  missed = positions.filter(at => pattern[at] == '.')
  covered = positions.filter(at => pattern[at] == '#').map(at => panel("{at}", at, 0).outline)
  along(missed.map(at => panel("{at}", at, 0)), covered)
    .map(run => (missed[run.start], missed[run.end - 1] + 1))
}

expect runs_for("####") == []
expect runs_for("....") == [(0, 4)]
expect runs_for(".") == [(0, 1)]
expect runs_for("#..#") == [(1, 3)]
expect runs_for("..#.##...") == [(0, 2), (3, 4), (6, 9)]
