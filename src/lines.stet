// A straight line over some of a row's missed panels. A repeat plan's runs are these, and so are a
// flight's passes.
import json { Json }
import ./ground { Point, Quad }
import ./layout { Label, Panel }

// `from` and `to` are the centres of the first and last panels.
pub data Line is Json { row: Text, panels: List<Label>, from: Point, to: Point }

// ## The terms that the claims use

// It goes from the centre of its first panel to that of its last.
pub spec fn Line.joins_centres(self, panels: [Panel]) -> Bool {
  not @panels.is_empty()
    and (any first in panels { first.name == @panels[0] and first.outline.centre() == @from })
    and any last in panels {
      last.name == @panels[@panels.size - 1] and last.outline.centre() == @to
    }
}

// A single panel is let off, since its own centre may be inside a covered one.
pub spec fn Line.keeps_clear(self, covered: [Quad]) -> Bool {
  @panels.size < 2 or every outline in covered { not outline.is_crossed(@from, @to) }
}

pub spec fn Line.times_naming(self, row: Str, label: Label) -> Int {
  if @row == row { @panels.count_of(label) } else { 0 }
}

pub spec fn times_named(lines: [Line], row: Str, label: Label) -> Int {
  lines.sum(line => line.times_naming(row, label))
}

pub spec fn is_either_way(line: Line, given: Line) -> Bool {
  line == given
    or (line.row == given.row
      and line.panels == given.panels.reversed()
      and line.from == given.to
      and line.to == given.from)
}

pub proof fn is_as_good_either_way(line: Line, given: Line, panels: [Panel], covered: [Quad]) {
  require is_either_way(line, given), given.joins_centres(panels), given.keeps_clear(covered)
  claim line.joins_centres(panels) and line.keeps_clear(covered)

  // A line crosses the same panels whichever way it's flown.
  prove every outline in covered {
    outline.is_crossed(given.from, given.to) == outline.is_crossed(given.to, given.from)
  } by {
    ground.is_crossed_alike_both_ways(outline, given.from, given.to)
  }
}
