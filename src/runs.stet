// Groups the panels that a survey missed into runs, for the pilot to fly again.
import ./coverage { Coverage }
import ./layout { Row }

// Neighbouring panels, by their positions in a row. It stops just before `end`.
pub data Run { start: Size, end: Size }

pub spec fn Run.includes(self, position: Int) -> Bool { @start <= position < @end }

// It has only missed panels, and goes on until a covered one or the end of the row, at both ends.
pub spec fn Run.is_gap_in(self, row: Row, coverage: Coverage) -> Bool {
  @start < @end <= row.panels.size
    and (every at in @start..@end { not coverage.covers(row.panels[at].outline) })
    and (@start == 0 or coverage.covers(row.panels[@start - 1].outline))
    and (@end == row.panels.size or coverage.covers(row.panels[@end].outline))
}

pub fn along(row: Row, coverage: Coverage) -> List<Run> {
  // Every panel is either covered or in exactly one run.
  claim every at, panel in row.panels {
    result.count(run => run.includes(at)) == if coverage.covers(panel.outline) { 0 } else { 1 }
  }

  // The pilot is never sent on an empty run, past the row's end, or over a panel that's covered.
  claim every run in result { run.start < run.end <= row.panels.size }
  claim every run in result {
    every at in run.start..run.end { not coverage.covers(row.panels[at].outline) }
  }

  // The runs are in order, and no two could be flown as one.
  claim every i in 1..result.size { result[i - 1].end < result[i].start }

  // No run stops short, and together they're as long as the missed panels.
  claim every run in result { run.is_gap_in(row, coverage) }
  claim result.sum(run => run.end - run.start)
    == row.panels.count(panel => not coverage.covers(panel.outline))

  var runs = List<Run>()
  for at, panel in row.panels {
    invariant runs.sum(run => run.end - run.start)
      == row.panels[..at].count(earlier => not coverage.covers(earlier.outline))
    invariant every run in runs {
      (run.start == 0 or coverage.covers(row.panels[run.start - 1].outline))
        and (run.end == at or coverage.covers(row.panels[run.end].outline))
    }

    invariant at == 0
      or coverage.covers(row.panels[at - 1].outline)
      or (runs.last() is some(last) and last.end == at)
    invariant every i in 0..runs.size - 1 { runs[i].end < at }
    invariant every run in runs { run.start < run.end <= at }
    invariant every i in 0..row.panels.size {
      runs.count(run => run.includes(i))
        == if i >= at or coverage.covers(row.panels[i].outline) { 0 } else { 1 }
    }

    if coverage.covers(panel.outline) { continue }
    if runs.last() is some(last) and last.end == at {
      runs[runs.size - 1].end = at + 1
    } else {
      runs.push(Run { start: at, end: at + 1 })
    }
  }

  runs
}
