// Groups the panels that a survey missed into runs, for the pilot to fly again.
import ./ground { Quad }
import ./layout { Panel }
import ./obstacles { Obstacles }

// Some of a row's missed panels, by their positions among those. It stops just before `end`.
pub data Run { start: Size, end: Size }

pub spec fn Run.includes(self, position: Int) -> Bool { @start <= position < @end }

// The straight line between the two panels' centres passes through the inside of a covered one.
pub spec fn is_blocked(first: Panel, last: Panel, covered: [Quad]) -> Bool {
  any outline in covered {
    outline.is_crossed(first.outline.centre(), last.outline.centre())
  }
}

// There's a clear line from its first panel to each of the others, and not to the next missed one.
pub spec fn Run.goes_until_blocked(self, missed: [Panel], covered: [Quad]) -> Bool {
  @start < @end <= missed.size
    and (every at in @start + 1..@end { not is_blocked(missed[@start], missed[at], covered) })
    and (@end == missed.size or is_blocked(missed[@start], missed[@end], covered))
}

// `missed` and `covered` are the panels of one row, in its order.
pub fn along(missed: [Panel], covered: [Quad]) -> List<Run> {
  // Every missed panel is in exactly one run, and together they're as long as the missed panels.
  claim every at in 0..missed.size { result.count(run => run.includes(at)) == 1 }
  claim result.sum(run => run.end - run.start) == missed.size

  // The runs are in order, and each goes just as far as it may.
  claim every i in 1..result.size { result[i - 1].end == result[i].start }
  claim every run in result { run.goes_until_blocked(missed, covered) }

  obstacles = Obstacles(covered)
  var runs = List<Run>(), start = 0
  while start < missed.size {
    invariant every at in 0..missed.size {
      runs.count(run => run.includes(at)) == if at < start { 1 } else { 0 }
    }

    from = missed[start].outline.centre()
    var end = start + 1
    while end < missed.size and not obstacles.block(from, missed[end].outline.centre()) {
      invariant every at in start + 1..end { not is_blocked(missed[start], missed[at], covered) }

      end += 1
    }

    runs.push(Run { start, end })
    start = end
  }

  runs
}
