// Groups the panels that a survey missed into runs, for the pilot to fly again.
import ./ground { Quad }
import ./layout { Panel }
import ./obstacles { Obstacles }

// The panels of one run, by their positions among the row's missed ones. It stops just before
// `end`.
pub data Span { start: Size, end: Size }

pub spec fn Span.includes(self, position: Int) -> Bool { @start <= position < @end }

// The straight line between the two panels' centres passes through the inside of a covered one.
pub spec fn is_blocked(first: Panel, last: Panel, covered: [Quad]) -> Bool {
  any outline in covered {
    outline.is_crossed(first.outline.centre(), last.outline.centre())
  }
}

// There's a clear line from its first panel to each of the others, and not to the next missed one.
pub spec fn Span.goes_until_blocked(self, missed: [Panel], covered: [Quad]) -> Bool {
  @start < @end <= missed.size
    and (every at in @start + 1..@end { not is_blocked(missed[@start], missed[at], covered) })
    and (@end == missed.size or is_blocked(missed[@start], missed[@end], covered))
}

// `missed` and `covered` are the panels of one row, in its order. Returns a span for each run.
pub fn along(missed: [Panel], covered: [Quad]) -> List<Span> {
  // Every missed panel is in exactly one span, and together they're as long as the missed panels.
  claim every at in 0..missed.size { result.count(span => span.includes(at)) == 1 }
  claim result.sum(span => span.end - span.start) == missed.size

  // The spans are in order, and each goes just as far as it may.
  claim every i in 1..result.size { result[i - 1].end == result[i].start }
  claim every span in result { span.goes_until_blocked(missed, covered) }

  obstacles = Obstacles(covered)
  var spans = List<Span>(), start = 0
  while start < missed.size {
    invariant every at in 0..missed.size {
      spans.count(span => span.includes(at)) == if at < start { 1 } else { 0 }
    }

    from = missed[start].outline.centre()
    var end = start + 1
    while end < missed.size and not obstacles.block(from, missed[end].outline.centre()) {
      invariant every at in start + 1..end { not is_blocked(missed[start], missed[at], covered) }

      end += 1
    }

    spans.push(Span { start, end })
    start = end
  }

  spans
}
