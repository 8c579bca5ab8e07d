// How the claims about one row's runs add up to those about a whole plan.
part of plans

// A run's line is the last one that was found to be clear, as its panels were added.
proof fn line_is_clear(run: RepeatRun, row: Row, covered: Coverage) {
  require run.is_run_in(row, covered)
  claim run.keeps_clear(row, covered)

  prove every panel in row.panels {
    if covered.covers(panel.outline) { covered_in(row, covered).has(panel.outline) }
  }

  spec missed = missed_in(row, covered)
  prove every span: Run {
    if span.goes_until_blocked(missed, covered_in(row, covered))
        and run.follows(span, missed)
        and run.panels.size >= 2 {
      every outline in covered_in(row, covered) { not outline.is_crossed(run.from, run.to) }
    }
  } by {
    prove not runs.is_blocked(missed[span.start], missed[span.end - 1], covered_in(row, covered))
  }
}

proof fn each_missed_panel_is_named_once(
  repeats: [RepeatRun],
  spans: [Run],
  name: Str,
  row: Row,
  covered: Coverage,
) {
  spec missed = missed_in(row, covered)

  require repeats.size == spans.size
  require every i in 0..spans.size {
    repeats[i].row == name and repeats[i].follows(spans[i], missed)
  }

  require every at in 0..missed.size { spans.count(span => span.includes(at)) == 1 }

  claim names_each_missed_panel(repeats, name, row, covered)

  if row.has_unique_names() {
    prove every at in 0..missed.size { times_named(repeats, name, missed[at].name) == 1 } by {
      names_stand_for_positions(repeats, spans, name, missed, at)
    }

    prove every panel in row.panels {
      if covered.covers(panel.outline) {
        every other in missed { other.name != panel.name }
      } else {
        missed.has(panel)
      }
    }
  }
}

// The runs that name a missed panel are the ones that include its position.
proof fn names_stand_for_positions(
  repeats: [RepeatRun],
  spans: [Run],
  name: Str,
  missed: [Panel],
  at: Int,
) {
  require missed.all_distinct(panel => panel.name), 0 <= at < missed.size
  require repeats.size == spans.size
  require every i in 0..spans.size {
    repeats[i].row == name and repeats[i].follows(spans[i], missed)
  }

  claim times_named(repeats, name, missed[at].name) == spans.count(span => span.includes(at))

  if not spans.is_empty() {
    spec last = spans.size - 1
    names_stand_for_positions(repeats[..last], spans[..last], name, missed, at)

    prove repeats[last].panels.has(missed[at].name) == spans[last].includes(at)
  }
}

// Adding one row's runs settles that row, and makes no difference to any other.
proof fn rows_are_named_apart(
  earlier: [RepeatRun],
  added: [RepeatRun],
  added_name: Str,
  covered: Coverage,
) {
  require every run in earlier { run.row != added_name }
  require every run in added { run.row == added_name }
  claim every name: Text, row: Row {
    names_each_missed_panel(earlier + added, name, row, covered) == names_each_missed_panel(
      if name == added_name { added } else { earlier },
      name,
      row,
      covered,
    )
  }

  prove every name: Text, label: Label {
    times_named(earlier + added, name, label)
      == if name == added_name {
        times_named(added, name, label)
      } else {
        times_named(earlier, name, label)
      }
  }
}

proof fn rows_are_counted_apart(
  rows: SpecMap<(Text, Text), Private<Row>>,
  viewer: Viewer,
  covered: Coverage,
  key: (Text, Text),
  row: Row,
) {
  require rows.get(key) is some(stored) and identical(viewer.read(stored), some(row))
  claim count_panels(rows, viewer, covered, true)
    == count_panels(rows.without(key), viewer, covered, true) + count_in(row, covered, true)
  claim count_panels(rows, viewer, covered, false)
    == count_panels(rows.without(key), viewer, covered, false) + count_in(row, covered, false)
  claim row.panels.size == count_in(row, covered, true) + count_in(row, covered, false)
}
