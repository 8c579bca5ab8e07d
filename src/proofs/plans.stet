// How the claims about one row's runs add up to those about a whole plan.
part of plans

// A run's line is the last one that was found to be clear, as its panels were added.
proof fn line_is_clear(run: Line, row: Row, coverage: Coverage) {
  require is_run_in(run, row, coverage)
  claim run.keeps_clear(coverage.covered_in(row))

  spec missed = coverage.missed_in(row)
  prove every span: Span {
    if span.goes_until_blocked(missed, coverage.covered_in(row)) and follows(run, span, missed) {
      run.keeps_clear(coverage.covered_in(row))
    }
  }
}

proof fn each_missed_panel_is_named_once(
  repeats: [Line],
  spans: [Span],
  name: Str,
  row: Row,
  coverage: Coverage,
) {
  spec missed = coverage.missed_in(row)

  require repeats.size == spans.size
  require every i in 0..spans.size {
    repeats[i].row == name and follows(repeats[i], spans[i], missed)
  }

  require every at in 0..missed.size { spans.count(span => span.includes(at)) == 1 }

  claim names_each_missed_panel(repeats, name, row, coverage)

  if row.has_unique_names() {
    prove every at in 0..missed.size { count_naming(repeats, name, missed[at].name) == 1 } by {
      names_stand_for_positions(repeats, spans, name, missed, at)
    }

    prove every panel in row.panels {
      if coverage.covers(panel.outline) {
        every other in missed { other.name != panel.name }
      } else {
        missed.has(panel)
      }
    }
  }
}

// The runs that name a missed panel are the ones that include its position.
proof fn names_stand_for_positions(
  repeats: [Line],
  spans: [Span],
  name: Str,
  missed: [Panel],
  at: Int,
) {
  require missed.all_distinct(panel => panel.name), 0 <= at < missed.size
  require repeats.size == spans.size
  require every i in 0..spans.size {
    repeats[i].row == name and follows(repeats[i], spans[i], missed)
  }

  claim count_naming(repeats, name, missed[at].name) == spans.count(span => span.includes(at))

  if not spans.is_empty() {
    spec last = spans.size - 1
    names_stand_for_positions(repeats[..last], spans[..last], name, missed, at)

    prove repeats[last].panels.has(missed[at].name) == spans[last].includes(at)
  }
}

// Adding one row's runs settles that row, and makes no difference to any other.
proof fn rows_are_named_apart(earlier: [Line], added: [Line], added_name: Str, coverage: Coverage) {
  require every run in earlier { run.row != added_name }
  require every run in added { run.row == added_name }
  claim every name: Text, row: Row {
    names_each_missed_panel(earlier + added, name, row, coverage) == names_each_missed_panel(
      if name == added_name { added } else { earlier },
      name,
      row,
      coverage,
    )
  }

  prove every name: Text, label: Label {
    count_naming(earlier + added, name, label)
      == if name == added_name {
        count_naming(added, name, label)
      } else {
        count_naming(earlier, name, label)
      }
  }
}

proof fn rows_are_counted_apart(
  rows: SpecMap<(Text, Text), Private<Row>>,
  viewer: Viewer,
  coverage: Coverage,
  key: (Text, Text),
  row: Row,
) {
  require rows.get(key) is some(stored) and identical(viewer.read(stored), some(row))
  claim count_panels(rows, viewer, coverage, true)
    == count_panels(rows.without(key), viewer, coverage, true) + count_in(row, coverage, true)
  claim count_panels(rows, viewer, coverage, false)
    == count_panels(rows.without(key), viewer, coverage, false) + count_in(row, coverage, false)
  claim row.panels.size == count_in(row, coverage, true) + count_in(row, coverage, false)
}
