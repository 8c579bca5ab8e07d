// How the claims about one row's runs add up to those about a whole plan.
part of plans

// The runs that name a panel are the ones that include its position.
proof fn names_stand_for_positions(
  repeats: [RepeatRun],
  gaps: [Run],
  name: Str,
  row: Row,
  at: Int,
) {
  require row.has_unique_names(), 0 <= at < row.panels.size, repeats.size == gaps.size
  require every i in 0..gaps.size { repeats[i].row == name and repeats[i].follows(gaps[i], row) }
  claim times_named(repeats, name, row.panels[at].name) == gaps.count(gap => gap.includes(at))

  if not gaps.is_empty() {
    spec last = gaps.size - 1
    names_stand_for_positions(repeats[..last], gaps[..last], name, row, at)

    prove repeats[last].panels.has(row.panels[at].name) == gaps[last].includes(at)
  }
}

// Adding one row's runs settles that row, and makes no difference to any other.
proof fn rows_are_named_apart(
  earlier: [RepeatRun],
  added: [RepeatRun],
  added_name: Str,
  covered: Coverage,
) {
  require every run in earlier { run.row != added_name }
  require every run in added { run.row == added_name }
  claim every name: Text, row: Row {
    names_each_missed_panel(earlier + added, name, row, covered) == names_each_missed_panel(
      if name == added_name { added } else { earlier },
      name,
      row,
      covered,
    )
  }

  prove every name: Text, label: Label {
    times_named(earlier + added, name, label)
      == if name == added_name {
        times_named(added, name, label)
      } else {
        times_named(earlier, name, label)
      }
  }
}

proof fn rows_are_counted_apart(
  rows: SpecMap<(Text, Text), Private<Row>>,
  viewer: Viewer,
  covered: Coverage,
  key: (Text, Text),
  row: Row,
) {
  require rows.get(key) is some(stored) and identical(viewer.read(stored), some(row))
  claim count_panels(rows, viewer, covered, true)
    == count_panels(rows.without(key), viewer, covered, true) + count_in(row, covered, true)
  claim count_panels(rows, viewer, covered, false)
    == count_panels(rows.without(key), viewer, covered, false) + count_in(row, covered, false)
  claim row.panels.size == count_in(row, covered, true) + count_in(row, covered, false)
}
