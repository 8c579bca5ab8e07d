import ./shapes { panel }

fn order_of(panels: [Panel]) -> Text { Row(panels).panels.map(it => Text(it.name)).join(" ") }

test "panels are put in order along their row, whichever way it runs" {
  expect order_of([panel("c", 9, 0), panel("a", 0, 1), panel("b", 4, -1)]) == "a b c"
  expect order_of([panel("c", 0, 9), panel("a", 1, 0), panel("b", -1, 4)]) == "a b c"
}

test "in a row that's two panels high, each stays beside the one above it" {
  lower = [panel("a", 0, 0), panel("c", 1, 0), panel("e", 5, 0)]
  upper = [panel("f", 5, 2), panel("d", 1, 2), panel("b", 0, 2)]
  expect order_of(lower[..] + upper) == "a b c d e f"
}

test "a row has 1 to 2,000 panels, with different names" {
  expect Row([]) fails :no_panels
  expect Row(List.filled_by(2_000, i => panel("{i}", i, 0))).panels.size == 2_000
  expect Row(List.filled_by(2_001, i => panel("{i}", i, 0))) fails :too_many_panels
  expect Row([panel("a", 0, 0), panel("b", 1, 0), panel("a", 2, 0)]) fails :repeated_name
}
