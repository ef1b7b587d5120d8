fn of_leaf(before: Int, after: Int, factor: Factor) -> Totals {
  of_node(Node { name: "", before, after, children: [] }, factor)
}

test "a prediction isn't rounded to whole units" {
  leaf = of_leaf(3, 4, 1.1)
  expect leaf.change() == 1 and leaf.explained == 0.3 and leaf.unexplained == 0.7
}

test "misses in opposite directions cancel in what's unexplained, but not in the error" {
  expect sum(of_leaf(100, 45, 0.5), of_leaf(100, 57, 0.5))
    == Totals { before: 200, after: 102, explained: -100, unexplained: 2, error: 12 }
}

test "no factor explains a figure that started at zero" {
  expect of_leaf(0, 8, 5) == Totals { before: 0, after: 8, explained: 0, unexplained: 8, error: 8 }
}
