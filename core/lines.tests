import ./hierarchy { Leaf, build }
import /tests/helpers { leaf }

fn continuing_part(leaves: [Leaf]) -> Node {
  var root = build(leaves)
  keep_continuing(edit root, proof_only([]), proof_only(leaves))
  root
}

test "a line's kind depends on which figures are 0, and not on their signs" {
  figure = each(1, -1)
  expect kind_of(figure, each(1, -1)) == :continuing
  expect kind_of(0, figure) == :new and kind_of(figure, 0) == :dropped
  expect kind_of(0, 0) == :idle
}

test "the other lines are cut out, and so is a branch that they leave bare" {
  continuing = [leaf("food fresh bread", 5, 6), leaf("returns", -1, -2)]
  others = [leaf("food cake", 0, 1), leaf("toys dolls a", 2, 0), leaf("toys kites", 0, 0)]
  expect continuing_part(continuing[..] + others) == build(continuing)
  expect continuing_part(others) == build([])
}

test "a line that's the whole hierarchy is kept only if it's continuing" {
  expect continuing_part([leaf("", 3, 4)]) == build([leaf("", 3, 4)])
  expect continuing_part([each(leaf("", 0, 4), leaf("", 3, 0))]) == build([])
}
