import /tests/helpers { leaf }

fn outline(node: Node) -> Text {
  if node.children.is_empty() { return "{node.name}:{node.before}>{node.after}" }
  "{node.name}({node.children.map(child => outline(child)).join(" ")})"
}

test "leaves are gathered under their branches, in order of name" {
  root = build([leaf("food rice", 1, 2), leaf("drinks tea", 3, 4), leaf("food beans", 5, 6)])
  expect outline(root) == "(drinks(tea:3>4) food(beans:5>6 rice:1>2))"
}

test "leaves may lie at different depths, and share a name in different branches" {
  root = build([leaf("other"), leaf("drinks other"), leaf("drinks tea other")])
  expect outline(root) == "(drinks(other:1>1 tea(other:1>1)) other:1>1)"
}

expect outline(build([])) == ":0>0"
expect outline(build([leaf("", 3, 4)])) == ":3>4"

expect build([leaf("a b"), leaf("c"), leaf("a b")]) fails :repeated_path(["a", "b"])
expect build([leaf("a b"), leaf("a")]) fails :leaf_is_also_branch(["a"])
expect build([leaf("a"), leaf("")]) fails :leaf_is_also_branch([])

test "a path may have 1,000 names, and no more" {
  expect build([leaf("a ".repeat(1_000))]) succeeds
  expect build([leaf("a ".repeat(1_001))]) fails :path_too_long(_)
}

test "the figures' magnitudes may add up to the limit, and no more" {
  expect build([leaf("a", max_total - 2, -1), leaf("b", 0, 1)]) succeeds
  expect build([leaf("a", max_total - 2, -1), leaf("b", -1, 1)]) fails :total_too_large
  expect build([leaf("a", Int.min_value(), Int.max_value())]) fails :total_too_large
}

test "a refusal says what's wrong" {
  expect "{InvalidLeaves.repeated_path(["a", "b"])}" == `two leaves have the path ["a", "b"]`
  expect "{InvalidLeaves.leaf_is_also_branch(["a"])}"
    == `["a"] is a leaf, but has other leaves below it`
}
