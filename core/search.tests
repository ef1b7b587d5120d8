fn leaf_node(name: Str, before: Int, after: Int) -> Node {
  Node { name, before, after, children: [] }
}

fn branch_node(name: Str, children: [Node]) -> Node { Node { name, before: 0, after: 0, children } }

fn statements(node: Node, chosen: Plan) -> List<Text> {
  var found = List<Text>()
  if chosen.factor is some(factor) {
    found.push("{node.name}={factor.text().without_trailing_zeros()}")
  }

  for i, child in node.children { found.append(statements(child, chosen.children[i])) }
  found
}

fn best(root: Node, factors: [Factor], size: Size) -> Text {
  statements(root, solve(root, factors, 9).best_plan(size)).join(" ")
}

const shop_tree = branch_node("all", [
  leaf_node("bread", 1_000, 1_100),
  branch_node("drinks", [
    leaf_node("coffee", 400, 200),
    leaf_node("juice", 200, 100),
    leaf_node("tea", 100, 100),
  ]),
  leaf_node("rice", 600, 660),
])

test "each statement that's allowed goes where it helps most" {
  factors: List<Factor> = [0.5, 1, 1.1]
  expect best(shop_tree, factors, 0) == ""
  expect best(shop_tree, factors, 1) == "drinks=0.5"
  expect best(shop_tree, factors, 2) == "all=1.1 drinks=0.5"
  expect best(shop_tree, factors, 3) == "all=1.1 drinks=0.5 tea=1"
  expect best(shop_tree, factors, 9) == "all=1.1 drinks=0.5 tea=1"
}

test "the best pair of statements needn't include the best single one" {
  root = branch_node("all", [leaf_node("a", 100, 200), leaf_node("b", 90, 270)])
  expect best(root, [2, 3], 1) == "all=2"
  expect best(root, [2, 3], 2) == "a=2 b=3"
}

test "no statement is made if there's no factor that helps" {
  expect best(shop_tree, [], 3) == ""
  expect best(shop_tree, [1, 7], 3) == ""
}

test "a tie goes to the narrower statement, and to the factor that's listed first" {
  root = branch_node("all", [branch_node("drinks", [leaf_node("tea", 100, 150)])])
  expect best(root, [1.4, 1.6], 1) == "tea=1.4"
  expect best(root, [1.6, 1.4], 1) == "tea=1.6"
}
