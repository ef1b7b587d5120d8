// Why the statements are nested as their paths are, and why going down through them finds the
// nearest one.
part of reports

// Whether these statements are all under a node's first `count` children.
spec fn are_from_children(statements: [Statement], node: Node, path: [Text], count: Int) -> Bool {
  are_below(statements, path) and every statement in statements {
    0 < count <= node.children.size and statement.path[path.size] <= node.children[count - 1].name
  }
}

// The children are in order of name, so their statements come out in order of path.
proof fn later_statements_follow(
  earlier: [Statement],
  later: [Statement],
  node: Node,
  chosen: Plan,
  inherited: Factor,
  path: [Text],
  leaves: [Leaf],
  picks: [Pick],
  i: Int,
) {
  require is_visit(node, chosen, inherited, path, leaves, picks) and 0 <= i < node.children.size
  require are_side_by_side(earlier) and are_from_children(earlier, node, path, i)
  require are_side_by_side(later)
    and every statement in later { is_under(statement.path, path + [node.children[i].name]) }
  claim are_side_by_side(earlier + later) and are_from_children(earlier + later, node, path, i + 1)

  prove every a in earlier { a.path[path.size] < node.children[i].name }
}

proof fn exceptions_stay_below(statement: Statement) {
  claim every pick in picks_in(statement.exceptions) {
    is_under(pick.path, statement.path) and pick.path.size > statement.path.size
  }

  prove every exception in statement.exceptions {
    every pick in picks_within(exception) {
      is_under(pick.path, statement.path) and pick.path.size > statement.path.size
    }
  } by {
    exceptions_stay_below(exception)
  }
}

proof fn no_pick_is_above(statements: [Statement], path: [Text]) {
  require every statement in statements { not is_under(path, statement.path) }
  claim nearest_pick(picks_in(statements), path) is none
}

// If a path is under one of these statements, the others make no difference to it.
proof fn nearest_pick_is_within(statements: [Statement], i: Int, path: [Text]) {
  require are_side_by_side(statements) and 0 <= i < statements.size

  spec statement = statements[i]
  spec top = Pick { path: statement.path, factor: statement.factor }
  spec inside = picks_in(statement.exceptions)

  require is_under(path, statement.path)

  claim nearest_pick(picks_in(statements), path) == (nearest_pick(inside, path) else top)

  earlier = picks_in(statements[..i])
  later = picks_in(statements[i + 1..])
  prove picks_in(statements) == earlier + ([top] + inside) + later

  // The statements are side by side, so no other one covers this path.
  prove every j, other in statements { j == i or not is_under(path, other.path) }
  no_pick_is_above(statements[..i], path)
  no_pick_is_above(statements[i + 1..], path)

  // An exception that covers the path is nearer than its statement.
  exceptions_stay_below(statement)
  nearest_pick_of_both([top], inside, path)
  nearest_pick_of_both(earlier, [top] + inside, path)
  nearest_pick_of_both(earlier + ([top] + inside), later, path)
}

proof fn nearest_pick_of_both(a: [Pick], b: [Pick], path: [Text]) {
  decreases path.size
  claim nearest_pick(a + b, path) == match (nearest_pick(a, path), nearest_pick(b, path)) {
    (some(first), some(second)) => if first.path.size >= second.path.size {
      nearest_pick(a, path)
    } else {
      nearest_pick(b, path)
    }
    (some(_), none) => nearest_pick(a, path)
    (none, _) => nearest_pick(b, path)
  }

  if not path.is_empty() { nearest_pick_of_both(a, b, path[..path.size - 1]) }
}
