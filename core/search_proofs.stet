// Why the search finds the best plan. No plan beats its subtree's curve, which is proved here, and
// `subtree_plan` builds one that meets it.
part of search

// A subtree's curve, if it inherits this factor.
spec fn curve_of(node: Node, solution: Solution, inherited: Factor, limit: Size) -> [Int] {
  lowered(
    curve_up_to(node, solution.children, inherited, limit, node.children.size),
    solution.stated,
    limit,
  )
}

// The curve of a node that follows `factor`, and its first `count` children.
spec fn curve_up_to(
  node: Node,
  solutions: [Solution],
  factor: Factor,
  limit: Size,
  count: Int,
) -> [Int] {
  if not (0 < count <= min(node.children.size, solutions.size)) {
    return [plan.exact_miss(node, factor).abs()]
  }

  curve.joined(
    curve_up_to(node, solutions, factor, limit, count - 1),
    curve_of(node.children[count - 1], solutions[count - 1], factor, limit),
    limit,
  )
}

// What `with_statement` returns.
spec fn lowered(silent: [Int], stated: [Choice], limit: Size) -> [Int] {
  claim result.size == min(max(silent.size, stated.size + 1), limit + 1)
  claim every count, error in result { error == lowered_at(silent, stated, count) }

  range_list(0, min(max(silent.size, stated.size + 1), limit + 1))
    .map(count => lowered_at(silent, stated, count))
}

spec fn lowered_at(silent: [Int], stated: [Choice], count: Int) -> Int {
  if not (1 <= count <= stated.size) { return silent.get(count) else 0 }
  if count < silent.size {
    min(silent[count], stated[count - 1].error)
  } else {
    stated[count - 1].error
  }
}

// Whether each choice in a subtree's solution is a candidate that leaves the error that it says,
// and no other candidate leaves less.
spec fn is_solved(node: Node, solution: Solution, factors: [Factor], limit: Size) -> Bool {
  solution.children.size == node.children.size
    and (every i, child in node.children { is_solved(child, solution.children[i], factors, limit) })
    and (every factor in factors {
      is_floor(
        solution.stated,
        curve_up_to(node, solution.children, factor, limit, node.children.size),
      )
    })
    and every count, choice in solution.stated {
      errors = curve_up_to(node, solution.children, choice.factor, limit, node.children.size)
      factors.has(choice.factor) and count < errors.size and errors[count] == choice.error
    }
}

// Whether each point of a curve has a choice that's at least as good.
spec fn is_floor(choices: [Choice], errors: [Int]) -> Bool {
  errors.size <= choices.size and every count, error in errors { choices[count].error <= error }
}

// Whether these are the best choices among the first `end` factors.
spec fn are_best(choices: [Choice], factors: [Factor], following: [Curve], end: Int) -> Bool {
  end <= factors.size
    and end <= following.size
    and (every i in 0..end { is_floor(choices, following[i]) })
    and every count, choice in choices {
      any i in 0..end {
        factors[i] == choice.factor
          and count < following[i].size
          and following[i][count] == choice.error
      }
    }
}

// What `curves_under` returns.
spec fn are_curves(
  curves: Curves,
  node: Node,
  solution: Solution,
  factor: Factor,
  limit: Size,
) -> Bool {
  curves.silent == curve_up_to(node, solution.children, factor, limit, node.children.size)
    and curves.children.size == node.children.size
    and node.children.size <= solution.children.size
    and every i, below in curves.children {
      are_curves(below, node.children[i], solution.children[i], factor, limit)
    }
}

// Whether these are the joins for a node's first `count` children.
spec fn are_joins(
  joins: Joins,
  node: Node,
  solution: Solution,
  factor: Factor,
  limit: Size,
  count: Int,
) -> Bool {
  count <= node.children.size
    and count <= solution.children.size
    and joins.children.size == count
    and joins.joined.size == count + 1
    and (every i, errors in joins.children {
      errors == curve_of(node.children[i], solution.children[i], factor, limit)
    })
    and every i, errors in joins.joined {
      errors == curve_up_to(node, solution.children, factor, limit, i)
    }
}

// Whether the best way to spend `through` statements on the children up to child `i` leaves
// `earlier` for those before it.
spec fn is_best_share(joins: Joins, i: Int, earlier: Int, through: Int) -> Bool {
  0 <= i < min(joins.children.size, joins.joined.size)
    and 0 <= earlier < joins.joined[i].size
    and 0 <= through - earlier < joins.children[i].size
    and joins.joined[i][earlier] + joins.children[i][through - earlier]
      == curve.least_sum(joins.joined[i], joins.children[i], through, joins.children[i].size)
}

proof fn no_plan_beats_the_curve(
  rival: Plan,
  node: Node,
  solution: Solution,
  factors: [Factor],
  inherited: Factor,
  limit: Size,
) {
  spec errors = curve_of(node, solution, inherited, limit)

  require is_solved(node, solution, factors, limit)
  require is_allowed(rival, node, factors) and size_of(rival) <= limit

  claim size_of(rival) < errors.size and errors[size_of(rival)] <= error_of(rival, node, inherited)

  no_plans_beat_the_children(
    rival.children,
    node,
    solution,
    factors,
    rival.factor else inherited,
    limit,
    node.children.size,
  )
}

proof fn no_plans_beat_the_children(
  rivals: [Plan],
  node: Node,
  solution: Solution,
  factors: [Factor],
  factor: Factor,
  limit: Size,
  count: Int,
) {
  require is_solved(node, solution, factors, limit)
  require 0 <= count <= node.children.size and rivals.size == node.children.size
  require every i, child in node.children { is_allowed(rivals[i], child, factors) }

  spec size = rivals[..count].sum(rival => size_of(rival))
  spec errors = curve_up_to(node, solution.children, factor, limit, count)

  require size <= limit

  claim size < errors.size and errors[size] <= error_up_to(rivals, node, factor, count)

  if count > 0 {
    last = count - 1
    no_plans_beat_the_children(rivals, node, solution, factors, factor, limit, last)
    no_plan_beats_the_curve(
      rivals[last],
      node.children[last],
      solution.children[last],
      factors,
      factor,
      limit,
    )
  }
}

proof fn later_children_are_ignored(
  node: Node,
  solutions: [Solution],
  later: Solution,
  factor: Factor,
  limit: Size,
  count: Int,
) {
  require count <= solutions.size
  claim curve_up_to(node, solutions + [later], factor, limit, count)
    == curve_up_to(node, solutions, factor, limit, count)

  if count > 0 {
    later_children_are_ignored(node, solutions, later, factor, limit, count - 1)
  }
}
