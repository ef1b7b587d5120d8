// Finds the best plan of each size, by dynamic programming.
//
// All that a subtree needs to know about the rest of a plan is the factor that it inherits. So
// `solve` works up from the leaves, with one curve for each candidate factor. Keeping all of those
// curves would take a lot of memory, so it keeps only what's best to state at each node, which is
// the same whatever the node inherits. `best_plan` then works back down. It recomputes a subtree's
// curves for just the factor that the subtree follows, and again only where a statement changes it.
import ./curve { Curve }
import ./factor { Factor, unchanged }
import ./hierarchy { Node }
import ./plan { Plan, error_of, error_up_to, is_allowed, miss, size_of }

part search_proofs

// A factor to state at a node, and the least error that it leaves in the node's subtree.
data Choice { factor: Factor, error: i128 }

// What the search keeps for one Node. stated[k] is the best choice if the node has a statement and
// there are exactly k more below it.
type Solution { stated: List<Choice>, children: List<Solution> }

// A tree that has been solved for plans of up to `limit` statements.
pub type Search {
  pub readonly root: Node,
  pub readonly factors: List<Factor>,
  pub readonly limit: Size,
  solution: Solution,
}
  claim is_solved(@root, @solution, @factors, @limit)

pub fn solve(take root: Node, factors: [Factor], limit: Size) -> Search {
  claim result.root == old root and result.factors == factors and result.limit == limit

  (solution, _) = solve_subtree(root, factors, limit)
  Search { root, factors, limit, solution }
}

// Returns a subtree's solution, and its curve under each factor that it might inherit.
fn solve_subtree(node: Node, factors: [Factor], limit: Size) -> (Solution, List<Curve>) {
  claim is_solved(node, result.0, factors, limit) and result.1.size == factors.size
  claim every i, factor in factors { result.1[i] == curve_of(node, result.0, factor, limit) }

  // For each factor, this is the curve if the node follows it and all statements are further down.
  var following = factors.map(factor => own_curve(node, factor))
  var children = List<Solution>()
  for done, child in node.children {
    invariant children.size == done and following.size == factors.size
    invariant every i, factor in factors {
      following[i] == curve_up_to(node, children, factor, limit, done)
    }

    (solution, curves) = solve_subtree(child, factors, limit)
    following = List.filled_by(factors.size, i => curve.join(following[i], curves[i], limit))
    prove every factor in factors {
      curve_up_to(node, children + [solution], factor, limit, done)
        == curve_up_to(node, children, factor, limit, done)
    } by {
      later_children_are_ignored(node, children, solution, factor, limit, done)
    }

    children.push(solution)
  }

  stated = best_choices(factors, following)
  curves = following.map(silent => with_statement(silent, stated, limit))
  (Solution { stated, children }, curves)
}

fn own_curve(node: Node, factor: Factor) -> Curve { [miss(node, factor).abs()] }

// Returns the best factor for each number of statements. In a tie, it's the one listed first.
fn best_choices(factors: [Factor], following: [Curve]) -> List<Choice> {
  require following.size == factors.size
  claim are_best(result, factors, following, factors.size)

  var best = List<Choice>()
  for i, factor in factors {
    for count, error in following[i] {
      if count == best.size {
        best.push(Choice { factor, error })
      } else if error < best[count].error {
        best[count] = Choice { factor, error }
      }
    }
  }

  best
}

// Returns a subtree's curve, given its curve without a statement at its top.
fn with_statement(silent: [i128], stated: [Choice], limit: Size) -> Curve {
  claim result == lowered(silent, stated, limit)

  List.filled_by(min(max(silent.size, stated.size + 1), limit + 1), count => {
    if should_state(silent, stated, count) { stated[count - 1].error } else { silent[count] }
  })
}

// Whether one of a subtree's `count` statements belongs at its top. In a tie it doesn't, so that a
// statement is no broader than the figures call for.
fn should_state(silent: [i128], stated: [Choice], count: Size) -> Bool {
  1 <= count <= stated.size and (count >= silent.size or stated[count - 1].error < silent[count])
}

// Returns the best plan with at most `size` statements. Of equally good ones, it's the shortest.
pub fn Search.best_plan(self, size: Size) -> Plan {
  require size <= @limit
  claim plan.is_best(result, @root, @factors, size)

  curves = curves_under(@root, @solution, unchanged, @limit)
  errors = with_statement(curves.silent, @solution.stated, @limit)
  count = curve.best_count(errors, size)
  prove every rival: Plan {
    if is_allowed(rival, @root, @factors) and size_of(rival) <= size {
      size_of(rival) < errors.size and errors[size_of(rival)] <= error_of(rival, @root, unchanged)
    }
  } by {
    no_plan_beats_the_curve(rival, @root, @solution, @factors, unchanged, @limit)
  }

  @subtree_plan(@root, @solution, unchanged, curves, count)
}

// The curves of a subtree under one factor, with a Curves for each Node. `silent` is the curve if
// that node has no statement of its own.
data Curves { silent: Curve, children: List<Curves> }

fn curves_under(node: Node, solution: Solution, factor: Factor, limit: Size) -> Curves {
  claim are_curves(result, node, solution, factor, limit)

  var silent = own_curve(node, factor), children = List<Curves>()
  for i, child in node.children {
    invariant silent == curve_up_to(node, solution.children, factor, limit, i)

    below = curves_under(child, solution.children[i], factor, limit)
    next = with_statement(below.silent, solution.children[i].stated, limit)
    silent = curve.join(silent, next, limit)
    children.push(below)
  }

  Curves { silent, children }
}

// The curves of a node that follows one factor, as its children are added one at a time.
// `joined[n]` covers the node and its first n children.
data Joins { children: List<Curve>, joined: List<Curve> }

fn joins_of(node: Node, solution: Solution, factor: Factor, curves: Curves, limit: Size) -> Joins {
  proved require are_curves(curves, node, solution, factor, limit)
  claim are_joins(result, node, solution, factor, limit, node.children.size)

  var joins = Joins { children: [], joined: [own_curve(node, factor)] }
  for i, below in curves.children {
    invariant are_joins(joins, node, solution, factor, limit, i)

    next = with_statement(below.silent, solution.children[i].stated, limit)
    joins.joined.push(curve.join(joins.joined[i], next, limit))
    joins.children.push(next)
  }

  joins
}

// Shares out `count` statements among the children, by undoing the joins from last to first. The
// first n children get `result[n]` of them in all.
fn Joins.share_out(self, count: Size) -> List<Size> {
  claim result.size == @children.size + 1 and result[@children.size] == count
  claim every i in 0..@children.size { is_best_share(self, i, result[i], result[i + 1]) }

  var used = List.filled(@children.size + 1, count)
  for i in reverse 0..@children.size {
    used[i] = used[i + 1] - curve.right_share(@joined[i], @children[i], used[i + 1])
  }

  used
}

// Returns the best plan for a subtree that has exactly `count` statements.
fn Search.subtree_plan(
  self,
  node: Node,
  solution: Solution,
  inherited: Factor,
  take curves: Curves,
  count: Size,
) -> Plan {
  spec errors = curve_of(node, solution, inherited, @limit)
  proved require is_solved(node, solution, @factors, @limit) and count < errors.size
  proved require are_curves(curves, node, solution, inherited, @limit)
  claim is_allowed(result, node, @factors) and size_of(result) == count
  claim error_of(result, node, inherited) == errors[count]

  if not should_state(curves.silent, solution.stated, count) {
    return Plan { factor: none, children: @child_plans(node, solution, inherited, curves, count) }
  }

  // The old curves are dropped here, so that nested statements don't each keep a set.
  factor = solution.stated[count - 1].factor
  curves = curves_under(node, solution, factor, @limit)
  Plan { factor, children: @child_plans(node, solution, factor, curves, count - 1) }
}

// Returns the best plans for the children of a node that follows `factor`, with `count` statements
// among them.
fn Search.child_plans(
  self,
  node: Node,
  solution: Solution,
  factor: Factor,
  take curves: Curves,
  count: Size,
) -> List<Plan> {
  spec errors = curve_up_to(node, solution.children, factor, @limit, node.children.size)
  proved require is_solved(node, solution, @factors, @limit)
  proved require are_curves(curves, node, solution, factor, @limit) and count < errors.size
  claim result.size == node.children.size and result.sum(each => size_of(each)) == count
  claim every i, child in node.children { is_allowed(result[i], child, @factors) }
  claim error_up_to(result, node, factor, result.size) == errors[count]

  joins = joins_of(node, solution, factor, curves, @limit)
  used = joins.share_out(count)
  var plans = List<Plan>()
  for i, below in take curves.children {
    invariant plans.size == i and plans.sum(each => size_of(each)) == used[i]
    invariant error_up_to(plans, node, factor, i) == joins.joined[i][used[i]]

    share = used[i + 1] - used[i]
    plans.push(@subtree_plan(node.children[i], solution.children[i], factor, below, share))
  }

  plans
}
