// Finds the best plan of each size, by dynamic programming.
//
// All that a subtree needs to know about the rest of a plan is the factor that it inherits. So
// `solve` works up from the leaves, with one curve for each candidate factor. Keeping all of those
// curves would take a lot of memory, so it keeps only what's best to state at each node, which is
// the same whatever the node inherits. `best_plan` then works back down, and recomputes the few
// curves that it needs.
import ./curve { Curve }
import ./hierarchy { Node }
import ./plan { Factor, Plan, miss, unchanged }

// A factor to state at a node, and the least error that it leaves in the node's subtree.
data Choice { factor: Factor, error: i128 }

// What the search keeps for one Node. stated[k] is the best choice if the node has a statement and
// there are exactly k more below it.
pub type Solution { stated: List<Choice>, children: List<Solution> }

// Solves a tree for plans of up to `limit` statements.
pub fn solve(root: Node, factors: [Factor], limit: Size) -> Solution {
  solve_subtree(root, factors, limit).0
}

// Also returns the subtree's curve under each factor that it might inherit.
fn solve_subtree(node: Node, factors: [Factor], limit: Size) -> (Solution, List<Curve>) {
  // For each factor, this is the curve if the node follows it and all statements are further down.
  var following = factors.map(factor => own_curve(node, factor))
  var children = List<Solution>()
  for child in node.children {
    (solution, curves) = solve_subtree(child, factors, limit)
    for i in 0..factors.size { following[i] = curve.join(following[i], curves[i], limit) }
    children.push(solution)
  }

  stated = best_choices(factors, following)
  curves = following.map(silent => with_statement(silent, stated, limit))
  (Solution { stated, children }, curves)
}

fn own_curve(node: Node, factor: Factor) -> Curve { [miss(node, factor).abs()] }

// Returns the best factor for each number of statements. In a tie, it's the one listed first.
fn best_choices(factors: [Factor], following: [Curve]) -> List<Choice> {
  var best = List<Choice>()
  for i, factor in factors {
    for count, error in following[i] {
      if count == best.size {
        best.push(Choice { factor, error })
      } else if error < best[count].error {
        best[count] = Choice { factor, error }
      }
    }
  }

  best
}

// Returns a subtree's curve, given its curve without a statement at its top.
fn with_statement(silent: [i128], stated: [Choice], limit: Size) -> Curve {
  List.filled_by(min(max(silent.size, stated.size + 1), limit + 1), count => {
    if should_state(silent, stated, count) { stated[count - 1].error } else { silent[count] }
  })
}

// Whether one of a subtree's `count` statements belongs at its top. In a tie it doesn't, so that a
// statement is no broader than the figures call for.
fn should_state(silent: [i128], stated: [Choice], count: Size) -> Bool {
  1 <= count <= stated.size and (count >= silent.size or stated[count - 1].error < silent[count])
}

// Returns the best plan with at most `size` statements. Of equally good ones, it's the shortest.
pub fn best_plan(root: Node, solution: Solution, limit: Size, size: Size) -> Plan {
  count = curve.best_count(subtree_curve(root, solution, unchanged, limit), size)
  subtree_plan(root, solution, unchanged, limit, count)
}

fn subtree_curve(node: Node, solution: Solution, inherited: Factor, limit: Size) -> Curve {
  var silent = own_curve(node, inherited)
  for i, child in node.children {
    silent = curve.join(silent, subtree_curve(child, solution.children[i], inherited, limit), limit)
  }

  with_statement(silent, solution.stated, limit)
}

// The curves of a node that follows one factor, as its children are added one at a time.
// `joined[n]` covers the node and its first n children.
data Steps { children: List<Curve>, joined: List<Curve> }

fn steps_of(node: Node, solution: Solution, factor: Factor, limit: Size) -> Steps {
  var steps = Steps { children: [], joined: [own_curve(node, factor)] }
  for i, child in node.children {
    next = subtree_curve(child, solution.children[i], factor, limit)
    steps.joined.push(curve.join(steps.joined[i], next, limit))
    steps.children.push(next)
  }

  steps
}

// Returns how many of `count` statements each child gets, by undoing the joins from last to first.
fn Steps.shares(self, count: Size) -> List<Size> {
  var shares = List<Size>.filled(@children.size, 0), left = count
  for i in reverse 0..@children.size {
    shares[i] = curve.right_share(@joined[i], @children[i], left)
    left -= shares[i]
  }

  shares
}

// Returns the best plan for a subtree that has exactly `count` statements.
fn subtree_plan(
  node: Node,
  solution: Solution,
  inherited: Factor,
  limit: Size,
  count: Size,
) -> Plan {
  silent = steps_of(node, solution, inherited, limit)
  if not should_state(silent.joined[node.children.size], solution.stated, count) {
    children = child_plans(node, solution, inherited, limit, silent.shares(count))
    return Plan { factor: none, children }
  }

  factor = solution.stated[count - 1].factor
  shares = steps_of(node, solution, factor, limit).shares(count - 1)
  Plan { factor, children: child_plans(node, solution, factor, limit, shares) }
}

fn child_plans(
  node: Node,
  solution: Solution,
  factor: Factor,
  limit: Size,
  shares: [Size],
) -> List<Plan> {
  var plans = List<Plan>()
  for i, child in node.children {
    plans.push(subtree_plan(child, solution.children[i], factor, limit, shares[i]))
  }

  plans
}
