// A plan is what the search works on: a summary in the shape of the tree. This says how its size
// and its error are measured, and when it's the best.
import ./factor { Factor, unchanged }
import ./hierarchy { Leaf, Node, is_reached, is_tree_of, is_under, leaves_met, leaves_up_to }
import ./meaning { Pick, factor_of, pick_at, total_error }

part plan_proofs

// There's a Plan for each Node. Those that have a factor are the statements.
pub data Plan { factor: Factor?, children: List<Plan> }

// Returns how far a node's own figure ended up above what the factor predicts. It's counted in
// ten-thousandths, like a factor, so nothing is rounded.
pub fn miss(node: Node, factor: Factor) -> i128 {
  claim result == exact_miss(node, factor)

  i128(node.after) * 10_000 - i128(node.before) * factor.units
}

// The claims about the search are written in these terms.

// Whether a plan has the shape of this tree, and states only these factors.
pub spec fn is_allowed(candidate: Plan, node: Node, factors: [Factor]) -> Bool {
  (if candidate.factor is some(factor) { factors.has(factor) } else { true })
    and candidate.children.size == node.children.size
    and every i, child in node.children { is_allowed(candidate.children[i], child, factors) }
}

// The number of statements in a plan.
pub spec fn size_of(candidate: Plan) -> Int {
  claim result >= 0

  Int(candidate.factor is not none) + candidate.children.sum(child => size_of(child))
}

// Whether the plan for the subtree at `path` states just what these statements do about its nodes.
pub spec fn agrees(candidate: Plan, node: Node, path: [Text], picks: [Pick]) -> Bool {
  candidate.factor == pick_at(picks, path)?.factor
    and candidate.children.size == node.children.size
    and every i, child in node.children {
      agrees(candidate.children[i], child, path + [child.name], picks)
    }
}

// Lists the statements in the plan for the subtree at `path`, each before those below it.
pub spec fn picks_of(candidate: Plan, node: Node, path: [Text]) -> [Pick] {
  below = picks_up_to(candidate.children, node, path, node.children.size)
  if candidate.factor is some(factor) { [Pick { path, factor }] + below } else { below }
}

// The same, for just a node's first `count` children.
pub spec fn picks_up_to(plans: [Plan], node: Node, path: [Text], count: Int) -> [Pick] {
  if not (0 < count <= min(node.children.size, plans.size)) { return [] }
  child = node.children[count - 1]
  picks_up_to(plans, node, path, count - 1) + picks_of(plans[count - 1], child, path + [child.name])
}

// The sum of how far each leaf is from its prediction, in ten-thousandths. A leaf follows the
// nearest statement at or above it, or else the factor that the subtree inherits.
pub spec fn error_of(candidate: Plan, node: Node, inherited: Factor) -> Int {
  error_up_to(candidate.children, node, candidate.factor else inherited, node.children.size)
}

// The same, for a node that follows `factor`, and just its first `count` children.
pub spec fn error_up_to(plans: [Plan], node: Node, factor: Factor, count: Int) -> Int {
  if not (0 < count <= min(node.children.size, plans.size)) {
    return exact_miss(node, factor).abs()
  }

  error_up_to(plans, node, factor, count - 1)
    + error_of(plans[count - 1], node.children[count - 1], factor)
}

pub spec fn exact_miss(node: Node, factor: Factor) -> Int {
  node.after * 10_000 - node.before * factor.units
}

// Whether a plan has at most `size` statements, no other such plan fits better, and every shorter
// one fits worse.
pub spec fn is_best(chosen: Plan, root: Node, factors: [Factor], size: Int) -> Bool {
  error = error_of(chosen, root, unchanged)
  is_allowed(chosen, root, factors) and size_of(chosen) <= size and every rival: Plan {
    if is_allowed(rival, root, factors) and size_of(rival) <= size {
      rival_error = error_of(rival, root, unchanged)
      if size_of(rival) < size_of(chosen) { error < rival_error } else { error <= rival_error }
    }
  }
}
