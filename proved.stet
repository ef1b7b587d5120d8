// The package's promises, stated about the calls that a user makes. This file is only here for its
// proofs, and users can't import it.
import ./branches { Factor, Leaf, summarize }
import ./core/hierarchy { Node }
import ./core/plan { Plan, error_of, is_allowed, picks_of, picks_up_to, size_of, unchanged }
import ./core/summary { picks_in }

// The limits are written out, so that a change to them has to be meant.
pub fn only_invalid_leaves_are_refused(leaves: [Leaf], size: Size, factors: [Factor]) {
  claim fails
    == (leaves.sum(leaf => leaf.before.abs() + leaf.after.abs()) > 400_000_000_000_000
      or leaves.any(leaf => leaf.path.size > 1_000)
      or any i, a in leaves {
        any j, b in leaves { i != j and a.path.is_prefix_of(b.path) }
      })

  _ = summarize(leaves, size, factors)
}

pub proof fn stays_within_what_is_allowed(leaves: [Leaf], size: Size, factors: [Factor]) {
  claim if summarize(leaves, size, factors) returns story {
    story.size <= size and every pick in picks_in(story.statements) { factors.has(pick.factor) }
  }

  if hierarchy.build(leaves) returns root {
    prove every chosen: Plan {
      if is_allowed(chosen, root, factors) {
        every pick in picks_of(chosen, root, []) { factors.has(pick.factor) }
      }
    } by {
      picks_are_candidates(chosen, root, [], factors)
    }
  }
}

pub proof fn nothing_fits_better(leaves: [Leaf], size: Size, factors: [Factor], rival: Plan) {
  claim if summarize(leaves, size, factors) returns story and hierarchy.build(leaves) returns root {
    if is_allowed(rival, root, factors) and size_of(rival) <= size {
      story.totals.error.units <= error_of(rival, root, unchanged)
    }
  }
}

pub proof fn more_statements_never_hurt(
  leaves: [Leaf],
  fewer: Size,
  more: Size,
  factors: [Factor],
) {
  require fewer <= more
  claim if summarize(leaves, fewer, factors) returns short
      and summarize(leaves, more, factors) returns long {
    long.totals.error <= short.totals.error
  }
}

pub proof fn no_statement_is_padding(leaves: [Leaf], a: Size, b: Size, factors: [Factor]) {
  claim if summarize(leaves, a, factors) returns short
      and summarize(leaves, b, factors) returns long {
    if short.size < long.size { long.totals.error < short.totals.error }
  }
}

pub proof fn no_change_is_lost_or_invented(leaves: [Leaf], size: Size, factors: [Factor]) {
  claim if summarize(leaves, size, factors) returns story {
    story.totals.explained.units + story.totals.unexplained.units
      == (leaves.sum(leaf => leaf.after) - leaves.sum(leaf => leaf.before)) * 10_000
  }
}

proof fn picks_are_candidates(chosen: Plan, node: Node, path: [Text], factors: [Factor]) {
  require is_allowed(chosen, node, factors)
  claim every pick in picks_of(chosen, node, path) { factors.has(pick.factor) }

  picks_below_are_candidates(chosen.children, node, path, factors, node.children.size)
}

proof fn picks_below_are_candidates(
  plans: [Plan],
  node: Node,
  path: [Text],
  factors: [Factor],
  count: Int,
) {
  require count <= node.children.size and plans.size == node.children.size
  require every i, child in node.children { is_allowed(plans[i], child, factors) }
  claim every pick in picks_up_to(plans, node, path, count) { factors.has(pick.factor) }

  if count > 0 {
    child = node.children[count - 1]
    picks_below_are_candidates(plans, node, path, factors, count - 1)
    picks_are_candidates(plans[count - 1], child, path + [child.name], factors)
  }
}
