// Summarizes how many figures changed as a few statements about the branches of their hierarchy,
// such as "everything up 10%, except drinks down 50%, except tea unchanged".

pub module

import ./core/factor
import ./core/groups
import ./core/hierarchy
import ./core/lines
import ./core/plan
import ./core/reports
import ./core/search
import ./core/totals

part branches_proofs

pub type Leaf = hierarchy.Leaf
pub type InvalidLeaves = hierarchy.InvalidLeaves
pub type Factor = factor.Factor
pub type Amount = totals.Amount
pub type Totals = totals.Totals
pub type Statement = reports.Statement
pub type Miss = reports.Miss
pub type Summary = reports.Summary
pub type Tally = groups.Tally
pub type Group = groups.Group
pub type Side = groups.Side
pub type Bridge = reports.Bridge

// Every 5% from nothing left to doubled, with every 1% from down 25% to up 25%, and then a few
// larger multiples. They're in rising order, so the smaller of two wins a tie.
pub const default_factors: List<Factor> = factor_range(0, 0.7, 0.05)
  + factor_range(0.75, 1.25, 0.01)
  + factor_range(1.3, 2, 0.05)
  + [2.5, 3, 4, 5, 10]

fn factor_range(first: Factor, last: Factor, interval: Factor) -> List<Factor> {
  List.filled_by((last - first).units / interval.units + 1, i => first + interval * i)
}

// Returns the summary with the least error among those that have at most `max_statements`
// statements and use only these factors.
pub fn summarize(
  leaves: [Leaf],
  max_statements: Size,
  factors: [Factor] = default_factors,
) -> Summary fails InvalidLeaves {
  claim succeeds == hierarchy.are_valid(leaves)
  claim if succeeds {
    reports.is_best_summary(result, leaves, factors, max_statements)
  }

  Summaries.new(leaves, max_statements, factors).best(max_statements)
}

// The best summary of each size up to `max_statements`, from one search.
pub type Summaries { solved: search.Search, leaves: ProofOnly<List<Leaf>> }
  // A proof's list has no limit of its own, and these leaves came from a real one.
  claim @leaves.size <= 1 << 48
  claim hierarchy.is_tree_of(@solved.root, [], @leaves)

pub fn Summaries.new(
  leaves: [Leaf],
  max_statements: Size,
  factors: [Factor] = default_factors,
) -> Summaries fails InvalidLeaves {
  claim succeeds == hierarchy.are_valid(leaves)
  claim if succeeds { result.leaves == leaves }
  claim if succeeds {
    result.solved.factors == factors and result.max_statements() == max_statements
  }

  Summaries {
    solved: search.solve(hierarchy.build(leaves), factors, max_statements),
    leaves: proof_only(leaves),
  }
}

pub fn Summaries.max_statements(self) -> Size { @solved.limit }

// Returns the best summary with at most `size` statements. It has fewer if more wouldn't help.
pub fn Summaries.best(self, size: Size) -> Summary {
  require size <= @max_statements()
  claim reports.is_best_summary(result, @leaves, @solved.factors, size)

  chosen = @solved.best_plan(size)
  proof plan.best_plan_has_best_picks(chosen, @solved.root, @leaves, @solved.factors, size)
  reports.summary_of(@solved.root, chosen, @leaves)
}

const default_max_groups = 3

// Returns a report that keeps new and dropped lines apart from the summary of the continuing ones.
// It names up to `max_groups` groups of new lines, and as many again of dropped ones.
pub fn bridge(
  leaves: [Leaf],
  max_statements: Size,
  factors: [Factor] = default_factors,
  max_groups: Size = default_max_groups,
) -> Bridge fails InvalidLeaves {
  claim succeeds == hierarchy.are_valid(leaves)
  claim if succeeds {
    reports.is_true_bridge(result, leaves, factors, max_statements, max_groups)
  }

  Bridges.new(leaves, max_statements, factors, max_groups).best(max_statements)
}

// The bridge for each number of statements up to `max_statements`, from one search.
pub type Bridges {
  like_for_like: Summaries,
  new: Side,
  dropped: Side,
  leaves: ProofOnly<List<Leaf>>,
  max_groups: ProofOnly<Size>,
}
  claim @like_for_like.leaves == lines.of_kind(@leaves, :continuing)
  claim groups.is_true_side(@new, @leaves, :new, @max_groups)
  claim groups.is_true_side(@dropped, @leaves, :dropped, @max_groups)

pub fn Bridges.new(
  leaves: [Leaf],
  max_statements: Size,
  factors: [Factor] = default_factors,
  max_groups: Size = default_max_groups,
) -> Bridges fails InvalidLeaves {
  spec continuing = lines.of_kind(leaves, :continuing)
  claim succeeds == hierarchy.are_valid(leaves)
  claim if succeeds { result.leaves == leaves and result.max_groups == max_groups }
  claim if succeeds {
    result.like_for_like.solved.factors == factors and result.max_statements() == max_statements
  }

  claim if succeeds and Summaries.new(continuing, max_statements, factors) returns alone {
    identical(result.like_for_like, alone)
  }

  var root = hierarchy.build(leaves)
  new = groups.side_of(root, :new, max_groups, proof_only(leaves))
  dropped = groups.side_of(root, :dropped, max_groups, proof_only(leaves))
  lines.keep_continuing(edit root, proof_only([]), proof_only(leaves))
  prove if hierarchy.build(continuing) returns alone { root == alone } by {
    if hierarchy.build(continuing) returns alone {
      hierarchy.tree_is_unique(root, alone, [], continuing)
    }
  }

  like_for_like = Summaries {
    solved: search.solve(root, factors, max_statements),
    leaves: proof_only(continuing),
  }

  Bridges {
    like_for_like,
    new,
    dropped,
    leaves: proof_only(leaves),
    max_groups: proof_only(max_groups),
  }
}

pub fn Bridges.max_statements(self) -> Size { @like_for_like.max_statements() }

// Returns the bridge whose like-for-like part is the best with at most `size` statements.
pub fn Bridges.best(self, size: Size) -> Bridge {
  require size <= @max_statements()
  claim result.like_for_like == @like_for_like.best(size)
  claim reports.is_true_bridge(result, @leaves, @like_for_like.solved.factors, size, @max_groups)

  proof lines.kinds_add_up(@leaves)
  reports.bridge_of(@like_for_like.best(size), @new, @dropped)
}
