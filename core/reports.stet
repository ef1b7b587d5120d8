// The two reports that a caller reads: a Summary, and a Bridge that has one inside it. Only a
// type's own module can make its values or give it methods, so the code for that is in parts of
// this one.
import ./factor { Factor, unchanged }
import ./groups { Side, is_true_side }
import ./hierarchy { Leaf, Node, is_tree_of, is_under, leaves_met, leaves_under, leaves_up_to }
import ./lines { of_kind }
import ./meaning {
  Gap, Pick, factor_of, followers, gaps_of, miss_of, nearest_pick, pick_at, total_error,
}
import ./plan { Plan, agrees, picks_of, size_of }
import ./rounding { Balance, Subtotal, Walk }
import ./scale { Scale }
import ./totals { Amount, Totals }
import ./wording

part assembly, printing, report_meaning, assembly_proofs, nesting_proofs

// Says that the leaves at or below `path` were multiplied by `factor`, apart from the exceptions.
// An empty path means everything.
pub type Statement {
  pub readonly path: List<Text>,
  pub readonly factor: Factor,
  // Covers the leaves that follow this statement, and so leaves out its exceptions.
  pub readonly totals: Totals,
  pub readonly exceptions: List<Statement>,
}
  claim follows(@totals, @factor)
  claim are_side_by_side(@exceptions) and are_below(@exceptions, @path)

// A leaf that the summary doesn't get exactly right. `unexplained` is positive if it ended up
// higher than the summary says.
pub data Miss { path: List<Text>, unexplained: Amount }

pub type Summary {
  // The outermost statements, in order of path.
  pub readonly statements: List<Statement>,
  // The number of statements, including all of their exceptions.
  pub readonly size: Int,
  // Covers every leaf.
  pub readonly totals: Totals,
  // Covers the leaves that follow no statement, which are taken as unchanged.
  pub readonly uncovered: Totals,
  // The largest come first, whether they're too high or too low.
  pub readonly misses: List<Miss>,
}
  claim @size == @statements.sum(statement => count_within(statement))
  claim are_side_by_side(@statements)
  claim follows(@uncovered, unchanged)
  claim adds_up(@totals, @uncovered, @statements)
  claim @totals.unexplained.units == @misses.sum(each => each.unexplained.units)
  claim @misses.sorted((a, b) => a.unexplained.units.abs() > b.unexplained.units.abs())

pub Statement is Equal
pub Summary is Equal

// Returns the factor of the nearest statement at or above `path`, or 1 if there's none.
pub fn Summary.factor_for(self, path: [Text]) -> Factor {
  claim result == factor_of(picks_in(@statements), path)

  factor_among(@statements, path, unchanged)
}

fn factor_among(statements: [Statement], path: [Text], inherited: Factor) -> Factor {
  proved require are_side_by_side(statements)
  claim result == (nearest_pick(picks_in(statements), path)?.factor else inherited)

  for i, statement in statements {
    if path.first_items(statement.path.size) == statement.path {
      proof nearest_pick_is_within(statements, i, path)
      return factor_among(statement.exceptions, path, statement.factor)
    }
  }

  proof no_pick_is_above(statements, path)
  inherited
}

pub type Bridge {
  // These two cover every line.
  pub readonly before: Int,
  pub readonly after: Int,
  // The summary of the continuing lines alone.
  pub readonly like_for_like: Summary,
  pub readonly new: Side,
  pub readonly dropped: Side,
}
  claim (@before + @new.change + @dropped.change) * 10_000
      + @like_for_like.totals.explained.units
      + @like_for_like.totals.unexplained.units
    == @after * 10_000

pub Bridge is Equal

// The whole change, which is exactly the like-for-like change plus the new and the dropped.
pub fn Bridge.change(self) -> Int {
  claim result * 10_000
    == @like_for_like.totals.explained.units
      + @like_for_like.totals.unexplained.units
      + (@new.change + @dropped.change) * 10_000

  @after - @before
}
