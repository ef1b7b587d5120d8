// What it means for a Summary or a Bridge to be true, in the terms of meaning.stet. The claims on
// those types use these definitions, and so do the promises in proved.stet.
part of reports

// Whether a summary is a true report of the best statements about these leaves. proved.stet draws
// the consequences.
pub spec fn is_best_summary(
  summary: Summary,
  leaves: [Leaf],
  factors: [Factor],
  size: Size,
) -> Bool {
  picks = picks_in(summary.statements)
  meaning.are_best(picks, leaves, factors, size)
    and summary.size == picks.size
    and is_true_summary(summary, leaves)
}

// Whether each number in a summary is what its statements make of these leaves.
spec fn is_true_summary(summary: Summary, leaves: [Leaf]) -> Bool {
  picks = picks_in(summary.statements)
  are_totals_of(summary.totals, leaves, picks)
    and are_totals_of(summary.uncovered, followers(leaves, picks, none), picks)
    and (every statement in summary.statements { counts_its_followers(statement, leaves, picks) })
    and is_permutation(gaps_in(summary.misses), gaps_of(picks, leaves))
}

// Whether a statement's totals are those of the leaves that follow it, and so are its exceptions'.
pub spec fn counts_its_followers(statement: Statement, leaves: [Leaf], picks: [Pick]) -> Bool {
  leader = Pick { path: statement.path, factor: statement.factor }
  are_totals_of(statement.totals, followers(leaves, picks, leader), picks)
    and every exception in statement.exceptions { counts_its_followers(exception, leaves, picks) }
}

// This settles `explained` too, which in any Totals is the rest of the change.
pub spec fn are_totals_of(group: Totals, leaves: [Leaf], picks: [Pick]) -> Bool {
  group.before == leaves.sum(leaf => leaf.before)
    and group.after == leaves.sum(leaf => leaf.after)
    and group.unexplained.units == leaves.sum(leaf => miss_of(picks, leaf))
    and group.error.units == total_error(picks, leaves)
}

pub spec fn gaps_in(misses: [Miss]) -> [Gap] {
  misses.map(each => Gap { path: each.path, units: each.unexplained.units })
}

// Whether these statements are in order of path, and none is at or below another.
pub spec fn are_side_by_side(statements: [Statement]) -> Bool {
  every j, later in statements {
    every i in 0..j {
      statements[i].path < later.path and not is_under(later.path, statements[i].path)
    }
  }
}

pub spec fn are_below(statements: [Statement], path: [Text]) -> Bool {
  every statement in statements {
    is_under(statement.path, path) and statement.path.size > path.size
  }
}

// Lists these statements, each followed by its exceptions.
pub spec fn picks_in(statements: [Statement]) -> [Pick] {
  statements.flat_map(each => picks_within(each))
}

spec fn picks_within(statement: Statement) -> [Pick] {
  [Pick { path: statement.path, factor: statement.factor }]
    + statement.exceptions.flat_map(each => picks_within(each))
}

// Whether what's explained is just what this factor predicts.
spec fn follows(group: Totals, factor: Factor) -> Bool {
  group.explained.units == group.before * (factor.units - 10_000)
}

// Whether the statements and the leaves outside them account for all of the whole.
spec fn adds_up(whole: Totals, uncovered: Totals, statements: [Statement]) -> Bool {
  whole.explained.units
      == uncovered.explained.units + statements.sum(each => explained_within(each))
    and whole.unexplained.units
      == uncovered.unexplained.units + statements.sum(each => unexplained_within(each))
}

// These three cover a statement and all that's nested in it.
spec fn count_within(statement: Statement) -> Int {
  1 + statement.exceptions.sum(each => count_within(each))
}

spec fn explained_within(statement: Statement) -> Int {
  statement.totals.explained.units + statement.exceptions.sum(each => explained_within(each))
}

spec fn unexplained_within(statement: Statement) -> Int {
  statement.totals.unexplained.units + statement.exceptions.sum(each => unexplained_within(each))
}

// Whether a bridge is a true report of these leaves. proved.stet draws the consequences.
pub spec fn is_true_bridge(
  bridge: Bridge,
  leaves: [Leaf],
  factors: [Factor],
  size: Size,
  max_groups: Size,
) -> Bool {
  bridge.before == leaves.sum(leaf => leaf.before)
    and bridge.after == leaves.sum(leaf => leaf.after)
    and is_best_summary(bridge.like_for_like, of_kind(leaves, :continuing), factors, size)
    and is_true_side(bridge.new, leaves, :new, max_groups)
    and is_true_side(bridge.dropped, leaves, :dropped, max_groups)
}
