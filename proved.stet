// The package's promises, stated about the calls that a user makes. This file is only here for its
// proofs, and users can't import it.
import ./branches {
  Amount, Bridge, Bridges, Factor, Leaf, Side, Statement, Summaries, Summary, Totals, bridge,
  default_factors, summarize,
}
import ./core/groups { is_tally_of, unnamed }
import ./core/hierarchy { has_leaf_under, is_under, leaves_under }
import ./core/lines
import ./core/meaning { Pick, Rival, factor_of, followers, gaps_of, total_error }
import ./core/reports {
  are_side_by_side, are_below, are_totals_of, counts_its_followers, gaps_in, picks_in,
}
import ./core/rounding { Subtotal, Unit, Walk, is_nearest, is_within_one }
import ./core/scale { Scale }

// The limits are written out, so that a change to them has to be meant.
pub fn only_invalid_leaves_are_refused(leaves: [Leaf], size: Size, factors: [Factor]) {
  claim fails
    == (leaves.sum(leaf => leaf.before.abs() + leaf.after.abs()) > 400_000_000_000_000
      or leaves.any(leaf => leaf.path.size > 1_000)
      or any i, a in leaves {
        any j, b in leaves { i != j and a.path.is_prefix_of(b.path) }
      })

  _ = summarize(leaves, size, factors)
}

pub proof fn stays_within_what_is_allowed(leaves: [Leaf], size: Size, factors: [Factor]) {
  claim if summarize(leaves, size, factors) returns story {
    picks = picks_in(story.statements)
    picks.size == story.size
      and story.size <= size
      and every pick in picks { factors.has(pick.factor) }
  }
}

pub proof fn the_error_is_the_real_one(leaves: [Leaf], size: Size, factors: [Factor]) {
  claim if summarize(leaves, size, factors) returns story {
    story.totals.error.units == total_error(picks_in(story.statements), leaves)
  }
}

// The rival is any list of paths and factors.
pub proof fn nothing_fits_better(leaves: [Leaf], size: Size, factors: [Factor], rival: Rival) {
  claim if summarize(leaves, size, factors) returns story {
    if rival.picks.size <= size and every pick in rival.picks { factors.has(pick.factor) } {
      rival_error = total_error(rival.picks, leaves)
      story.totals.error.units <= rival_error
        and if rival.picks.size < story.size { story.totals.error.units < rival_error }
    }
  }
}

pub proof fn more_statements_never_hurt(
  leaves: [Leaf],
  fewer: Size,
  more: Size,
  factors: [Factor],
) {
  require fewer <= more
  claim if summarize(leaves, fewer, factors) returns short
      and summarize(leaves, more, factors) returns long {
    long.totals.error <= short.totals.error
  }

  if summarize(leaves, fewer, factors) returns short {
    nothing_fits_better(leaves, more, factors, Rival { picks: picks_in(short.statements) })
  }
}

pub proof fn no_statement_is_padding(leaves: [Leaf], a: Size, b: Size, factors: [Factor]) {
  claim if summarize(leaves, a, factors) returns short
      and summarize(leaves, b, factors) returns long {
    if short.size < long.size { long.totals.error < short.totals.error }
  }

  if summarize(leaves, a, factors) returns short {
    nothing_fits_better(leaves, b, factors, Rival { picks: picks_in(short.statements) })
  }
}

pub proof fn no_change_is_lost_or_invented(leaves: [Leaf], size: Size, factors: [Factor]) {
  claim if summarize(leaves, size, factors) returns story {
    story.totals.explained.units + story.totals.unexplained.units
      == (leaves.sum(leaf => leaf.after) - leaves.sum(leaf => leaf.before)) * 10_000
  }
}

pub proof fn each_leaf_follows_its_nearest_statement(
  leaves: [Leaf],
  size: Size,
  factors: [Factor],
) {
  claim if summarize(leaves, size, factors) returns story {
    picks = picks_in(story.statements)
    are_totals_of(story.totals, leaves, picks)
      and are_totals_of(story.uncovered, followers(leaves, picks, none), picks)
      and every statement in story.statements { counts_its_followers(statement, leaves, picks) }
  }
}

pub proof fn each_miss_is_listed_once(leaves: [Leaf], size: Size, factors: [Factor]) {
  claim if summarize(leaves, size, factors) returns story {
    is_permutation(gaps_in(story.misses), gaps_of(picks_in(story.statements), leaves))
  }
}

// The promises above all follow from `is_best_summary`, so they hold for each size of one search
// too.
pub proof fn one_search_serves_each_size(
  leaves: [Leaf],
  limit: Size,
  size: Size,
  factors: [Factor],
) {
  require size <= limit
  claim if Summaries.new(leaves, limit, factors) returns all and all.best(size) returns story {
    reports.is_best_summary(story, leaves, factors, size)
  }
}

// These two are about a call that's given no factors.
pub proof fn one_statement_tells_a_whole_percent(leaves: [Leaf], size: Size, percent: Int) {
  require size >= 1, -25 <= percent <= 25
  require every leaf in leaves { leaf.after * 100 == leaf.before * (100 + percent) }
  claim if summarize(leaves, size) returns story { story.totals.error == 0 and story.size <= 1 }

  everything = Pick { path: [], factor: Factor.units((100 + percent) * 100) }
  prove total_error([everything], leaves) == 0
  nothing_fits_better(leaves, size, default_factors, Rival { picks: [everything] })
}

// These 46 are listed apart from the defaults, so that none can be dropped there by mistake.
const coarse_factors: List<Factor> =
  List.filled_by(41, i => Factor.units(i * 500)) + [2.5, 3, 4, 5, 10]

pub proof fn finer_steps_never_hurt(leaves: [Leaf], size: Size) {
  claim if summarize(leaves, size) returns story
      and summarize(leaves, size, coarse_factors) returns rough {
    story.totals.error <= rough.totals.error
  }

  prove every factor in coarse_factors { default_factors.has(factor) }

  if summarize(leaves, size, coarse_factors) returns rough {
    nothing_fits_better(leaves, size, default_factors, Rival { picks: picks_in(rough.statements) })
  }
}

// With these two, each statement is listed once, directly inside the nearest one above it.
pub proof fn outermost_statements_are_apart(story: Summary) {
  claim are_side_by_side(story.statements)
}

pub proof fn exceptions_are_inside_their_statement(statement: Statement) {
  claim are_below(statement.exceptions, statement.path) and are_side_by_side(statement.exceptions)
}

pub proof fn any_path_follows_its_nearest_statement(story: Summary, path: [Text]) {
  claim story.factor_for(path) == factor_of(picks_in(story.statements), path)
}

// The kinds of line are written out here, so that the promises don't rest on the code's own table.
spec fn continuing_in(leaves: [Leaf]) -> [Leaf] {
  leaves.filter(leaf => leaf.before != 0 and leaf.after != 0)
}

spec fn new_in(leaves: [Leaf]) -> [Leaf] {
  leaves.filter(leaf => leaf.before == 0 and leaf.after != 0)
}

spec fn dropped_in(leaves: [Leaf]) -> [Leaf] {
  leaves.filter(leaf => leaf.before != 0 and leaf.after == 0)
}

pub proof fn a_bridge_ends_at_the_total_after(
  leaves: [Leaf],
  size: Size,
  factors: [Factor],
  max_groups: Size,
) {
  claim if bridge(leaves, size, factors, max_groups) returns report {
    totals = report.like_for_like.totals
    report.before == leaves.sum(leaf => leaf.before)
      and report.after == leaves.sum(leaf => leaf.after)
      and (report.before + report.new.change + report.dropped.change) * 10_000
          + totals.explained.units
          + totals.unexplained.units
        == report.after * 10_000
  }
}

// Whether each of these lines is counted once, and no group has a continuing line under its path.
spec fn counts_once(side: Side, its_lines: [Leaf], continuing: [Leaf]) -> Bool {
  is_tally_of(side.count, side.change, its_lines)
    and is_tally_of(side.rest.count, side.rest.change, unnamed(its_lines, side.groups))
    and every i, group in side.groups {
      is_tally_of(group.count, group.change, leaves_under(its_lines, group.path))
        and not has_leaf_under(continuing, group.path)
        and every j, other in side.groups { i == j or not is_under(other.path, group.path) }
    }
}

pub proof fn each_new_or_dropped_line_is_counted_once(
  leaves: [Leaf],
  size: Size,
  factors: [Factor],
  max_groups: Size,
) {
  claim if bridge(leaves, size, factors, max_groups) returns report {
    counts_once(report.new, new_in(leaves), continuing_in(leaves))
      and counts_once(report.dropped, dropped_in(leaves), continuing_in(leaves))
  }

  prove lines.of_kind(leaves, :continuing) == continuing_in(leaves)
  prove lines.of_kind(leaves, :new) == new_in(leaves)
  prove lines.of_kind(leaves, :dropped) == dropped_in(leaves)
}

pub proof fn like_for_like_is_the_summary_of_the_continuing(
  leaves: [Leaf],
  size: Size,
  factors: [Factor],
  max_groups: Size,
) {
  spec continuing = continuing_in(leaves)
  claim if bridge(leaves, size, factors, max_groups) returns report
      and summarize(continuing, size, factors) returns story {
    report.like_for_like == story
  }
}

pub proof fn other_lines_never_alter_like_for_like(
  a: [Leaf],
  b: [Leaf],
  size: Size,
  factors: [Factor],
  max_groups: Size,
) {
  require continuing_in(a) == continuing_in(b)
  claim if bridge(a, size, factors, max_groups) returns first
      and bridge(b, size, factors, max_groups) returns second {
    first.like_for_like == second.like_for_like
  }

  branches.searches_agree(a, b, size, factors, max_groups)
}

// So the promises about a bridge hold for each size of one search too.
pub proof fn one_search_serves_each_bridge(
  leaves: [Leaf],
  limit: Size,
  size: Size,
  factors: [Factor],
  max_groups: Size,
) {
  require size <= limit
  claim if Bridges.new(leaves, limit, factors, max_groups) returns all
      and all.best(size) returns report {
    reports.is_true_bridge(report, leaves, factors, size, max_groups)
  }

  claim if Bridges.new(leaves, limit, factors, max_groups) returns all
      and all.best(size) returns report
      and Summaries.new(continuing_in(leaves), limit, factors) returns alone
      and alone.best(size) returns story {
    report.like_for_like == story
  }
}

// The rest are about the numbers that a report prints, before they're put into words.
pub proof fn without_a_unit_amounts_are_exact(
  totals: Totals,
  walk: Walk,
  row: Amount,
  subtotal: Subtotal,
) {
  claim Scale.exact.balance(totals).explained == totals.explained
    and Scale.exact.balance(totals).unexplained == totals.unexplained
    and Scale.exact.balance(totals).error == totals.error
  claim Scale.exact.walk(walk) == walk
  claim Scale.exact.row(row, subtotal) == row
}

// So all that's claimed in core/rounding.stet, and below, holds for the scale of a text in a unit.
pub proof fn with_a_unit_amounts_are_rounded(
  totals: Totals,
  walk: Walk,
  row: Amount,
  subtotal: Subtotal,
  unit: Unit,
) {
  spec scale = Scale.in_units(unit)
  claim if scale.balance(totals) returns printed { printed == rounding.balance(totals, unit) }
  claim if scale.walk(walk) returns printed { printed == rounding.walk(walk, unit) }
  claim if scale.row(row, subtotal) returns printed { printed == subtotal.row(row, unit) }
}

// `row` is any statement's amount.
pub proof fn a_summary_is_within_one_unit_and_adds_up(story: Summary, row: Amount, unit: Unit) {
  spec exact = story.totals
  claim if rounding.balance(exact, unit) returns printed
      and printed.change() returns change
      and Subtotal { exact: exact.explained, printed: printed.explained }.row(
        row, unit,
      ) returns number {
    change.units == printed.explained.units + printed.unexplained.units
      and is_nearest(change.units, (exact.after - exact.before) * 10_000, unit)
      and is_within_one(printed.explained.units, exact.explained.units, unit)
      and is_within_one(printed.unexplained.units, exact.unexplained.units, unit)
      and is_within_one(printed.error.units, exact.error.units, unit)
      and is_within_one(number.units, row.units, unit)
      and printed.unexplained.units.abs() <= printed.error.units
  }
}

// The like-for-like part is rounded from its own totals alone, and the walk has to agree with it.
pub proof fn a_bridge_is_within_one_unit_and_adds_up(report: Bridge, unit: Unit) {
  claim if rounding.balance(report.like_for_like.totals, unit) returns balance
      and rounding.walk(reports.walk_of(report), unit) returns walk
      and walk.change() returns change
      and walk.after() returns after {
    walk.before.units
          + balance.explained.units
          + balance.unexplained.units
          + walk.new.units
          + walk.dropped.units
        == after.units
      and change.units == after.units - walk.before.units
      and is_within_one(walk.before.units, report.before * 10_000, unit)
      and is_within_one(walk.new.units, report.new.change * 10_000, unit)
      and is_within_one(walk.dropped.units, report.dropped.change * 10_000, unit)
      and is_within_one(after.units, report.after * 10_000, unit)
      and is_within_one(change.units, (report.after - report.before) * 10_000, unit)
  }

  totals = report.like_for_like.totals
  if rounding.balance(totals, unit) returns balance
      and rounding.walk(reports.walk_of(report), unit) returns walk {
    rounding.nearest_number_is_unique(
      balance.explained.units + balance.unexplained.units,
      walk.like_for_like.units,
      (totals.after - totals.before) * 10_000,
      unit,
    )
  }
}
