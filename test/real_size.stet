// Runs large, wide and deep hierarchies through the built package. Each has a story planted in it,
// which the summary has to tell with no error and no more statements.
import branches { Leaf, Statement, Summary }
import ./paths { down }

fn check(name: Str, leaves: [Leaf], max_statements: Size, planted: Int) -> Summary {
  summary = branches.summarize(leaves, max_statements)
  if summary.size != planted or summary.totals.error != 0 {
    panic("{name}: expected {planted} statements and no error, but got:\n{summary}")
  }

  if "{summary}".lines().size != planted + 1 { panic("{name}: a statement wasn't printed") }
  if summary.text_in_units(1_000).lines().size != planted + 1 {
    panic("{name}: a statement wasn't printed in thousands")
  }

  for each in leaves {
    if summary.factor_for(each.path).units != each.after * 100 {
      panic("{name}: {each.path} follows the wrong statement")
    }
  }

  summary
}

fn depth_of(statements: [Statement]) -> Int {
  statements.map(statement => 1 + depth_of(statement.exceptions)).max() else 0
}

// A leaf that ends up at this percent of its figure before.
fn scaled_leaf(path: [Text], percent: Int) -> Leaf { Leaf { path, before: 100, after: percent } }

fn main() {
  large = List.filled_by(100_000, i => {
    percent = if i < 100 { 100 } else if i < 10_000 { 50 } else { 110 }
    scaled_leaf(["department {i / 10_000}", "aisle {i / 100}", "line {i}"], percent)
  })

  _ = check("large", large, 5, 3)

  // Every tenth leaf needs a statement of its own.
  wide = List.filled_by(4_000, i => scaled_leaf(["line {i}"], if i % 10 == 0 { 50 } else { 110 }))
  _ = check("wide", wide, 500, 401)

  // The paths are as long as they may be, and the factor changes at every 100th level.
  deep =
    List.filled_by(1_000, depth => { scaled_leaf(down(depth) + ["here"], 105 + 5 * (depth / 100)) })

  _ = check("deep", deep, 20, 10)

  // Each level has a new factor. With two leaves there, naming both is as short as nesting.
  alternating = List.filled_by(2_000, i => {
    scaled_leaf(down(i / 2) + ["here {i % 2}"], 50 + 100 * (i / 2 % 2))
  })

  _ = check("alternating", alternating, 1_000, 1_000)

  // With three, every statement has to be an exception to the last.
  nested = List.filled_by(3_000, i => {
    scaled_leaf(down(i / 3) + ["here {i % 3}"], 50 + 100 * (i / 3 % 2))
  })

  depth = depth_of(check("nested", nested, 1_000, 1_000).statements)
  if depth != 1_000 { panic("nested: the statements only go {depth} deep") }
}
