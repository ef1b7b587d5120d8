// Makes up two years of sales for 4,000 product lines, and asks for the story in five statements.
import branches { Leaf, Summaries }
import random

// Each department, with its aisles.
const store = [
  "bakery bread cakes pastries rolls",
  "drinks coffee juice soda tea",
  "frozen desserts fish pizza vegetables",
  "household batteries candles paper soap",
  "produce apples berries herbs salad",
]

// What really happened, which the package has to discover from the figures.
table true_percent(department: Str, aisle: Str) -> Int {
  "drinks" | "tea"     => 100
  "drinks" | _         => 50
  "frozen" | _         => 70
  _        | "berries" => 25
  _        | _         => 110
}

fn made_up_sales() -> List<Leaf> {
  var rng = random.new(1), leaves = List<Leaf>()
  for row in store {
    names = row.words().list()
    department = names[0]
    for aisle in names[1..] {
      for line in 1..=200 {
        before = 1_000 + rng.below(9_000)
        noise = rng.below(7) - 3
        after = before * (true_percent(department, aisle) + noise) / 100
        leaves.push(Leaf { path: [department, aisle, "line {line}"], before, after })
      }
    }
  }

  leaves
}

fn main() {
  summaries = Summaries.new(made_up_sales(), 7)
  Console.print("statements        error")
  for size in 0..=summaries.max_statements() {
    error = summaries.best(size).totals.error.to_int(:half_even)
    Console.print("{size.text().pad_start(10)} {error.with_commas().pad_start(12)}")
  }

  story = summaries.best(5)
  Console.print("\n{story}\n\nThe largest misses:")
  for miss in story.misses.first_items(3) { Console.print("  {miss}") }
}
