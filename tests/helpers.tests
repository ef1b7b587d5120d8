// The leaves and helpers that several test files use.
import branches { Leaf, summarize }

// The path's names are separated by spaces, as in "drinks tea".
pub fn leaf(path: Str, before: Int = 1, after: Int = 1) -> Leaf {
  leaf_at(path.words().map(word => Text(word)), before, after)
}

// For names that may be empty or have spaces in them.
pub fn leaf_at(path: [Text], before: Int, after: Int) -> Leaf { Leaf { path, before, after } }

// Everything is up a tenth, except drinks down by half, except tea unchanged.
pub const shop: List<Leaf> = [
  leaf("food bread", 1_000, 1_103),
  leaf("drinks coffee", 400, 200),
  leaf("drinks juice", 200, 95),
  leaf("drinks tea", 100, 100),
  leaf("soap", 600, 660),
]

// The same shop, with three new lines and a dropped one.
pub const changed_shop = shop + [
  leaf("online books", 0, 500),
  leaf("online music", 0, 300),
  leaf("food cake", 0, 100),
  leaf("drinks cola", 300, 0),
]

// The limit on the figures' magnitudes. It's written out, so that the tests notice if it changes.
pub const max_total = 400_000_000_000_000

// Each leaf's figures before and after, in proportion to the others'.
pub type Shares = List<(i8, i8)> where 1 <= it.size <= 6

// Scales the figures up as far as the limit allows. `path_for` gives the path of each leaf by its
// position.
pub fn leaves_at_the_limit(shares: Shares, path_for: fn(Int) -> List<Text>) -> List<Leaf> {
  whole = shares.sum(((before, after)) => Int(before).abs() + Int(after).abs())
  scale = max_total / max(whole, 1)
  List.filled_by(shares.size, i => leaf_at(path_for(i), scale * shares[i].0, scale * shares[i].1))
}

// Returns the text of the refusal that these leaves have to get.
pub fn refusal(leaves: [Leaf]) -> Text {
  _ = summarize(leaves, 1) catch e { return "{e}" }
  panic("the leaves weren't refused")
}
