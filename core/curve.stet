// A curve says how well one part of the tree can be explained: curve[k] is its least error with
// exactly k statements. It ends where the part runs out of nodes or k reaches the caller's limit,
// so most curves are short however high that limit is.

pub type Curve = List<i128>

// Returns the curve of two separate parts taken together.
pub fn join(left: [i128], right: [i128], limit: Size) -> Curve {
  require left.size > 0, right.size > 0

  List.filled_by(min(left.size + right.size - 1, limit + 1), total => {
    share = right_share(left, right, total)
    left[total - share] + right[share]
  })
}

// Returns how many of `total` statements the right part gets when they're shared out best. In a
// tie, it gets as few as possible.
pub fn right_share(left: [i128], right: [i128], total: Size) -> Size {
  require left.size > 0, right.size > 0, total < left.size + right.size - 1

  fewest = max(total - (left.size - 1), 0)
  var best = fewest, least = left[total - fewest] + right[fewest]
  for share in fewest + 1..min(total + 1, right.size) {
    error = left[total - share] + right[share]
    if error < least { (best, least) = (share, error) }
  }

  best
}

// Returns the number of statements, up to `limit`, that gives the least error. In a tie, it's the
// smaller number.
pub fn best_count(curve: [i128], limit: Size) -> Size {
  require curve.size > 0

  var best = 0
  for count in 1..min(limit + 1, curve.size) {
    if curve[count] < curve[best] { best = count }
  }

  best
}
