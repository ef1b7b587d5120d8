// A curve says how well one part of the tree can be explained: curve[k] is its least error with
// exactly k statements. It ends where the part runs out of nodes or k reaches the caller's limit,
// so most curves are short however high that limit is.

pub type Curve = List<i128>

// Returns the curve of two separate parts taken together.
pub fn join(left: [i128], right: [i128], limit: Size) -> Curve {
  require left.size > 0, right.size > 0
  claim result == joined(left, right, limit)

  List.filled_by(min(left.size + right.size - 1, limit + 1), total => {
    share = right_share(left, right, total)
    left[total - share] + right[share]
  })
}

// Returns how many of `total` statements the right part gets when they're shared out best. In a
// tie, it gets as few as possible.
pub fn right_share(left: [i128], right: [i128], total: Size) -> Size {
  require left.size > 0, right.size > 0, total < left.size + right.size - 1
  claim result < right.size and 0 <= total - result < left.size
  claim left[total - result] + right[result] == least_sum(left, right, total, right.size)

  fewest = max(total - (left.size - 1), 0)
  var best = fewest, least = left[total - fewest] + right[fewest]
  for share in fewest + 1..min(total + 1, right.size) {
    invariant fewest <= best < share and least == left[total - best] + right[best]
    invariant least == least_sum(left, right, total, share)

    error = left[total - share] + right[share]
    if error < least { (best, least) = (share, error) }
  }

  best
}

// Returns the number of statements, up to `limit`, that gives the least error. In a tie, it's the
// smaller number.
pub fn best_count(curve: [i128], limit: Size) -> Size {
  require curve.size > 0
  claim result <= limit and result < curve.size
  claim every count, error in curve {
    if count <= limit { curve[result] <= error }
  }

  claim every count in 0..result { curve[result] < curve[count] }

  var best = 0
  for count in 1..min(limit + 1, curve.size) {
    if curve[count] < curve[best] { best = count }
  }

  best
}

// What `join` returns, for proofs.
pub spec fn joined(left: [Int], right: [Int], limit: Int) -> [Int] {
  claim result.size == max(min(left.size + right.size - 1, limit + 1), 0)
  claim every total, error in result { error == least_sum(left, right, total, right.size) }

  range_list(0, min(left.size + right.size - 1, limit + 1))
    .map(total => least_sum(left, right, total, right.size))
}

// The least error of `total` statements, if the right part gets fewer than `end` of them.
pub spec fn least_sum(left: [Int], right: [Int], total: Int, end: Int) -> Int {
  decreases end
  claim every share in 0..end {
    if share < right.size and 0 <= total - share < left.size {
      result <= left[total - share] + right[share]
    }
  }

  share = end - 1
  if share < 0 or total - share >= left.size { return 0 }
  earlier = least_sum(left, right, total, share)
  if share > total or share >= right.size { return earlier }
  error = left[total - share] + right[share]
  if share == 0 or total - share == left.size - 1 { error } else { min(earlier, error) }
}
