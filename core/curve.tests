expect join([9, 4, 3], [7, 1], 9) == [16, 10, 5, 4]
expect join([9, 4, 3], [7, 1], 1) == [16, 10]
expect join([9], [7], 0) == [16]

test "a part whose first statement gains little still gets two, if the second gains a lot" {
  expect right_share([10, 6, 5], [10, 9, 0], 1) == 0
  expect right_share([10, 6, 5], [10, 9, 0], 2) == 2
}

test "ties go to the left part, and to fewer statements" {
  expect right_share([5, 0], [5, 0], 1) == 0
  expect best_count([9, 4, 4, 6], 3) == 1
}

expect best_count([9, 4, 6, 1], 2) == 1
expect best_count([9, 4, 6, 1], 99) == 3

type Errors = List<u8> where 1 <= it.size <= 6

test "a joined curve has the least sum for each total" (left: Errors, right: Errors, limit: u8) {
  var least = Map<Int, i128>()
  for i, a in left {
    for j, b in right {
      sum = i128(a) + b
      if i + j <= limit { least[i + j] = min(least.get(i + j) else sum, sum) }
    }
  }

  expect join(left.map(a => i128(a)), right.map(b => i128(b)), limit) == least.values()
}
