test nearest_number {
  1_499.9999, 1_000                    => 1
  1_500, 1_000                         => 2
  -2_500, 1_000                        => -3
  -0.4999, 1                           => 0
  1.5, 3                               => 1
  1.4999, 3                            => 0
  800_000_000_000_000, Int.max_value() => 0
}
