test growth {
  1      => "unchanged"
  1.1    => "up 10%"
  1.0001 => "up 0.01%"
  0.875  => "down 12.5%"
  0      => "down 100%"
  -1     => "down 200%"
  21     => "up 2,000%"
}

test signed {
  0            => "0"
  1_000        => "+1,000"
  -0.0001      => "-0.0001"
  -123_456.789 => "-123,456.789"
}

expect place([]) == "everything"
expect place(["drinks", "thé"]) == "drinks / thé"
expect place(["tea\nrice"]) == "tea\u{fffd}rice"

test "only a name that could be misread is quoted" {
  expect place(["beer/wine", `12" pizza`, "everything else"])
    == `beer/wine / 12" pizza / everything else`
  expect place(["Everything", "tea\u{a0}", "and /"]) == "\"Everything\" / \"tea\u{a0}\" / \"and /\""
  expect place([`"best" buys`]) == `"""best"" buys"`
}
