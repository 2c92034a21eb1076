import ./samples { moves, two_source_line }

test "of two valves in a row, only one is needless" {
  start = Water.new(two_source_line())
  expect among(start, moves("-V1 -V2 -V3 +D2"), ["V1", "V2", "V3"]) == ["V1"]
}
