import ./network { Network }
import ./samples { moves, two_source_line, with_worn }

fn proofs_after(text: Str, network: Network = two_source_line()) -> Text {
  water = Water.new(network).after(moves(text))
  ["D1", "D2", "G1", "G2", "V2"].filter(label => proves_hose_dead(water, label)).join(" ")
}

test "a dry drain is proof only if the hose can empty through it" {
  expect proofs_after("-V2 -V3 +D1") == ""
  expect proofs_after("-V2 -V3 +D1 +D2") == "D2"
  expect proofs_after("-V2 +D2") == ""
}

test "the hose's own gauge is proof only once the drain is shut again" {
  expect proofs_after("-V2 -V3") == ""
  expect proofs_after("-V2 -V3 +D2") == "D2"
  expect proofs_after("-V2 -V3 +D2 -D2") == "G2"
  expect proofs_after("-V2 -V3 +D2 -D2 +D1") == "G2"
}

test "the hose can't empty through a gushing drain, so that doesn't spoil the gauge" {
  expect proofs_after("-V2 +D1 -D1 +D2", Network { ..two_source_line(), hose: 2 }) == "G1"
}

test "a trickling drain proves nothing, and nor does the gauge that it holds at zero" {
  network = with_worn(two_source_line(), "V2")
  expect proofs_after("-V2 -V3 +D2", network) == ""
  expect proofs_after("-V2 -V3 +D2 -D2", network) == ""
  expect proofs_after("-V2 -V3 +D2 -V1", network) == "D2"
}
