import ./network { Link, Network, Outlet, Source }
import ./samples { moves, two_source_line }

// M1 0 ─V1─ 1 ─V2─ 2 ─C1►─ 3 ─V3─ 4 P1
//                 hose   drains
fn drained_past_one_way(drains: Str) -> Network {
  Network {
    ..two_source_line(),
    hose: 2,
    drains: drains.words().map(label => Outlet { label, pipe: 3 }),
  }
}

fn reason_for(label: Str, steps: Str, network: Network) -> Reason? {
  Reason.of(Water.new(network), moves(steps), label)
}

test "a step keeps a source from the hose, or else from its drain" {
  network = drained_past_one_way("D1")
  expect reason_for("V2", "-V2 -V3 +D1", network)
    == Reason { to_shut: "V2", source: "M1", drain: none }
  expect reason_for("V3", "-V2 -V3 +D1", network)
    == Reason { to_shut: "V3", source: "P1", drain: "D1" }
  expect reason_for("P1", "-V2 -P1 +D1", network)
    == Reason { to_shut: "P1", source: "P1", drain: "D1" }
}

test "the first source and the first drain are named, by letter and then by number" {
  var network = drained_past_one_way("D10 D3 D2")
  network.sources = ["T1", "P10", "P2", "P3"].map(label => Source { label, pipe: 4 })
  expect reason_for("V3", "-V3 +D10 +D3 +D2", network)
    == Reason { to_shut: "V3", source: "P2", drain: "D2" }
}

test "a stopped pump isn't named" {
  var network = drained_past_one_way("D1")
  network.sources.push(Source { label: "T1", pipe: 4 })
  expect reason_for("V3", "-P1 -V2 -V3 +D1", network)?.source == "T1"
}

test "a drain isn't named unless the hose empties through it" {
  // D1 stays shut, D2 is beyond V3, D3 gushes whatever she does, and D4 is behind a shut valve.
  var network = drained_past_one_way("D1 D5")
  network.links.push(Link { label: "C2", from: 2, to: 0, is_one_way: true })
  network.links.push(Link { label: "V4", from: 3, to: 5 })
  network.drains += [
    Outlet { label: "D2", pipe: 4 },
    Outlet { label: "D3", pipe: 0 },
    Outlet { label: "D4", pipe: 5 },
  ]
  expect reason_for("V3", "+D2 +D3 +D4 -V2 -V3 +D5", network)?.drain == "D5"
}

test "shutting a gushing drain does nothing for the hose" {
  var network = two_source_line()
  network.drains.push(Outlet { label: "D3", pipe: 0 })
  expect Reason.of(Water.new(network).after(moves("+D3")), moves("-V2 -V3 +D2 -D3"), "D3") is none
}
