import ./network { Link, Outlet }
import ./samples { Tangle, moves, two_source_line, with_worn }

test "the section reaches back through a one-way valve, and is drained on the hose's side" {
  expect find(two_source_line()) == moves("-V2 -V3 +D2")
}

test "the section reaches back through a worn valve too" {
  expect find(with_worn(two_source_line(), "V2")) == moves("-V1 -V3 +D2")
  expect find(with_worn(two_source_line(), "V3")) == moves("-P1 -V2 +D2")
}

test "a drain beyond a valve is used only if that costs no machine its water" {
  var network = Network { ..two_source_line(), drains: [Outlet { label: "D3", pipe: 4 }] }
  expect find(network) is none
  network.machines.retain(machine => machine.pipe != 4)
  expect find(network) == moves("-P1 -V2 +V3 +D3")
}

test "there's no plan if only one-way valves stand between the main and the hose" {
  var network = two_source_line()
  network.links.push(Link { label: "C9", from: 0, to: 2, is_one_way: true })
  expect find(network) is none
}

test "only the steps that are still needed remain" {
  start = Water.new(two_source_line())
  plan = moves("-V2 -V3 +D2")
  expect remaining(start.after(moves("-P1")), plan) == moves("-V2 +D2")
  expect remaining(start.after(moves("-V1 -P1 +D2 -D2")), plan).is_empty()
}

test "a dry drain that a reopened valve would feed is shut at the end" {
  var network = two_source_line()
  network.links.push(Link { label: "C3", from: 1, to: 5, is_one_way: true })
  network.links.push(Link { label: "C2", from: 3, to: 5, is_one_way: true })
  network.machines = [Outlet { label: "E1", pipe: 5 }]
  network.drains.push(Outlet { label: "D3", pipe: 1 })
  water = Water.new(network).after(moves("-V1 +D3"))
  expect water.gushing_drains().is_empty()
  expect finish(water, moves("-V2 -V3 +D2")) == moves("+V1 -V2 -V3 +D2 -D3")
}

test "the steps end by shutting the drains that would gush, and shut no others" (tangle: Tangle) {
  plan = find(tangle.network()) else return
  water = Water.new(tangle.network()).after(tangle.moves())
  if water.is_hose_safe() { return }

  steps = finish(water, plan)
  others = steps.filter(move => move.opens or not move.label.starts_with("D"))
  expect water.after(others).is_hose_safe()
  expect steps == others + water.after(others).gushing_drains().map(drain => Move.shut(drain))
  expect water.after(steps).is_hose_safe() and water.after(steps).gushing_drains().is_empty()
}

test "of two valves in a row, only one is needless" {
  start = Water.new(two_source_line())
  expect needless(start, moves("-V1 -V2 -V3 +D2"), ["V1", "V2", "V3"]) == ["V1"]
}

test "a plan works whatever was done before it" (tangle: Tangle) {
  plan = find(tangle.network()) else return
  water = Water.new(tangle.network()).after(tangle.moves())
  expect water.after(plan).is_hose_safe()
  expect water.after(remaining(water, plan)).is_hose_safe()
}

test "no safe job keeps a machine running that the plan leaves dry" (tangle: Tangle) {
  plan = find(tangle.network()) else return
  start = Water.new(tangle.network())
  tried = start.after(tangle.moves())
  dry = tried.after(remaining(tried, plan)).dry_machines()
  expect start.after(plan).dry_machines().all(machine => dry.has(machine))
}
