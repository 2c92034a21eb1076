import ./finishing
import ./network { Link, Outlet }
import ./samples { Tangle, moves, two_source_line, with_worn }

test "the section reaches back through a one-way valve, and is drained on the hose's side" {
  expect textbook_for(two_source_line()) == moves("-V2 -V3 +D2")
}

test "the section reaches back through a worn valve too" {
  expect textbook_for(with_worn(two_source_line(), "V2")) == moves("-V1 -V3 +D2")
  expect textbook_for(with_worn(two_source_line(), "V3")) == moves("-P1 -V2 +D2")
}

test "a drain beyond a valve is used only if that costs no machine its water" {
  var network = Network { ..two_source_line(), drains: [Outlet { label: "D3", pipe: 4 }] }
  expect textbook_for(network) is none
  network.machines.retain(machine => machine.pipe != 4)
  expect textbook_for(network) == moves("-P1 -V2 +V3 +D3")
}

test "there's no textbook job if only one-way valves stand between the main and the hose" {
  var network = two_source_line()
  network.links.push(Link { label: "C9", from: 0, to: 2, is_one_way: true })
  expect textbook_for(network) is none
}

test "the textbook's job works whatever was done before it" (tangle: Tangle) {
  textbook = textbook_for(tangle.network()) else return
  water = Water.new(tangle.network()).after(tangle.moves())
  expect water.after(textbook).is_hose_safe()
  expect water.after(finishing.remaining(water, textbook)).is_hose_safe()
}

test "no safe job keeps a machine running that the textbook leaves dry" (tangle: Tangle) {
  textbook = textbook_for(tangle.network()) else return
  start = Water.new(tangle.network())
  tried = start.after(tangle.moves())
  dry = tried.after(finishing.remaining(tried, textbook)).dry_machines()
  expect start.after(textbook).dry_machines().all(machine => dry.has(machine))
}
