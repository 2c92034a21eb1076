import ./network { Link, Outlet }
import ./samples { Tangle, moves, two_source_line }
import ./textbook { textbook_for }

test "only the steps that are still needed remain" {
  start = Water.new(two_source_line())
  textbook = moves("-V2 -V3 +D2")
  expect remaining(start.after(moves("-P1")), textbook) == moves("-V2 +D2")
  expect remaining(start.after(moves("-V1 -P1 +D2 -D2")), textbook).is_empty()
}

test "a dry drain that putting a valve back would feed is shut at the end" {
  var network = two_source_line()
  network.links.push(Link { label: "C3", from: 1, to: 5, is_one_way: true })
  network.links.push(Link { label: "C2", from: 3, to: 5, is_one_way: true })
  network.machines = [Outlet { label: "E1", pipe: 5 }]
  network.drains.push(Outlet { label: "D3", pipe: 1 })
  water = Water.new(network).after(moves("-V1 +D3"))
  expect water.gushing_drains().is_empty()
  expect finish(water, moves("-V2 -V3 +D2")) == moves("+V1 -V2 -V3 +D2 -D3")
}

test "the steps end by shutting the drains that would gush, and shut no others" (tangle: Tangle) {
  textbook = textbook_for(tangle.network()) else return
  water = Water.new(tangle.network()).after(tangle.moves())
  if water.is_hose_safe() { return }

  steps = finish(water, textbook)
  others = steps.filter(move => move.opens or not move.label.starts_with("D"))
  expect water.after(others).is_hose_safe()
  expect steps == others + water.after(others).gushing_drains().map(drain => Move.shut(drain))
  expect water.after(steps).is_hose_safe() and water.after(steps).gushing_drains().is_empty()
}
