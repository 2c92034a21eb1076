import ./network { Outlet }
import ./samples { moves, two_source_line, with_worn }

test "keeping half of the machines supplied is enough only if a valve is worn" {
  worn = with_worn(two_source_line(), "V2")
  expect keeps_enough_machines(Water.new(two_source_line()).after(moves("-V2 -V3")))
  expect not keeps_enough_machines(Water.new(two_source_line()).after(moves("-V1 -V3")))
  expect keeps_enough_machines(Water.new(worn).after(moves("-V1 -V3")))
  expect not keeps_enough_machines(Water.new(worn).after(moves("-V1 -P1")))
}

test "a true drawing isn't misleading, even if its only drain is beyond a shut cross-tie" {
  var network = Network { ..two_source_line(), drains: [Outlet { label: "D3", pipe: 5 }] }
  network.links.push(Link { label: "V9", from: 3, to: 5 })
  expect textbook_for(network) == moves("-V2 -V3 +V9 +D3")
  expect not can_make_safe(Water.new(network), moves("-V2 -V3"), moves("+D3"))
  expect not is_misleading(network, network)
}
