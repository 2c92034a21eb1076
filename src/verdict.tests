import ./network { Link }
import ./samples { moves, two_source_line }

fn hazards_after(text: Str) -> List<Hazard> {
  hazards(Water.new(two_source_line()).after(moves(text)))
}

test "each source that still reaches the hose has a route" {
  from_main = Hazard { cause: :source("M1"), route: [3, 2, 1, 0] }
  from_pump = Hazard { cause: :source("P1"), route: [3, 4] }
  expect hazards_after("") == [from_main, from_pump]
  expect hazards_after("-V2") == [from_pump]
  expect hazards_after("-P1 +D2") == [from_main]
}

test "a route to trapped pressure ends where the pressure does" {
  expect hazards_after("-V2 -V3") == [Hazard { cause: :trapped, route: [3, 2] }]
  expect hazards_after("-V2 -V3 +D1") == [Hazard { cause: :trapped, route: [3] }]
}

test "a hose that's cut off and drained has no hazards" {
  expect hazards_after("-V2 -V3 +D2").is_empty()
}

test "a bypass carries pressure round a shut valve" {
  var network = two_source_line()
  network.links.push(Link { label: "C9", from: 0, to: 2, is_one_way: true })
  expect hazards(Water.new(network).after(moves("-V2 -V3 +D2")))
    == [Hazard { cause: :source("M1"), route: [3, 2, 0] }]
}
