// 0 ─V1─ 1 ─C1►─ 2, with V2 straight from 0 to 2.
fn triangle() -> Network {
  Network {
    hose: 1,
    links: [
      Link { label: "V1", from: 0, to: 1 },
      Link { label: "C1", from: 1, to: 2, is_one_way: true },
      Link { label: "V2", from: 0, to: 2 },
    ],
  }
}

fn routes_in_triangle(open: [Label], way: Way, start: Pipe) -> List<List<Pipe>> {
  triangle().routes(Set.of(open), way, [start]).values()
}

test "a shut valve stops water" { expect routes_in_triangle([], :downstream, 0) == [[0]] }

test "an open valve passes water both ways" {
  expect routes_in_triangle(["V2"], :downstream, 0) == [[0], [0, 2]]
  expect routes_in_triangle(["V2"], :downstream, 2) == [[2], [2, 0]]
}

test "a one-way valve passes water only forward" {
  expect routes_in_triangle([], :downstream, 1) == [[1], [1, 2]]
  expect routes_in_triangle(["C1"], :downstream, 2) == [[2]]
  expect routes_in_triangle([], :upstream, 2) == [[2], [2, 1]]
  expect routes_in_triangle([], :upstream, 1) == [[1]]
}

test "a worn valve passes water both ways, whichever kind it is" {
  hand = Network { ..triangle(), worn: triangle().links[0] }
  expect hand.routes(Set(), :downstream, [1]).values() == [[1], [1, 0], [1, 2]]
  expect hand.routes(Set(), :upstream, [1]).values() == [[1], [1, 0]]

  one_way = Network { ..triangle(), worn: triangle().links[1] }
  expect one_way.routes(Set(), :downstream, [2]).values() == [[2], [2, 1]]
  expect one_way.sound().routes(Set(), :downstream, [2]).values() == [[2]]
}

test "the shorter way round a loop is found" {
  expect routes_in_triangle(["V1", "V2"], :downstream, 0) == [[0], [0, 1], [0, 2]]
}

test "labels are in order of letter, and then of number" {
  expect ["T1", "D10", "P2", "D2", "M1", "P1"].sorted_by(label => label_order(label))
    == ["D2", "D10", "M1", "P1", "P2", "T1"]
}
