import ./water { Move, Water }

fn at(x: Int, y: Int) -> Spot { Spot { x, y } }

// M1 ── V1 ── · ── H1 ── E1, along row 1.
fn straight_line() -> Piping {
  var piping = Piping.new()
  piping.lay(List.filled_by(5, x => at(x, 1)))
  piping.fit(at(0, 1), :town_main)
  piping.fit(at(1, 1), :valve(true))
  piping.fit(at(3, 1), :hose)
  piping.fit(at(4, 1), :machine("boiler"))
  piping
}

fn is_hose_fed(take piping: Piping, moves: [Move]) -> Bool {
  network = Layout.of(piping).network
  Water.new(network).after(moves).fed().has(network.hose)
}

test "a valve divides a line into two pipes" {
  layout = Layout.of(straight_line())
  expect layout.network.links == [Link { label: "V1", from: 0, to: 1 }]
  expect layout.pipes_at(at(1, 1)) == [0, 1] and layout.spots_of(0) == [at(0, 1), at(1, 1)]
  expect is_hose_fed(straight_line(), []) and not is_hose_fed(straight_line(), [Move.shut("V1")])
}

test "a tee joins two pipes, and a crossing doesn't" {
  var piping = straight_line()
  piping.lay([at(2, 0), at(2, 1)])
  piping.fit(at(2, 0), :roof_tank)
  expect is_hose_fed(piping, [Move.shut("V1")])
  piping.lay([at(2, 1), at(2, 2)])
  expect not is_hose_fed(piping, [Move.shut("V1")])
}

test "a one-way valve passes water the way that it points" {
  outlet = each(Direction.east, Direction.west)
  var piping = straight_line()
  piping.fit(at(2, 1), :one_way(outlet))
  expect is_hose_fed(piping, []) == (outlet == :east)
}

test "a valve that's been removed stops nothing, and its label isn't used again" {
  var piping = straight_line()
  piping.remove_fitting("V1")
  expect is_hose_fed(piping, [Move.shut("V1")])
  expect piping.fit(at(2, 1), :valve(true)) == "V2"
}
