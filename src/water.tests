import ./samples { Tangle, moves, pipe_count, two_source_line }

fn after(text: Str) -> Water { Water.new(two_source_line()).after(moves(text)) }
fn pressurized_after(text: Str) -> List<Pipe> { after(text).pressurized.keys().sorted() }

test "a closed-off section stays pressurized until it's drained" {
  expect pressurized_after("-V2 -V3") == [0, 1, 2, 3, 4]
  expect pressurized_after("-V2 -V3 +D2") == [0, 1, 4]
  expect pressurized_after("-V2 -V3 +D2 -D2") == [0, 1, 4]
}

test "a drain that was shut again before the section was closed off has released nothing" {
  expect not after("+D2 -D2 -V2 -V3").is_hose_safe()
  expect after("+D2 -V2 -V3").is_hose_safe()
}

test "a drain doesn't relieve a pipe that's still fed" {
  expect not after("-V2 +D2").is_hose_safe()
}

test "a drain that's still fed doesn't relieve what's trapped upstream of it" {
  expect pressurized_after("-V2 +D2").has(2)
}

test "a one-way valve keeps the hose from draining backward" {
  expect pressurized_after("-V2 -V3 +D1") == [0, 1, 3, 4]
}

test "stopping a pump cuts it off, but the main can't be stopped" {
  expect after("-V2 -P1 +D2").is_hose_safe()
  expect not after("-M1 -P1 +D2").is_hose_safe()
}

test "trapped pressure spreads into a drained pipe when a valve is opened" {
  expect not after("-P1 -V2 -V3 +D2 -D2 +V3").is_hose_safe()
}

test "a machine is dry once it's cut off, even while its pipe holds pressure" {
  expect after("").dry_machines().is_empty()
  expect after("-V1").dry_machines() == ["E1"]
}

test "a drain gushes while it's open and a source is feeding it" {
  expect after("").gushing_drains().is_empty()
  expect after("+D2 +D1").gushing_drains() == ["D1", "D2"]
  expect after("+D2 +D1 -V2").gushing_drains() == ["D2"]
  expect after("+D2 +D1 -V2 -P1").gushing_drains().is_empty()
}

// The model: which pipes water can get to from each pipe, by Warshall's algorithm.
fn reach_table(network: Network, open: Lineup) -> List<List<Bool>> {
  var reaches = List.filled_by(pipe_count, from => List.filled_by(pipe_count, to => from == to))
  for link in network.links {
    if link.is_one_way {
      reaches[link.from][link.to] = true
    } else if open.has(link.label) {
      reaches[link.from][link.to] = true
      reaches[link.to][link.from] = true
    }
  }

  for via in 0..pipe_count {
    for from in 0..pipe_count {
      for to in 0..pipe_count {
        if reaches[from][via] and reaches[via][to] { reaches[from][to] = true }
      }
    }
  }

  reaches
}

test "every move leaves the pressure that a plain model gives" (tangle: Tangle) {
  network = tangle.network()
  var water = Water.new(network)
  for move in tangle.moves() {
    held = water.pressurized.keys()
    water.apply(move)
    reaches = reach_table(network, water.open)
    fed = List.filled_by(pipe_count, pipe => {
      reaches[0][pipe] or (water.open.has("P1") and reaches[tangle.pump][pipe])
    })

    for pipe in 0..pipe_count {
      escapes = network.drains.any(drain => {
        water.open.has(drain.label) and reaches[pipe][drain.pipe] and not fed[drain.pipe]
      })

      is_trapped = held.any(from => reaches[from][pipe]) and not escapes
      expect water.pressurized.has(pipe) == (fed[pipe] or is_trapped)
    }
  }
}
