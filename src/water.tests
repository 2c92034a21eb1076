import ./network { Link }
import ./samples { Tangle, moves, pipe_count, two_source_line, with_worn }

fn after(text: Str) -> Water { Water.new(two_source_line()).after(moves(text)) }
fn pressurized_after(text: Str) -> List<Pipe> { after(text).pressurized.keys().sorted() }

test "a closed-off section stays pressurized until it's drained" {
  expect pressurized_after("-V2 -V3") == [0, 1, 2, 3, 4]
  expect pressurized_after("-V2 -V3 +D2") == [0, 1, 4]
  expect pressurized_after("-V2 -V3 +D2 -D2") == [0, 1, 4]
}

test "a drain that was shut again before the section was closed off has released nothing" {
  expect not after("+D2 -D2 -V2 -V3").is_hose_safe()
  expect after("+D2 -V2 -V3").is_hose_safe()
}

test "a drain doesn't relieve a pipe that's still fed" {
  expect not after("-V2 +D2").is_hose_safe()
}

test "a drain that's still fed doesn't relieve what's trapped upstream of it" {
  expect pressurized_after("-V2 +D2").has(2)
}

test "a one-way valve keeps the hose from draining backward" {
  expect pressurized_after("-V2 -V3 +D1") == [0, 1, 3, 4]
}

test "stopping a pump cuts it off, but the main can't be stopped" {
  expect after("-V2 -P1 +D2").is_hose_safe()
  expect not after("-M1 -P1 +D2").is_hose_safe()
}

test "trapped pressure spreads into a drained pipe when a valve is opened" {
  expect not after("-P1 -V2 -V3 +D2 -D2 +V3").is_hose_safe()
}

test "a machine is dry once it's cut off, even while its pipe holds pressure" {
  expect after("").dry_machines().is_empty()
  expect after("-V1").dry_machines() == ["E1"]
}

test "a drain gushes while it's open and a source is feeding it" {
  expect after("").gushing_drains().is_empty()
  expect after("+D2 +D1").gushing_drains() == ["D1", "D2"]
  expect after("+D2 +D1 -V2").gushing_drains() == ["D2"]
  expect after("+D2 +D1 -V2 -P1").gushing_drains().is_empty()
}

fn worn_after(label: Str, text: Str, network: Network = two_source_line()) -> Water {
  Water.new(with_worn(network, label)).after(moves(text))
}

test "a trickle leaves a pipe at no pressure only while it can empty, and the hose is never safe" {
  draining = worn_after("V2", "-V2 -V3 +D2")
  expect draining.pressurized.keys().sorted() == [0, 1, 4]
  expect draining.gushing_drains().is_empty() and not draining.is_hose_safe()
  expect draining.after(moves("-D2")).pressurized.size == 5
  expect draining.after(moves("-V1")).is_hose_safe()
}

test "a drain is shut, gushing, trickling or dry, by what reaches it" {
  (text, state) = each(
    ("", DrainState.shut),
    ("+D2", DrainState.gushing),
    ("+D2 -V2 -V3", DrainState.trickling),
    ("+D2 -V2 -V3 -V1", DrainState.dry),
  )
  expect worn_after("V2", text).state_of(Outlet { label: "D2", pipe: 3 }) == state
}

test "a machine that only a trickle reaches has lost its supply" {
  expect worn_after("V1", "-V1").dry_machines() == ["E1"]
}

test "trapped pressure spreads and drains through a worn valve" {
  expect worn_after("V3", "-V2 -V3 -P1 +D2").pressurized.keys().sorted() == [0, 1]
  expect worn_after("C1", "-V2 -V3 +D1").is_hose_safe()
  expect worn_after("C1", "-V2 -V3 -P1 +D2 -D2 +V3").pressurized.has(2)
}

test "a pipe that's closed off while a trickle is draining stays at no pressure" {
  expect worn_after("V1", "-V1 -V3 +D2 -V2").is_hose_safe()
}

test "nothing empties by way of a pipe that's at a source's full pressure" {
  var network = two_source_line()
  network.links.push(Link { label: "C2", from: 3, to: 1, is_one_way: true })
  water = worn_after("V2", "-V2 -V3 +D1", network)
  expect not water.pressurized.has(2) and water.pressurized.has(3)
}

// The model: which pipes water can get to from each pipe, by Warshall's algorithm. It goes through
// the worn valve as if that were open, and never through the pipes in `avoided`.
fn reach_table(network: Network, open: Lineup, avoided: [Pipe] = []) -> List<List<Bool>> {
  var reaches = List.filled_by(pipe_count, from => List.filled_by(pipe_count, to => from == to))
  for link in network.links {
    if avoided.has(link.from) or avoided.has(link.to) { continue }

    if network.worn == link or (not link.is_one_way and open.has(link.label)) {
      reaches[link.from][link.to] = true
      reaches[link.to][link.from] = true
    } else if link.is_one_way {
      reaches[link.from][link.to] = true
    }
  }

  for via in 0..pipe_count {
    for from in 0..pipe_count {
      for to in 0..pipe_count {
        if reaches[from][via] and reaches[via][to] { reaches[from][to] = true }
      }
    }
  }

  reaches
}

fn reached_by_sources(network: Network, open: Lineup) -> List<Pipe> {
  reaches = reach_table(network, open)
  pump = network.sources[1].pipe
  List
    .filled_by(pipe_count, pipe => Size(pipe))
    .filter(pipe => reaches[0][pipe] or (open.has("P1") and reaches[pump][pipe]))
}

test "every move leaves the pressure that a plain model gives" (tangle: Tangle) {
  network = tangle.network()
  var water = Water.new(network)
  for move in tangle.moves() {
    held = water.pressurized.keys()
    water.apply(move)
    fed = reached_by_sources(network, water.open)
    supplied = reached_by_sources(Network { ..network, worn: none }, water.open)
    reaches = reach_table(network, water.open)
    empties = reach_table(network, water.open, avoided: supplied)

    for pipe in 0..pipe_count {
      escapes = network.drains.any(drain => {
        water.open.has(drain.label) and empties[pipe][drain.pipe] and not supplied.has(drain.pipe)
      })

      is_filled = fed.has(pipe) or held.any(from => reaches[from][pipe])
      expect water.pressurized.has(pipe) == (supplied.has(pipe) or (is_filled and not escapes))
      expect water.dry_machines().has("E{pipe}") != supplied.has(pipe)
    }

    expect water.is_hose_safe() != (fed.has(network.hose) or water.pressurized.has(network.hose))
  }
}
