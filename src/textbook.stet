// The textbook way to make a hose safe: shut the nearest sound valves all round it, and open a
// drain.
part lemmas/textbook

import ./network { Lineup, Link, Network, Outlet, Pipe, routes_reverse, routes_stay_in }
import ./water { Move, Water, is_fed, makes_safe }

pub spec fn always_works(network: Network, moves: [Move]) -> Bool {
  every start: Water {
    if identical(start.network, network) { makes_safe(start, moves) }
  }
}

// Returns moves that make the hose safe whatever was done before them, so some may change nothing.
// They take water only from machines that would lose it whichever valves were shut, and never open
// a cross-tie to save one. Returns none if the nearest route to each drain would cost more machines
// than that, or can't be cut off.
pub fn textbook_for(network: Network) -> List<Move>? {
  require network.has_unique_labels()

  claim if result is some(moves) { always_works(network, moves) }

  start = Water.new(network)
  unavoidable = start.after(try cut_off(network, [network.hose])).dry_machines()
  every_valve = Set.of(network.links.map(link => link.label))
  ways_out = network.routes(every_valve, :downstream, [network.hose])
  for pipe, route in ways_out {
    drain = network.drains.first_where(drain => drain.pipe == pipe) else continue
    shut = cut_off(network, route) else continue
    opened = open_between(network, route)
    proof textbook_works(network, every_valve, route, drain, shut, opened)
    moves = shut + opened + [Move.open(drain.label)]
    end = start.after(moves)
    if end.is_hose_safe() and end.dry_machines() == unavoidable { return moves }
  }

  none
}

// Nothing can stop a one-way valve or a worn one, so whatever feeds these pipes through one is cut
// off with them.
fn cut_off(network: Network, pipes: [Pipe]) -> List<Move>? {
  claim if result is some(moves) { cuts_off(network, moves, pipes) }

  section = network.reached(Set(), :upstream, pipes)
  sources = network.sources.filter(source => section.has(source.pipe))
  if sources.any(source => not source.is_pump) { return none }

  boundary = network.links.filter(
    link => not link.is_one_way and section.has(link.from) != section.has(link.to)
  )
  moves = sources.map(pump => Move.shut(pump.label)) + boundary.map(valve => Move.shut(valve.label))
  prove every open: Lineup {
    if every move in moves { not open.has(move.label) } {
      every pipe in pipes { not is_fed(network, open, pipe) }
    }
  } by {
    section_is_unfed(network, open, section)
  }

  moves
}

fn open_between(network: Network, pipes: [Pipe]) -> List<Move> {
  claim opens_up(network, result, pipes)

  inner = network.links.filter(
    link => not link.is_one_way and pipes.has(link.from) and pipes.has(link.to)
  )
  inner.map(valve => Move.open(valve.label))
}
