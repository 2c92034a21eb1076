// Why trying each choice of valves once, with every drain, covers all the jobs from the drawing.
part of fitness

spec fn shuts_then_drains(network: Network, shutting: [Move], draining: [Move]) -> Bool {
  (every move in shutting { not move.opens })
    and every move in draining { move.opens and not network.is_valve_or_pump(move.label) }
}

// Whether some of these moves would turn the lineup `from` into `open`.
spec fn can_line_up(from: Lineup, shutting: [Move], draining: [Move], open: Lineup) -> Bool {
  every label: Label {
    if open.has(label) {
      from.has(label) or draining.has(Move { label, opens: true })
    } else {
      not from.has(label) or shutting.has(Move { label, opens: false })
    }
  }
}

spec fn empties_hose(network: Network, open: Lineup) -> Bool {
  is_drained(network, open, network.hose) and not is_fed(network, open, network.hose)
}

spec fn never_empties_hose(water: Water, shutting: [Move], draining: [Move]) -> Bool {
  every open: Lineup {
    if can_line_up(water.open, shutting, draining, open) { not empties_hose(water.network, open) }
  }
}

proof fn more_drains_empty_it_too(network: Network, open: Lineup, wider: Lineup) {
  require every label in open { wider.has(label) }
  require every label in wider { open.has(label) or not network.is_valve_or_pump(label) }

  claim if empties_hose(network, open) { empties_hose(network, wider) }

  routes_carry_over(network, open, wider)
  routes_carry_over(network, wider, open)
  routes_carry_over(network.sound(), open, wider)
  routes_carry_over(network.sound(), wider, open)
}

// The hose keeps its pressure while she shuts valves, and a drain relieves it only if it's still
// fed.
proof fn stays_live(start: Water, shutting: [Move], draining: [Move], moves: [Move]) {
  spec network = start.network

  require start.is_hose_live() and every drain in network.drains { not start.open.has(drain.label) }
  require never_empties_hose(start, shutting, draining)
  require every at in 0..moves.size {
    if moves[at].opens {
      draining.has(moves[at])
    } else {
      shutting.has(moves[at]) and every earlier in 0..at { not moves[earlier].opens }
    }
  }

  claim every end: Water {
    if start.leads_to(moves, end) { end.is_hose_live() }
  }

  last = moves.last() else return
  rest = moves[..moves.size - 1]
  stays_live(start, shutting, draining, rest)
  prove every earlier: Water, end: Water {
    if start.leads_to(rest, earlier) and end.follows(earlier, last) { end.is_hose_live() }
  } by {
    joins_its_ends(network, end.open, :downstream, Trail { pipes: [network.hose] })
    if last.opens {
      routes_carry_over(network, earlier.open, end.open)
    } else {
      prove earlier.pressurized.has(network.hose)
    }
  }
}
