// When a needless valve can be put back.
part of needless

// Leaving some valves alone doesn't change where the others end up.
proof fn others_end_alike(start: Water, moves: [Move], labels: [Label]) {
  claim every end: Water, other_end: Water, label: Label {
    if start.leads_to(moves, end) and start.leads_to(leaving_alone(labels, moves), other_end) {
      other_end.open.has(label)
        == if labels.has(label) { start.open.has(label) } else { end.open.has(label) }
    }
  }

  last = moves.last() else return
  rest = moves[..moves.size - 1]
  others_end_alike(start, rest, labels)
  if not labels.has(last.label) {
    prove leaving_alone(labels, moves) == leaving_alone(labels, rest) + [last]
  }
}

// If the job is safe with some valves left open, then opening them afterward lets no source in.
proof fn putting_back_feeds_nothing(start: Water, moves: [Move], labels: [Label], spared: Water) {
  require start.leads_to(leaving_alone(labels, moves), spared)

  claim spared.is_hose_live() or can_be_put_back(start, moves, labels)

  if spared.is_hose_live() { return }
  if any label in labels { not start.open.has(label) } { return }

  others_end_alike(start, moves, labels)
  prove every end: Water, open: Lineup {
    if start.leads_to(moves, end)
        and every label in open { end.open.has(label) or labels.has(label) } {
      not is_fed(end.network, open, end.network.hose)
    }
  } by {
    routes_carry_over(end.network, open, spared.open)
  }
}

// Whether these moves only open things, and open nothing that's shut in `widest`.
spec fn opens_within(start: Water, moves: [Move], widest: Lineup) -> Bool {
  (every label in start.open { widest.has(label) })
    and every move in moves { move.opens and widest.has(move.label) }
}

// Pipes that have no pressure, and that nothing else can reach, never get any.
proof fn stays_empty(start: Water, moves: [Move], widest: Lineup, section: Set<Pipe>) {
  require opens_within(start, moves, widest)
  require every pipe in section {
    not start.pressurized.has(pipe) and not is_fed(start.network, widest, pipe)
  }

  require every from: Pipe, to: Pipe {
    if start.network.flows(widest, from, to) and section.has(to) { section.has(from) }
  }

  claim every end: Water {
    if start.leads_to(moves, end) {
      every pipe in section { not end.is_live(pipe) }
    }
  }

  prove every end: Water {
    if start.leads_to(moves, end) {
      every pipe in section { not is_fed(end.network, end.open, pipe) }
    }
  } by {
    routes_carry_over(start.network, end.open, widest)
  }

  if moves.size == 0 { return }

  stays_empty(start, moves[..moves.size - 1], widest, section)
  routes_stay_in(start.network, widest, :downstream, pipe => not section.has(pipe))
  prove every end: Water {
    if start.leads_to(moves, end) {
      every pipe in section { not end.is_live(pipe) }
    }
  } by {
    routes_carry_over(start.network, end.open, widest)
  }
}

// Opening things can't take away the hose's route to a drain that no source will reach.
proof fn stays_drained(start: Water, moves: [Move], widest: Lineup, drain: Outlet) {
  spec network = start.network

  require opens_within(start, moves, widest) and not start.is_hose_live()
  require network.drains.has(drain) and start.open.has(drain.label)
  require network.has_route(start.open, :downstream, network.hose, drain.pipe)
  require not is_fed(network, widest, drain.pipe) and not is_fed(network, widest, network.hose)

  claim makes_safe(start, moves)

  routes_reverse(network, start.open, network.hose, drain.pipe)
  prove every end: Water {
    if start.leads_to(moves, end) { not end.is_hose_live() }
  } by {
    routes_carry_over(network, start.open, end.open)
    routes_carry_over(network, end.open, widest)
  }
}
