// Why the textbook plan works, and when a needless valve can be opened again.
part of plan

spec fn is_between(link: Link, pipes: [Pipe]) -> Bool {
  pipes.has(link.from) and pipes.has(link.to)
}

// Whether these moves keep every source from the pipes, and shut nothing that lies between them.
spec fn cuts_off(network: Network, moves: [Move], pipes: [Pipe]) -> Bool {
  stays_outside = every move in moves {
    is_pump = any source in network.sources { source.label == move.label }
    is_valve = any link in network.links {
      link.label == move.label and not is_between(link, pipes)
    }

    not move.opens and (is_pump or is_valve)
  }

  stays_outside and every open: Lineup {
    if every move in moves { not open.has(move.label) } {
      every pipe in pipes { not is_fed(network, open, pipe) }
    }
  }
}

// Whether these moves open all the hand valves between the pipes, and do nothing else.
spec fn opens_up(network: Network, moves: [Move], pipes: [Pipe]) -> Bool {
  stays_inside = every move in moves {
    move.opens
      and any link in network.links { link.label == move.label and is_between(link, pipes) }
  }

  stays_inside and every link in network.links {
    if not link.is_one_way and is_between(link, pipes) {
      any move in moves { move.label == link.label }
    }
  }
}

proof fn section_is_unfed(network: Network, open: Lineup, section: Set<Pipe>) {
  require every from: Pipe, to: Pipe {
    if network.flows(open, from, to) and section.has(to) { section.has(from) }
  }

  require every source in network.sources {
    if section.has(source.pipe) { source.is_pump and not open.has(source.label) }
  }

  claim every pipe in section { not is_fed(network, open, pipe) }

  routes_stay_in(network, open, :downstream, pipe => not section.has(pipe))
}

proof fn plan_works(
  network: Network,
  every_valve: Lineup,
  route: List<Pipe>,
  drain: Outlet,
  shut: [Move],
  opened: [Move],
) {
  require network.has_unique_labels() and network.drains.has(drain)
  require network.leads(every_valve, :downstream, route, network.hose, drain.pipe)
  require cuts_off(network, shut, route) and opens_up(network, opened, route)

  spec moves = shut + opened + [Move { label: drain.label, opens: true }]

  claim always_works(network, moves)

  // No step undoes another, so each valve in the plan ends up where the plan puts it.
  prove every a in shut {
    a.label != drain.label and every b in opened { a.label != b.label }
  }

  prove every start: Water, end: Water {
    if identical(start.network, network) and start.leads_to(moves, end) { not end.is_hose_live() }
  } by {
    // So the route to the drain is cut off from every source, and is open all the way.
    prove every pipe in route { not is_fed(network, end.open, pipe) }
    prove every move in opened { end.open.has(move.label) }
    prove network.is_route(end.open, :downstream, route)
    routes_reverse(network, end.open, network.hose, drain.pipe)
  }
}

// Leaving some valves alone doesn't change where the others end up.
proof fn others_end_alike(start: Water, moves: [Move], labels: [Label]) {
  claim every end: Water, other_end: Water, label: Label {
    if start.leads_to(moves, end) and start.leads_to(leaving_alone(labels, moves), other_end) {
      other_end.open.has(label)
        == if labels.has(label) { start.open.has(label) } else { end.open.has(label) }
    }
  }

  last = moves.last() else return
  rest = moves[..moves.size - 1]
  others_end_alike(start, rest, labels)
  if not labels.has(last.label) {
    prove leaving_alone(labels, moves) == leaving_alone(labels, rest) + [last]
  }
}

// If the job is safe with some valves left open, then opening them afterward lets no source in.
proof fn reopening_feeds_nothing(start: Water, moves: [Move], labels: [Label], spared: Water) {
  require start.leads_to(leaving_alone(labels, moves), spared)

  claim spared.is_hose_live() or can_be_reopened(start, moves, labels)

  if spared.is_hose_live() { return }
  if any label in labels { not start.open.has(label) } { return }

  others_end_alike(start, moves, labels)
  prove every end: Water, open: Lineup {
    if start.leads_to(moves, end)
        and every label in open { end.open.has(label) or labels.has(label) } {
      not is_fed(end.network, open, end.network.hose)
    }
  } by {
    routes_carry_over(end.network, open, spared.open)
  }
}

// Whether these moves only open things, and open nothing that's shut in `widest`.
spec fn opens_within(start: Water, moves: [Move], widest: Lineup) -> Bool {
  (every label in start.open { widest.has(label) })
    and every move in moves { move.opens and widest.has(move.label) }
}

// Pipes that have no pressure, and that nothing else can reach, never get any.
proof fn stays_empty(start: Water, moves: [Move], widest: Lineup, section: Set<Pipe>) {
  require opens_within(start, moves, widest)
  require every pipe in section {
    not start.pressurized.has(pipe) and not is_fed(start.network, widest, pipe)
  }

  require every from: Pipe, to: Pipe {
    if start.network.flows(widest, from, to) and section.has(to) { section.has(from) }
  }

  claim every end: Water {
    if start.leads_to(moves, end) {
      every pipe in section { not end.is_live(pipe) }
    }
  }

  prove every end: Water {
    if start.leads_to(moves, end) {
      every pipe in section { not is_fed(end.network, end.open, pipe) }
    }
  } by {
    routes_carry_over(start.network, end.open, widest)
  }

  if moves.size == 0 { return }

  stays_empty(start, moves[..moves.size - 1], widest, section)
  routes_stay_in(start.network, widest, :downstream, pipe => not section.has(pipe))
  prove every end: Water {
    if start.leads_to(moves, end) {
      every pipe in section { not end.is_live(pipe) }
    }
  } by {
    routes_carry_over(start.network, end.open, widest)
  }
}

// Opening things can't take away the hose's route to a drain that no source will reach.
proof fn stays_drained(start: Water, moves: [Move], widest: Lineup, drain: Outlet) {
  spec network = start.network

  require opens_within(start, moves, widest) and not start.is_hose_live()
  require network.drains.has(drain) and start.open.has(drain.label)
  require network.has_route(start.open, :downstream, network.hose, drain.pipe)
  require not is_fed(network, widest, drain.pipe) and not is_fed(network, widest, network.hose)

  claim makes_safe(start, moves)

  routes_reverse(network, start.open, network.hose, drain.pipe)
  prove every end: Water {
    if start.leads_to(moves, end) { not end.is_hose_live() }
  } by {
    routes_carry_over(network, start.open, end.open)
    routes_carry_over(network, end.open, widest)
  }
}

// Shutting things makes no pipe live, and starts no drain gushing.
proof fn shutting_is_harmless(start: Water, moves: [Move]) {
  require every move in moves { not move.opens }

  claim every end: Water {
    if start.leads_to(moves, end) {
      every pipe: Pipe {
        if end.is_live(pipe) { start.is_live(pipe) }
      }
    }
  }

  claim every end: Water, label: Label {
    if start.leads_to(moves, end) and end.is_gushing(label) { start.is_gushing(label) }
  } by {
    routes_carry_over(start.network.sound(), end.open, start.open)
  }

  last = moves.last() else return
  shutting_is_harmless(start, moves[..moves.size - 1])
  prove every earlier: Water, end: Water {
    if end.follows(earlier, last) {
      every pipe: Pipe {
        if end.is_live(pipe) { earlier.is_live(pipe) }
      }
    }
  } by {
    adds_no_pressure(earlier, last, end)
  }
}
