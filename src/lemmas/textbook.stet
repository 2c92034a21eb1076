// Why the textbook job works.
part of textbook

spec fn is_between(link: Link, pipes: [Pipe]) -> Bool {
  pipes.has(link.from) and pipes.has(link.to)
}

// Whether these moves keep every source from the pipes, and shut nothing that lies between them.
spec fn cuts_off(network: Network, moves: [Move], pipes: [Pipe]) -> Bool {
  stays_outside = every move in moves {
    is_pump = any source in network.sources { source.label == move.label }
    is_valve = any link in network.links {
      link.label == move.label and not is_between(link, pipes)
    }

    not move.opens and (is_pump or is_valve)
  }

  stays_outside and every open: Lineup {
    if every move in moves { not open.has(move.label) } {
      every pipe in pipes { not is_fed(network, open, pipe) }
    }
  }
}

// Whether these moves open all the hand valves between the pipes, and do nothing else.
spec fn opens_up(network: Network, moves: [Move], pipes: [Pipe]) -> Bool {
  stays_inside = every move in moves {
    move.opens
      and any link in network.links { link.label == move.label and is_between(link, pipes) }
  }

  stays_inside and every link in network.links {
    if not link.is_one_way and is_between(link, pipes) {
      any move in moves { move.label == link.label }
    }
  }
}

proof fn section_is_unfed(network: Network, open: Lineup, section: Set<Pipe>) {
  require every from: Pipe, to: Pipe {
    if network.flows(open, from, to) and section.has(to) { section.has(from) }
  }

  require every source in network.sources {
    if section.has(source.pipe) { source.is_pump and not open.has(source.label) }
  }

  claim every pipe in section { not is_fed(network, open, pipe) }

  routes_stay_in(network, open, :downstream, pipe => not section.has(pipe))
}

proof fn textbook_works(
  network: Network,
  every_valve: Lineup,
  route: List<Pipe>,
  drain: Outlet,
  shut: [Move],
  opened: [Move],
) {
  require network.has_unique_labels() and network.drains.has(drain)
  require network.leads(every_valve, :downstream, route, network.hose, drain.pipe)
  require cuts_off(network, shut, route) and opens_up(network, opened, route)

  spec moves = shut + opened + [Move { label: drain.label, opens: true }]

  claim always_works(network, moves)

  // No step undoes another, so each valve ends up where its step puts it.
  prove every a in shut {
    a.label != drain.label and every b in opened { a.label != b.label }
  }

  prove every start: Water, end: Water {
    if identical(start.network, network) and start.leads_to(moves, end) { not end.is_hose_live() }
  } by {
    // So the route to the drain is cut off from every source, and is open all the way.
    prove every pipe in route { not is_fed(network, end.open, pipe) }
    prove every move in opened { end.open.has(move.label) }
    prove network.is_route(end.open, :downstream, route)
    routes_reverse(network, end.open, network.hose, drain.pipe)
  }
}
