// Facts about routes through a network, for the proofs.
part of network

pub proof fn joins_its_ends(network: Network, open: Lineup, way: Way, trail: Trail) {
  require network.is_route(open, way, trail.pipes)

  claim network.has_route(open, way, trail.pipes[0], trail.pipes[trail.pipes.size - 1])
}

// A route can be carried one step further.
pub proof fn route_extends(network: Network, open: Lineup, way: Way, from: Pipe, to: Pipe) {
  require network.is_step(open, way, from, to)

  claim every start: Pipe {
    if network.has_route(open, way, start, from) { network.has_route(open, way, start, to) }
  }

  prove every trail: Trail, start: Pipe {
    if network.leads(open, way, trail.pipes, start, from) {
      network.has_route(open, way, start, to)
    }
  } by {
    joins_its_ends(network, open, way, Trail { pipes: trail.pipes + [to] })
  }
}

// If no step leads out of some pipes, then no route does.
pub proof fn routes_stay_in(network: Network, open: Lineup, way: Way, is_inside: fn(Pipe) -> Bool) {
  require every from: Pipe, to: Pipe {
    if is_inside(from) and network.is_step(open, way, from, to) { is_inside(to) }
  }

  claim every from: Pipe, to: Pipe {
    if is_inside(from) and network.has_route(open, way, from, to) { is_inside(to) }
  }

  prove every trail: Trail, from: Pipe, to: Pipe {
    if is_inside(from) and network.leads(open, way, trail.pipes, from, to) { is_inside(to) }
  } by {
    stays_in_until(trail.pipes, trail.pipes.size - 1, is_inside)
  }
}

proof fn stays_in_until(route: [Pipe], end: Int, is_inside: fn(Pipe) -> Bool) {
  require 0 <= end < route.size and is_inside(route[0])
  require every i in 1..route.size {
    if is_inside(route[i - 1]) { is_inside(route[i]) }
  }

  claim is_inside(route[end])

  if end > 0 { stays_in_until(route, end - 1, is_inside) }
}

// A search against the flow finds the same routes as a search with it.
pub proof fn routes_reverse(network: Network, open: Lineup, from: Pipe, to: Pipe) {
  claim network.has_route(open, :downstream, from, to)
    == network.has_route(open, :upstream, to, from)

  prove every trail: Trail {
    if network.leads(open, :downstream, trail.pipes, from, to) {
      network.has_route(open, :upstream, to, from)
    }
  } by {
    joins_its_ends(network, open, :upstream, Trail { pipes: trail.pipes.reversed() })
  }

  prove every trail: Trail {
    if network.leads(open, :upstream, trail.pipes, to, from) {
      network.has_route(open, :downstream, from, to)
    }
  } by {
    joins_its_ends(network, open, :downstream, Trail { pipes: trail.pipes.reversed() })
  }
}

// A lineup that lets water through wherever another does has all of the other's routes.
pub proof fn routes_carry_over(network: Network, open: Lineup, wider: Lineup) {
  require every from: Pipe, to: Pipe {
    if network.flows(open, from, to) { network.flows(wider, from, to) }
  }

  claim every way: Way, from: Pipe, to: Pipe {
    if network.has_route(open, way, from, to) { network.has_route(wider, way, from, to) }
  }
}

// Wear only adds routes.
pub proof fn sound_routes_carry_over(network: Network, open: Lineup) {
  claim every way: Way, from: Pipe, to: Pipe {
    if network.sound().has_route(open, way, from, to) { network.has_route(open, way, from, to) }
  }
}
