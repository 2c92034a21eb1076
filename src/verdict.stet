// Whether the hose is safe to disconnect, and if not, where its pressure comes from.
import ./network { Label, Pipe, routes_reverse }
import ./water { Water, is_fed }

pub type Cause = source(Label) | trapped

// `route` begins with the hose's own pipe, and goes against the flow to the cause.
pub data Hazard { cause: Cause, route: List<Pipe> }

// Whether the route goes through this valve, or ends at this source.
pub fn Hazard.names(self, water: Water, label: Label) -> Bool {
  for at in 1..@route.size {
    if passages(water, @route[at - 1], @route[at]).has(label) { return true }
  }

  @cause == :source(label)
}

// A bypass may join the same two pipes as the valve that it goes round, so there can be several.
pub fn passages(water: Water, pipe: Pipe, upstream: Pipe) -> List<Label> {
  passing = water.network.links.filter(
    link => water.network.beyond(link, water.open, :upstream, pipe) == upstream
  )
  passing.map(link => link.label)
}

// Returns the shortest route to each source that can reach the hose. If there's none and the hose
// holds pressure anyway, it returns the route to the far end of the water that's trapped behind it.
pub fn hazards(water: Water) -> List<Hazard> {
  spec network = water.network

  claim result.is_empty() == not water.is_hose_live()
  claim every hazard in result { explains(water, hazard) }

  // The hose isn't safe while a pipe that holds pressure has an open route to it.
  claim every pipe in water.pressurized {
    if network.has_route(water.open, :downstream, pipe, network.hose) { not result.is_empty() }
  }

  claim names_every_source(water, result)

  if water.is_hose_safe() { return [] }

  routes = water.network.routes(water.open, :upstream, [water.network.hose])
  prove every source in network.sources {
    routes.has(source.pipe) == network.has_route(water.open, :downstream, source.pipe, network.hose)
  } by {
    routes_reverse(network, water.open, source.pipe, network.hose)
  }

  feeding =
    water.network.sources.filter(source => source.is_on(water.open) and routes.has(source.pipe))
  if not feeding.is_empty() {
    return feeding.map(source => Hazard {
      cause: :source(source.label),
      route: routes[source.pipe],
    })
  }

  var farthest = water.network.hose
  for pipe, _ in routes {
    // The hose itself has pressure, so there's always such a pipe to blame.
    invariant routes.has(farthest) and water.pressurized.has(farthest)

    if water.pressurized.has(pipe) { farthest = pipe }
  }

  [Hazard { cause: :trapped, route: routes[farthest] }]
}

// Returns the shortest route to a source that doesn't use any of these valves or pumps.
pub fn hazard_avoiding(water: Water, labels: [Label]) -> Hazard? {
  claim if result is some(hazard) { explains(water, hazard) }

  open = water.open.difference(Set.of(labels))
  for pipe, route in water.network.routes(open, :upstream, [water.network.hose]) {
    source = water.network.sources.first_where(source => source.pipe == pipe and source.is_on(open))
      else continue
    return Hazard { cause: :source(source.label), route }
  }

  none
}

// Whether the hazard's route is unbroken, and really leads from the hose to what it blames.
pub spec fn explains(water: Water, hazard: Hazard) -> Bool {
  end = hazard.route.last() else return false
  ends_at_cause = match hazard.cause {
    :source(label) => any source in water.network.sources {
      source.label == label and source.pipe == end and (not source.is_pump or water.open.has(label))
    }
    :trapped =>
      water.pressurized.has(end) and not is_fed(water.network, water.open, water.network.hose)
  }

  water.network.is_route(water.open, :upstream, hazard.route)
    and hazard.route[0] == water.network.hose
    and ends_at_cause
}

// Whether each running source that can reach the hose is the cause of one of these.
pub spec fn names_every_source(water: Water, listed: [Hazard]) -> Bool {
  every source in water.network.sources {
    if (not source.is_pump or water.open.has(source.label))
        and water.network.has_route(water.open, :downstream, source.pipe, water.network.hose) {
      any hazard in listed { hazard.cause is :source(label) and label == source.label }
    }
  }
}
