// What is joined to what in a plant, and where water can go. Nothing here knows where things are.
part lemmas/network

// A pipe is all the pipework between valves, with its branches, so it has one pressure throughout.
pub type Pipe = Size

// What's stamped on a piece of equipment, such as "V7". No two in a plant have the same label.
pub type Label = Text

// Sorts labels by letter and then by number, so that D2 comes before D10.
pub fn label_order(label: Str) -> (Text, Size, Text) { (label.first_bytes(1), label.size, label) }

// A valve between two pipes. A hand valve passes water both ways while it's open. A one-way valve
// has no handle, and always passes water from `from` to `to`.
pub data Link { label: Label, from: Pipe, to: Pipe, is_one_way: Bool = false }

pub fn Link.is_on(self, pipe: Pipe) -> Bool { @from == pipe or @to == pipe }

// A pump can be stopped. Any other source is always on.
pub data Source { label: Label, pipe: Pipe, is_pump: Bool = false }

pub fn Source.is_on(self, open: Lineup) -> Bool { not @is_pump or open.has(@label) }

pub data Outlet { label: Label, pipe: Pipe }

// The labels of the valves and drains that are open, and of the pumps that are running.
pub type Lineup = Set<Label>

pub data Network {
  hose: Pipe,
  links: List<Link> = [],
  sources: List<Source> = [],
  drains: List<Outlet> = [],
  machines: List<Outlet> = [],
  gauges: List<Outlet> = [],
  usual_lineup: Lineup = Set(),
  // One of the links, which passes a trickle wherever a sound valve would stop water.
  worn: Link? = none,
}

// The same plant with no worn valve. Where water can go in this, it's more than a trickle.
pub fn Network.sound(self) -> Network { Network { ..self, worn: none } }

pub fn Network.valve(self, label: Str) -> Link? { @links.first_where(link => link.label == label) }

pub fn Network.is_worn(self, label: Str) -> Bool { @worn is some(link) and link.label == label }

pub fn Network.is_valve_or_pump(self, label: Label) -> Bool {
  @links.any(link => link.label == label and not link.is_one_way)
    or @sources.any(source => source.label == label and source.is_pump)
}

// Whether turning one valve, pump or drain leaves all the others alone.
pub fn Network.has_unique_labels(self) -> Bool {
  @links.all(link => @links.all(other => other.label != link.label or other == link))
    and @links.all(link => @sources.all(source => source.label != link.label))
    and @links.all(link => @drains.all(drain => drain.label != link.label))
    and @sources.all(source => @drains.all(drain => drain.label != source.label))
}

pub type Way = downstream | upstream

// For each pipe that a search has reached, the pipes that it went through to get there.
pub type Routes = Map<Pipe, List<Pipe>>

// Whether water can pass straight from one pipe into the other, if only as a trickle.
pub spec fn Network.flows(self, open: Lineup, from: Pipe, to: Pipe) -> Bool {
  any link in @links {
    is_forward = link.from == from and link.to == to
    is_backward = link.from == to and link.to == from
    if @worn == link {
      is_forward or is_backward
    } else if link.is_one_way {
      is_forward
    } else {
      open.has(link.label) and (is_forward or is_backward)
    }
  }
}

pub spec fn Network.is_step(self, open: Lineup, way: Way, from: Pipe, to: Pipe) -> Bool {
  if way is :downstream { @flows(open, from, to) } else { @flows(open, to, from) }
}

// Whether this is an unbroken list of pipes, each of which leads to the next.
pub spec fn Network.is_route(self, open: Lineup, way: Way, route: [Pipe]) -> Bool {
  route.size > 0 and every i in 1..route.size { @is_step(open, way, route[i - 1], route[i]) }
}

// A list of pipes of any length. A `[Pipe]` has a limit, so it can't always be carried further.
pub spec data Trail { pipes: List<Pipe> }

pub spec fn Network.has_route(self, open: Lineup, way: Way, from: Pipe, to: Pipe) -> Bool {
  any trail: Trail { @leads(open, way, trail.pipes, from, to) }
}

pub spec fn Network.leads(
  self,
  open: Lineup,
  way: Way,
  route: [Pipe],
  from: Pipe,
  to: Pipe,
) -> Bool {
  @is_route(open, way, route) and route[0] == from and route[route.size - 1] == to
}

// Returns the pipe on this valve's far side, if it lets a search pass from `pipe`.
pub fn Network.beyond(self, link: Link, open: Lineup, way: Way, pipe: Pipe) -> Pipe? {
  (near, far) = if way is :downstream { (link.from, link.to) } else { (link.to, link.from) }
  if pipe == near and (link.is_one_way or open.has(link.label) or @worn == link) { return far }
  if pipe == far and ((not link.is_one_way and open.has(link.label)) or @worn == link) {
    return near
  }

  none
}

// Returns every pipe that can be reached from `starts`, nearest first, with a shortest route to it.
pub fn Network.routes(self, open: Lineup, way: Way, starts: [Pipe]) -> Routes {
  // Every route that's found is real.
  claim every pipe, route in result {
    @is_route(open, way, route) and starts.has(route[0]) and route[route.size - 1] == pipe
  }

  // No route is missed.
  claim every start in starts { result.has(start) }
  claim every from: Pipe, to: Pipe {
    if result.has(from) and @is_step(open, way, from, to) { result.has(to) }
  }

  claim every start in starts {
    every pipe: Pipe {
      if @has_route(open, way, start, pipe) { result.has(pipe) }
    }
  }

  var found: Routes = Map()
  for start in starts { found[start] = [start] }

  var searched = 0
  while searched < found.size {
    invariant every i in 0..searched { covers(found, self, open, way, found.key_at(i)) }

    pipe = found.key_at(searched)
    for link in @links {
      invariant searched < found.size and found.key_at(searched) == pipe

      if @beyond(link, open, way, pipe) is some(next) and not found.has(next) {
        found[next] = found[pipe] + [next]
      }
    }

    searched += 1
  }

  proof routes_stay_in(self, open, way, pipe => found.has(pipe))
  found
}

pub fn Network.reached(self, open: Lineup, way: Way, starts: [Pipe]) -> Set<Pipe> {
  claim every pipe: Pipe {
    result.has(pipe) == any start in starts { @has_route(open, way, start, pipe) }
  }

  claim every start in starts { result.has(start) }
  claim every from in result {
    every to: Pipe {
      if @is_step(open, way, from, to) { result.has(to) }
    }
  }

  Set.of(@routes(open, way, starts).keys())
}

// Whether `found` has every pipe that the valves let a search reach from `pipe`.
spec fn covers(found: Routes, network: Network, open: Lineup, way: Way, pipe: Pipe) -> Bool {
  every link in network.links {
    if network.beyond(link, open, way, pipe) is some(next) { found.has(next) }
  }
}
