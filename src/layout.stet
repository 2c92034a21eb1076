// Works out a network from the pipes on the floor. This is the only place where the program makes
// one, so what the trainee sees and what she's judged by can't drift apart.
import graph
import ./grid { Direction, Spot }
import ./network { Link, Network, Outlet, Pipe, Source }
import ./piping { Piping }

// The half of a length of pipe that leaves a spot in one direction.
pub data Arm { spot: Spot, direction: Direction }

pub type Layout {
  pub readonly piping: Piping,
  pub readonly pipes: Map<Arm, Pipe>,
  pub readonly network: Network,
}

pub fn Layout.of(take piping: Piping) -> Layout {
  pipes = number_pipes(piping)
  network = connect(piping, pipes)
  Layout { piping, pipes, network }
}

pub fn Layout.with_worn(self, worn: Link?) -> Layout {
  Layout { ..self, network: Network { ..@network, worn } }
}

// There are two at a valve or a crossing, unless a loop has made them the same pipe.
pub fn Layout.pipes_at(self, spot: Spot) -> List<Pipe> {
  var found = List<Pipe>()
  for direction in @piping.arms_at(spot) { found.push_unique(@pipes[Arm { spot, direction }]) }
  found
}

pub fn Layout.spots_of(self, pipe: Pipe) -> List<Spot> {
  Set.of(@pipes.filter_map((arm, owner) => if owner == pipe { arm.spot } else { none })).into_list()
}

pub fn pipe_name(pipe: Pipe) -> Text { "L{pipe + 1}" }

fn number_pipes(piping: Piping) -> Map<Arm, Pipe> {
  var pipes = Map<Arm, Pipe>(), count: Size = 0
  for spot, directions in piping.arms {
    for direction in directions {
      first = Arm { spot, direction }
      if pipes.has(first) { continue }
      for arm in graph.reachable([first], from => joined_to(piping, from)) { pipes[arm] = count }
      count += 1
    }
  }

  pipes
}

fn joined_to(piping: Piping, arm: Arm) -> List<Arm> {
  other_half = Arm { spot: arm.spot.step(arm.direction), direction: arm.direction.opposite() }
  if piping.fittings.get(arm.spot)?.kind is some(:valve(_) | :one_way(_)) { return [other_half] }

  directions = piping.arms_at(arm.spot)
  if directions.size == 4 {
    return [other_half, Arm { ..arm, direction: arm.direction.opposite() }]
  }

  directions.map(direction => Arm { spot: arm.spot, direction }) + [other_half]
}

fn connect(piping: Piping, pipes: Map<Arm, Pipe>) -> Network {
  hose = piping.hose_spot()
  var network = Network { hose: pipes[Arm { spot: hose, direction: piping.arms_at(hose)[0] }] }
  for spot, fitting in piping.fittings {
    label = fitting.label

    // A one-way valve's outlet comes last.
    directions = piping.arms_at(spot).sorted_by(direction => fitting.kind == :one_way(direction))
    sides = directions.map(direction => pipes[Arm { spot, direction }])
    match fitting.kind {
      :valve(_) => network.links.push(Link { label, from: sides[0], to: sides[1] })
      :one_way(_) =>
        network.links.push(Link { label, from: sides[0], to: sides[1], is_one_way: true })
      :town_main | :roof_tank => network.sources.push(Source { label, pipe: sides[0] })
      :pump(_) => network.sources.push(Source { label, pipe: sides[0], is_pump: true })
      :drain => network.drains.push(Outlet { label, pipe: sides[0] })
      :machine(_) => network.machines.push(Outlet { label, pipe: sides[0] })
      :gauge => network.gauges.push(Outlet { label, pipe: sides[0] })
      :hose => {}
    }

    if fitting.kind is :valve(true) | :pump(_) { network.usual_lineup.add(label) }
  }

  network
}
