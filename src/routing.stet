// Finds a way for a new pipe, among the walls and the pipes that are already there.
import graph
import ./building { Building }
import ./grid { Direction, Spot }
import ./piping { Piping }

// Bends and crossings cost extra, so that pipes run in long lines that the eye can follow.
const length_cost: u32 = 2
const bend_cost: u32 = 3
const crossing_cost: u32 = 3

// Returns the spots along the cheapest way, including both ends. Each end is either empty floor, or
// a bare run of pipe that will become a tee.
pub fn find_path(building: Building, piping: Piping, from: Spot, to: Spot) -> List<Spot>? {
  // A node of the search is a spot and the direction in which the pipe will leave it.
  spots = Set.of(building.spots())
  var search = graph.Search.new(spots.size * Direction.all.size)
  exits = Direction.all.filter(direction => not piping.arms_at(from).has(direction))
  search.start(exits.map(direction => graph.Step { to: node_of(spots, from, direction), cost: 0 }))

  while search.next() is some((node, _)) {
    heading = Direction.all[node % Direction.all.size]
    next = spot_of(spots, node).step(heading)
    if next == to {
      path = search.paths.path(node) else panic("the search has reached this node")
      return path.nodes.map(passed => spot_of(spots, passed)) + [to]
    }

    for exit in Direction.all {
      cost = cost_through(building, piping, next, heading, exit) else continue
      _ = search.relax(graph.Step { to: node_of(spots, next, exit), cost })
    }
  }

  none
}

fn node_of(spots: Set<Spot>, spot: Spot, exit: Direction) -> Size {
  position = spots.position(spot) else panic("pipes stay in the building")
  position * Direction.all.size + Int(exit)
}

fn spot_of(spots: Set<Spot>, node: Int) -> Spot { spots.key_at(node / Direction.all.size) }

// Returns none if a pipe can't pass this way. It goes straight through a wall or across a pipe.
fn cost_through(
  building: Building,
  piping: Piping,
  spot: Spot,
  heading: Direction,
  exit: Direction,
) -> u32? {
  if exit == heading.opposite() { return none }

  arms = piping.arms_at(spot)
  if building.is_floor(spot) and arms.is_empty() {
    return if exit == heading { length_cost } else { length_cost + bend_cost }
  }

  if exit != heading or arms.has(heading) or arms.has(heading.opposite()) { return none }
  if piping.is_bare_run(spot) and building.is_floor(spot) { return length_cost + crossing_cost }
  if not building.can_stand(spot) and building.is_floor(spot.step(heading)) { return length_cost }
  none
}
