// Where the trainee is, and what she can do. This module knows nothing about the screen.
import ./building { Room }
import ./grid { Direction, Spot }
import ./job { Job }
import ./plant { Plant }

pub type App {
  pub readonly plant: Frozen<Plant>,
  pub readonly job: Job,
  pub readonly spot: Spot,
  pub readonly visited: List<Room>,
  // What came of her last action.
  pub readonly notice: Text = "",
}

// She starts beside the hose.
pub fn App.new(take plant: Plant) -> App {
  spot = plant.actual.piping.hose_spot()
  job = Job.new(plant.actual.network)
  visited = plant.building.rooms_at(spot)
  App { plant: Frozen.of(plant), job, spot, visited }
}

pub fn App.walk(edit self, direction: Direction) {
  next = @spot.step(direction)
  if not @plant.building.can_stand(next) {
    has_pipe = @plant.actual.piping.arms_at(@spot).has(direction)
    @notice = if has_pipe {
      "The pipe goes through the wall. Find a door, and pick it up on the other side."
    } else {
      ""
    }

    return
  }

  @spot = next
  @notice = ""
  for room in @plant.building.rooms_at(next) { @visited.push_unique(room) }
}
