// What goes into each of the three pictures of a plant.
import extra/tui { Color }
import ./app { App }
import ./picture { Scene }
import ./review { Review }

const blueprint_blue = Color.numbered(69)

// What she can see, and what she remembers.
pub fn floor(app: App) -> Scene {
  Scene {
    building: app.plant.building,
    layout: app.plant.actual,
    open: app.job.water.open,
    tags: app.job.tags,
    known_rooms: app.visited,
    lit_rooms: app.plant.building.rooms_at(app.spot),
    marked: if app.chalked is some(pipe) { Map.of_pairs([(pipe, :cyan)]) } else { Map() },
    trainee: app.spot,
  }
}

pub fn drawing(app: App) -> Scene {
  Scene {
    building: app.plant.building,
    layout: app.plant.drawing,
    open: app.plant.drawing.network.usual_lineup,
    known_rooms: app.plant.building.rooms(),
    lit_rooms: app.plant.building.rooms(),
    ink: blueprint_blue,
    trainee: app.spot,
    cursor: app.cursor,
  }
}

// The whole plant as it really is, with the routes that the verdict found.
pub fn verdict(app: App, review: Review) -> Scene {
  dangerous = review.hazards.flat_map(hazard => hazard.route)
  Scene {
    ..floor(app),
    known_rooms: app.plant.building.rooms(),
    lit_rooms: app.plant.building.rooms(),
    marked: Map.of(dangerous, pipe => (pipe, Color.red)),
    cursor: app.cursor,
  }
}
