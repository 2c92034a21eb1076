// Plays the program by its keys, with no terminal.
import extra/term_ui as ui
import ./app { App }
import ./grid { Direction, Spot }
import ./plant { Level, Plant }
import ./view

pub const untidy_headline = "SAFE. The hose comes off dry, but there are faults in the work."

pub const faultless_headline =
  "SAFE. The hose comes off dry, and nothing was shut off unnecessarily."

pub data Player { app: App, session: ui.Session }

pub fn Player.new(number: u32, level: Level = :apprentice) -> Player {
  Player.in_plant(Plant.generate(level, number))
}

// She's in apprentice plant 0.
pub fn Player.with_worn(label: Str) -> Player {
  plant = Plant.generate(:apprentice, 0)
  worn = plant.actual.network.valve(label)
  Player.in_plant(plant.with_worn(worn) else panic("{label} can't be worn"))
}

// She has already read the work order.
fn Player.in_plant(take plant: Plant) -> Player {
  var player = Player { app: App.new(plant), session: ui.Session.new((80, 24)) }
  player.press(" ")
  player
}

// Returns the text that's on the screen afterward.
pub fn Player.press(edit self, keys: Str) -> ignorable Text {
  @session.send_keys(keys, uses_alt: false)
  edit app = @app
  @session.render((edit provider) => with ui.View = edit provider { view.show(edit app) }).text()
}

// She goes round any other drain or gauge if she can, since standing at one may be proof.
pub fn Player.walk_to(edit self, label: Str) -> ignorable Text {
  avoided = @app.plant.actual.piping.fittings.filter_map((spot, fitting) => {
    if fitting.kind is :drain | :gauge and fitting.label != label { spot } else { none }
  })

  @press(
    way_to(@app, label, avoided).map(direction => ["k", "l", "j", "h"][Int(direction)]).join("")
  )
}

pub fn way_to(app: App, label: Str, avoided: [Spot] = []) -> List<Direction> {
  goal = app.plant.actual.piping.spot_of(label)
  var ways = Map<Spot, List<Direction>>(), searched = 0
  ways[app.spot] = []
  while not ways.has(goal) {
    if searched == ways.size and not avoided.is_empty() { return way_to(app, label) }

    spot = ways.key_at(searched)
    for direction in Direction.all {
      next = spot.step(direction)
      if app.plant.building.can_stand(next) and not avoided.has(next) and not ways.has(next) {
        ways[next] = ways[spot] + [direction]
      }
    }

    searched += 1
  }

  ways[goal]
}

// Walks to each of these fittings in turn, and presses the keys there.
pub fn Player.work(edit self, labels: Str, keys: Str) -> ignorable Text {
  for label in labels.words() {
    @walk_to(label)
    @press(keys)
  }

  @press("")
}

// The same words on one line, wherever the screen has wrapped them.
pub fn unwrapped(text: Str) -> Text { text.replace("\n", " ").words().list().join(" ") }
