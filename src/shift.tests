// A careless trainee's shift. She does the textbook job, makes some slips and undoes them, over and
// over, and declares the hose ready after every move.
import random
import ./app { App }
import ./layout { Arm, pipe_name }
import ./network { Label, Pipe }
import ./plant { Level, Plant }
import ./player { way_to }
import ./report
import ./review { Review }
import ./scenes
import ./tracing { Line, Tracing }

pub data Declaration {
  app: App,
  review: Review,
  // The verdict's map, and the pressure that follows from it and from the maps before it.
  map: Tracing,
  pressurized: List<Line>,
}

pub fn Declaration.is_dangerous(self) -> Bool {
  @pressurized.has(@map.hose()) or @map.fed().has(@map.hose())
}

// The program's number for a line of the map.
pub fn Declaration.pipe_of(self, line: Line) -> Pipe {
  stroke = @map.lines[line].key_at(0)
  @app.plant.actual.pipes[Arm { spot: stroke.spot, direction: stroke.direction }]
}

pub fn Declaration.line_named(self, name: Str) -> Line {
  for line in 0..@map.lines.size {
    if pipe_name(@pipe_of(line)) == name { return line }
  }

  panic("{name} isn't on the map")
}

pub fn work_shift(level: Level, number: u32, rounds: Size, inspect: fn(Declaration)) {
  plant = Plant.generate(level, number)
  var app = App.new(plant), declaration = declare(app, [])
  inspect(declaration)
  for label in turns(plant, rounds) {
    turn(edit app, label)
    declaration = declare(app, declaration.pressurized)
    inspect(declaration)
  }
}

fn turns(plant: Plant, rounds: Size) -> List<Label> {
  usual = plant.actual.network.usual_lineup
  var labels =
    plant.textbook.filter(move => move.opens != usual.has(move.label)).map(move => move.label)
  drain = copy labels[labels.size - 1]
  controls = plant.actual.piping.fittings.values().filter(fitting => fitting.can_be_turned())
  var rng = random.new(plant.number)
  for round in 0..rounds {
    // While the drain is shut, a slip leaves pressure trapped even after it's undone.
    if round % 4 == 1 { labels.push(drain) }
    slips = rng.sample(controls, round % 6).map(fitting => fitting.label)
    labels += slips + slips
  }

  labels
}

pub fn turn(edit app: App, label: Str) {
  app.go_to(:floor)
  for direction in way_to(app, label) { app.walk(direction) }
  app.turn()
}

pub fn declare(take app: App, held: [Line]) -> Declaration {
  for direction in way_to(app, "H1") { app.walk(direction) }
  app.declare()
  :verdict_map(review) = app.page else panic("there's no verdict")
  sections = report.sections(app.plant, app.job.water, review)
  map = Tracing.of(scenes.verdict(app, review), said_to_be_worn(sections[sections.size - 1].lines))
  Declaration { app, review, map, pressurized: map.pressurized(held) }
}

fn said_to_be_worn(corrections: [Text]) -> Text? {
  valve = try corrections[corrections.size - 1].strip_suffix(" is worn, and passes a trickle.")
  try valve.cut_text(" in the ").0.cut_last(' ').1
}
