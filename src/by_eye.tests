// Checks the verdict against a model that knows nothing of networks. It follows the characters of
// the picture from each source, as the trainee's eye would.
import graph
import random
import extra/tui { Frame }
import ./picture { Scene, columns_per_spot, rows_per_spot }
import ./plant { Level, Plant }
import ./verdict
import ./water { Move, Water }

// Water that has arrived in a cell, heading n, e, s or w.
data Drop { column: Int, row: Int, heading: Char }

fn Drop.moved(self, heading: Char) -> Drop {
  match heading {
    'n' => Drop { ..self, row: @row - 1, heading }
    's' => Drop { ..self, row: @row + 1, heading }
    'w' => Drop { ..self, column: @column - 1, heading }
    else => Drop { ..self, column: @column + 1, heading }
  }
}

// Water goes straight on along a plain line, and so straight under one that it crosses.
fn exits(glyph: Char, heading: Char) -> Text {
  match glyph {
    '─' | '│' | '═' | '║' => "{heading}"
    '●' => ""
    '▲' => "n"
    '►' => "e"
    '▼' => "s"
    '◄' => "w"
    else => "nesw"
  }
}

fn reaches_hose(cells: [List<Char>], source: Drop) -> Bool {
  wet = graph.reachable([source], drop => {
    headings = exits(cells[drop.row][drop.column], drop.heading).char_list()
    headings.map(heading => drop.moved(heading)).filter(next => {
      glyph = cells[next.row][next.column]
      is_spot = next.row % rows_per_spot == 0 and next.column % columns_per_spot == 0
      is_spot or if next.heading is 'n' | 's' { glyph is '│' | '║' } else { glyph is '─' | '═' }
    })
  })

  wet.any(drop => cells[drop.row][drop.column] == 'H')
}

fn sources_seen_to_reach_hose(plant: Plant, water: Water) -> Int {
  var frame = Frame.new(picture.size_of(plant.building)), count = 0
  Scene {
    building: plant.building,
    layout: plant.actual,
    open: water.open,
    known_rooms: plant.building.rooms(),
    lit_rooms: [],
    trainee: plant.building.doors.key_at(0),
  }.draw(edit frame)

  cells = frame.text().lines().map(line => line.char_list())
  for row in 0..frame.rows by rows_per_spot {
    for column, glyph in cells[row] {
      if glyph is 'M' | 'T' | 'P' and reaches_hose(cells, Drop { column, row, heading: 'n' }) {
        count += 1
      }
    }
  }

  count
}

test "the verdict blames as many sources as can be traced to the hose on the screen" {
  set_time_limit(120s)
  plant = Plant.generate(each(Level.all), u32(each(100..106)))
  var rng = random.new(plant.number)
  controls = plant.actual.piping.fittings.values().filter(fitting => fitting.can_be_turned())
  isolated = Water.new(plant.actual.network).after(plant.textbook)
  for trial in 0..30 {
    slips = rng.sample(controls, trial % 6).map(fitting => fitting.label)
    water = isolated.after(slips.map(label => Move { label, opens: not isolated.open.has(label) }))
    blamed = verdict.hazards(water).count(hazard => hazard.cause is :source(_))
    expect blamed == sources_seen_to_reach_hose(plant, water)
  }
}
