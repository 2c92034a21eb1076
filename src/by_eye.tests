// Checks the verdict, and all that she can read on the floor, against pipes traced in the picture.
import ./describe
import ./layout { Arm, pipe_name }
import ./picture { Scene }
import ./plant { Level }
import ./scenes
import ./shift { Declaration, work_shift }
import ./tracing { Tracing }

test "each line that she can follow on the floor is one pipe, with one name" {
  set_time_limit(120s)
  work_shift(each(Level.all), u32(each(100..106)), 0, declaration => {
    (app, map) = (declaration.app, declaration.map)
    floor = Tracing.of(Scene { ..scenes.floor(app), known_rooms: app.plant.building.rooms() })
    expect floor.lines == map.lines and floor.symbols == map.symbols

    var traced = Map<Arm, Size>()
    for line, strokes in map.lines {
      pipe = declaration.pipe_of(line)
      expect declaration.line_named(pipe_name(pipe)) == line
      for stroke in strokes {
        traced[Arm { spot: stroke.spot, direction: stroke.direction }] = pipe
        far_end = stroke.spot.step(stroke.direction)
        traced[Arm { spot: far_end, direction: stroke.direction.opposite() }] = pipe
      }
    }

    expect traced == app.plant.actual.pipes
    for arm, pipe in traced {
      told = describe.spot(app.plant.actual, app.job, arm.spot, columns: Size.largest())
      expect told.words().any(word => word.trim_chars(ascii_set(",.")) == pipe_name(pipe))
    }
  })
}

test "the pressure and the verdict are what can be traced on the screen" {
  set_time_limit(120s)
  var outcomes = Set<Text>()
  work_shift(each(Level.all), u32(each(100..106)), 30, declaration => {
    expect_true_pressure(declaration)
    expect_true_causes(declaration)
    expect_true_routes(declaration)
    outcomes.add(match declaration.review.hazards.first()?.cause {
      none => "safe"
      some(:trapped) => "trapped"
      some(:source(_)) => "fed"
    })
  })

  expect outcomes.size == 3
}

test "the verdict on a plant of any number can be traced too" (level: Level, number: u32) {
  set_time_limit(120s)
  work_shift(level, number, 6, declaration => {
    expect_true_pressure(declaration)
    expect_true_causes(declaration)
    expect_true_routes(declaration)
  })
}

fn expect_true_pressure(declaration: Declaration) {
  Declaration { app, review, map, pressurized } = declaration
  expect app.job.water.pressurized == Set.of(pressurized.map(line => declaration.pipe_of(line)))
  expect (review.grade() is :dangerous) == declaration.is_dangerous()

  (supplied, trickling) = (map.supplied(), map.trickling_drains())
  dry = map.symbols.filter(symbol => symbol.glyph == '■' and not supplied.has(symbol.line()))
  expect app.job.water.dry_machines().sorted() == dry.map(machine => machine.label).sorted()

  for symbol in map.symbols {
    reading = match symbol.glyph {
      'Ø' => if pressurized.has(symbol.line()) { "reads 6.0 bar." } else { "reads 0.0 bar." }
      'Y' if not symbol.is_reversed => "is shut."
      'Y' if trickling.has(symbol) => "is open and trickling."
      'Y' => if supplied.has(symbol.line()) { "is open and gushing." } else { "is open and dry." }
      '■' => if supplied.has(symbol.line()) { "has water." } else { "has lost its supply." }
      '○' => "is open."
      '●' => "is shut."
      '▲' => "to the north."
      '►' => "to the east."
      '▼' => "to the south."
      '◄' => "to the west."
      'P' => "is running."
      'p' => "is stopped."
      else => continue
    }

    told = describe.spot(app.plant.actual, app.job, symbol.spot, columns: Size.largest())
    hiss = if map.worn == symbol.label and not trickling.is_empty() { " It hisses." } else { "" }
    expect told.contains(" {symbol.label},") and told.ends_with(reading + hiss)
  }
}

fn expect_true_causes(declaration: Declaration) {
  Declaration { review, map, pressurized, .. } = declaration
  reaching = map.running_sources().filter(source => map.flood([source.line()]).has(map.hose()))
  blamed = review.hazards.filter_map(hazard => if hazard.cause is :source(label) {
    copy label
  } else {
    none
  })

  expect Set.of(blamed) == Set.of(reaching.map(source => source.label))

  is_trapped = reaching.is_empty() and pressurized.has(map.hose())
  expect review.hazards.count(hazard => hazard.cause is :trapped) == if is_trapped { 1 } else { 0 }
}

fn expect_true_routes(declaration: Declaration) {
  Declaration { review, map, pressurized, .. } = declaration
  for hazard in review.hazards {
    route = hazard.route.map(pipe => declaration.line_named(pipe_name(pipe)))
    expect route[0] == map.hose() and Set.of(route).size == route.size
    carrying = if hazard.cause is :trapped { copy pressurized } else { map.fed() }
    expect route.all(line => carrying.has(line))
    for at in 1..route.size {
      expect not map.valves_passing(route[at], route[at - 1]).is_empty()
    }

    end = route[route.size - 1]
    distance = map.flood([end])[map.hose()]
    expect review.hazards.any(
      other => other.cause == hazard.cause and other.route.size == distance + 1
    )
    match hazard.cause {
      :source(label) => expect map.labeled(label).line() == end
      :trapped =>
        expect pressurized.filter_map(line => map.flood([line]).get(map.hose())).max() == distance
    }
  }

  on_routes = review.hazards.flat_map(hazard => hazard.route)
  for line in 0..map.lines.size {
    expect map.is_drawn_as(line, is_heavy: on_routes.has(declaration.pipe_of(line)))
  }
}
