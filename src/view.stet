// What the screen shows, and what each key does.
import extra/term_ui as ui
import extra/tui { Color, Key, Style }
import ./app { App }
import ./briefing
import ./describe
import ./grid { Direction, Spot }
import ./plant { Level }
import ./report
import ./review { Grade, Review }
import ./scenes

// This runs again after every key, so change the state only inside a handler.
pub fn show(edit app: App) {
  match app.page {
    :briefing => work_order(edit app)
    :floor => floor(edit app)
    :drawing => drawing(edit app)
    :report(review) => report_page(edit app, review)
    :verdict_map(review) => verdict_map(edit app, review)
  }

  if ui.is_pressed(:char('q'), help: "quit") { ui.quit() }
  ui.key_help()
}

fn title_bar(app: App, title: Str) {
  ui.row(padding: (1, 0), style: Style { reverse: true }, () => {
    ui.label(title, style: Style { bold: true })
    ui.spacer()
    ui.label("Pump house {app.plant.number}, {app.plant.level.name}")
  })
}

// A wall can touch four rooms, whose names wouldn't fit.
fn map_title_bar(app: App, title: Str) {
  building = app.plant.building
  room = if building.is_floor(app.cursor) { ": {building.name_at(app.cursor)}" } else { "" }
  title_bar(app, title + room)
}

fn work_order(edit app: App) {
  title_bar(app, "Walking Down the Pipes")
  briefing.show(app.plant)
  if ui.is_pressed(:char(' '), help: "go to work") or ui.is_pressed(:escape) { app.go_to(:floor) }
}

fn floor(edit app: App) {
  proved require app.page is :floor

  title_bar(app, describe.capitalized(app.plant.building.name_at(app.spot)))
  ui.canvas((edit frame) => scenes.floor(app).draw(edit frame))
  description(app, app.spot, Style { bold: true })
  ui.label(app.notice, style: Style { color: :yellow })

  if pressed_direction() is some(direction) { app.walk(direction) }
  if ui.is_pressed(:char(' '), help: "turn") { app.turn() }
  if ui.is_pressed(:char('u'), help: "undo") { app.take_back() }
  if ui.is_pressed(:char('t'), help: "tag") { app.toggle_tag() }
  if ui.is_pressed(:char('c'), help: "chalk") { app.chalk() }
  if ui.is_pressed(:char('d'), help: "drawing") { app.go_to(:drawing) }
  if ui.is_pressed(:enter, help: "declare") { app.declare() }
  if ui.is_pressed(:char('?'), help: "help") { app.go_to(:briefing) }
}

fn description(app: App, spot: Spot, style: Style) {
  ui.with_size(height: :fit, (columns, _) => ui.column(() => {
    for line in describe.spot(app.plant.actual, app.job, spot, columns).split('\n') {
      ui.label(line, style: style)
    }
  }))
}

fn drawing(edit app: App) {
  map_title_bar(app, "The old drawing")
  ui.canvas((edit frame) => scenes.drawing(app).draw(edit frame))
  ui.label(describe.drawn_spot(app.plant.drawing, app.cursor), style: Style { bold: true })
  ui.label("It was right when the plant was built. There has been work done since.")

  if pressed_direction() is some(direction) { app.move_cursor(direction) }
  if ui.is_pressed(:char('d'), help: "put it away") or ui.is_pressed(:escape) { app.go_to(:floor) }
}

table grade_color(grade: Grade) -> Color {
  :dangerous => :red
  :untidy    => :yellow
  :faultless => :green
}

fn verdict_map(edit app: App, review: Review) {
  proved require app.page == :verdict_map(review)

  map_title_bar(app, "The real pipes")
  ui.canvas((edit frame) => scenes.verdict(app, review).draw(edit frame))
  headline(review)
  if app.cursor == app.spot {
    ui.text(report.summary(review))
  } else {
    description(app, app.cursor, Style {})
  }

  if pressed_direction() is some(direction) { app.move_cursor(direction) }
  if ui.is_pressed(:enter, help: "report") { app.go_to(:report(review)) }
  keys_after_verdict(edit app)
}

fn headline(review: Review) {
  style = Style { color: grade_color(review.grade()), bold: true }
  ui.text(report.headline(review.grade(), review.hose_has_pressure), style: style)
}

fn report_page(edit app: App, review: Review) {
  proved require app.page == :report(review)

  title_bar(app, "The verdict (up and down scroll)")
  ui.scroll("report", () => ui.column(gap: 1, padding: (2, 1), () => {
    headline(review)
    if review.grade() is not :dangerous and app.dangerous_calls > 0 {
      ui.text(
        "But you made {app.dangerous_calls.with_noun("dangerous call", "dangerous calls")} before this one."
      )
    }

    for section in report.sections(app.plant, app.job.water, review) {
      ui.column(() => {
        ui.text(section.heading, style: Style { bold: true })
        ui.column(padding: (2, 0), () => ui.text(section.lines.join("\n")))
      })
    }
  }))

  if pressed_direction() is some(direction) { ui.scroll_by("report", direction.dy) }
  if ui.is_pressed(:enter, help: "map") { app.go_to(:verdict_map(review)) }
  keys_after_verdict(edit app)
}

fn keys_after_verdict(edit app: App) {
  if ui.is_pressed(:escape, help: "resume") { app.go_to(:floor) }
  if ui.is_pressed(:char('r'), help: "restart") { app.start_again() }
  if ui.is_pressed(:char('n'), help: "next") { app.next_plant(app.plant.level) }

  rank = Int(app.plant.level)
  if Level.all.get(rank + 1) is some(level) and ui.is_pressed(:char('+'), help: "harder") {
    app.next_plant(level)
  }

  if Level.all.get(rank - 1) is some(level) and ui.is_pressed(:char('-'), help: "easier") {
    app.next_plant(level)
  }
}

table keys_for(direction: Direction) -> (Key, Char) {
  :north => (:up, 'k')
  :east  => (:right, 'l')
  :south => (:down, 'j')
  :west  => (:left, 'h')
}

fn pressed_direction() -> Direction? {
  var pressed: Direction? = none
  for direction in Direction.all {
    (arrow, letter) = keys_for(direction)
    if ui.is_pressed(arrow) or ui.is_pressed(:char(letter)) { pressed = direction }
  }

  pressed
}
