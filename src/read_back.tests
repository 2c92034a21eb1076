// Reads the report's lines back, on plants of each level, and checks each against the pictures.
import ./plant { Level }
import ./report { Section }
import ./scenes
import ./shift { Declaration, declare, turn, work_shift }
import ./tracing { Line, Symbol, Tracing }

// What she has in front of her as she reads.
data Desk { declaration: Declaration, drawing: Tracing, sections: List<Section> }

fn for_each_report(inspect: fn(Desk)) {
  work_shift(each(Level.all), u32(each(200..204)), 12, declaration => {
    app = declaration.app
    sections = report.sections(app.plant, app.job.water, declaration.review)
    inspect(Desk { declaration, drawing: Tracing.of(scenes.drawing(app)), sections })
  })
}

fn Desk.lines_under(self, heading: Str) -> List<Text> {
  @sections
    .filter(section => section.heading.starts_with(heading))
    .flat_map(section => section.lines)
}

// Finds "valve V8 in the valve pit (not drawn)" on the map, and checks all that it says.
fn Desk.look_up(self, phrase: Str) -> Symbol {
  (title, some(place)) = phrase.cut_text(" in the ") else panic("{phrase} names no room")
  (noun, some(label)) = title.cut_last(' ') else panic("{phrase} has no label")
  symbol = @declaration.map.labeled(label)
  expect is_noun_for(symbol.glyph, noun.lower_ascii())

  is_drawn = @drawing.symbols.any(drawn => drawn.spot == symbol.spot and drawn.label == label)
  room = @declaration.app.plant.building.name_at(symbol.spot)
  expect place == if is_drawn { room } else { "{room} (not drawn)" }
  symbol
}

fn is_noun_for(glyph: Char, noun: Str) -> Bool {
  match noun {
    "valve" => glyph is '○' | '●'
    "one-way valve" => glyph is '▲' | '►' | '▼' | '◄'
    "drain" => glyph == 'Y'
    "town main" => glyph == 'M'
    "roof tank" => glyph == 'T'
    "well pump" | "sump pump" => glyph is 'P' | 'p'
    else => glyph == '■'
  }
}

fn labels_of(symbols: [Symbol]) -> List<Text> { symbols.map(symbol => symbol.label).sorted() }

// Follows a route's lines from the hose to its cause, and returns it as a summary would put it.
fn Desk.follow(self, section: Section) -> Text {
  map = @declaration.map
  var here: Line = map.hose(), summary = "Hose"
  for at, line in section.lines {
    (name, some(padded)) = line.cut(' ') else panic("{line} says nothing")
    words = padded.trim()
    expect @declaration.line_named(name) == here
    expect @declaration.pressurized.has(here) or map.fed().has(here)
    summary += " < {name}"

    if at == section.lines.size - 1 { return "{summary} < {@cause(section.heading, here, words)}." }

    (next_name, some(valves)) =
      words.trim_prefix("joins ").cut_text(" by ") else panic("{line} joins nothing")
    next = @declaration.line_named(next_name)
    named = valves.split_text(", and by ").map(phrase => {
      valve = @look_up(phrase.trim_suffix(" (worn)"))
      expect phrase.ends_with(" (worn)") == (map.worn == valve.label)
      valve
    })

    expect labels_of(named) == labels_of(map.valves_passing(next, here))
    here = next
  }

  panic("{section.heading} has no lines")
}

fn Desk.cause(self, heading: Str, end: Line, words: Str) -> Text {
  if words.strip_prefix("is fed by ") is some(phrase) {
    source = @look_up(phrase)
    expect source.line() == end and @declaration.map.running_sources().has(source)
    expect heading == "From the hose to {phrase.cut_text(" in the ").0}"
    return source.label
  }

  expect heading == "From the hose to trapped pressure" and words.starts_with("is closed off")
  expect not @declaration.map.fed().has(end)
  "trapped pressure"
}

test "each failure's lines lead unbroken from the hose to a source or to trapped pressure" {
  set_time_limit(120s)
  for_each_report(desk => {
    Declaration { review, map, pressurized, .. } = desk.declaration
    routes = desk.sections.filter(section => section.heading.starts_with("From the hose"))
    followed = routes.map(section => desk.follow(section))
    is_dangerous = desk.declaration.is_dangerous()
    headline = report.headline(review.grade(), review.hose_has_pressure)
    expect headline.starts_with(if is_dangerous { "NOT SAFE." } else { "SAFE." })
    expect headline.contains("under pressure") == pressurized.has(map.hose())
    expect followed.any(route => report.summary(review).starts_with(route)) == is_dangerous
    expect Set.of(followed).size == review.hazards.size

    for source in map.running_sources() {
      is_blamed = followed.any(route => route.ends_with("< {source.label}."))
      expect is_blamed == map.flood([source.line()]).has(map.hose())
    }
  })
}

// Returns a step's verb, and what it tells her to turn.
fn Desk.read_step(self, line: Str) -> (Text, Symbol) {
  (verb, some(phrase)) = line.cut_text(", or ").0.cut(' ') else panic("{line} says nothing")
  (verb, @look_up(phrase))
}

test "doing as the report says makes the hose safe no sooner than it must, and stops any gushing" {
  set_time_limit(120s)
  for_each_report(desk => {
    var now = desk.declaration
    steps = desk.lines_under("To make it safe")
    for line in steps {
      (verb, symbol) = desk.read_step(line)

      // All that's left to do once the hose is safe is to shut drains that are gushing.
      shuts_drain = line.starts_with("Shut drain")
      expect now.is_dangerous() != shuts_drain
      if shuts_drain { expect labels_of(now.map.gushing_drains()).has(symbol.label) }
      expect verb != "Shut" or now.map.worn != symbol.label
      expect verb == verb_to_turn(symbol.glyph, symbol.is_reversed)
      turn(edit now.app, symbol.label)
      now = declare(now.app, now.pressurized)
    }

    expect not now.is_dangerous()
    expect steps.is_empty() or now.map.gushing_drains().is_empty()
  })
}

test "a step that shuts what no route names says what the map shows if she leaves it out" {
  set_time_limit(120s)
  for_each_report(desk => {
    routes = desk.lines_under("From the hose").join(" ")
    steps = desk.lines_under("To make it safe")
    labels = steps.map(line => desk.read_step(line).1.label)
    for at, line in steps {
      shuts = line.starts_with("Shut valve") or line.starts_with("Stop")
      if shuts and not routes.contains(" {labels[at]} in the ") {
        skipped = desk.map_after(labels[..at] + labels[at + 1..])
        expect line.cut_text(", or ").1 == consequence(skipped, desk.map_after(labels))
      } else {
        expect not line.contains(", or ")
      }
    }
  })
}

fn Desk.map_after(self, labels: [Text]) -> Tracing {
  var app = @declaration.app
  for label in labels { turn(edit app, label) }
  declare(app, []).map
}

// No plant has ten sources or ten drains, so their labels sort as text.
fn consequence(skipped: Tracing, finished: Tracing) -> Text {
  sources = labels_of(skipped.running_sources())
  for source in sources {
    if skipped.flood([skipped.labeled(source).line()]).has(skipped.hose()) {
      return "{source} will feed the hose"
    }
  }

  ahead = finished.flood([finished.hose()])
  drains = labels_of(finished.open_drains().filter(drain => ahead.has(drain.line())))
  for source in sources {
    reached = skipped.flood([skipped.labeled(source).line()])
    drain = drains.first_where(drain => reached.has(skipped.labeled(drain).line())) else continue
    return "{source} will feed drain {drain}"
  }

  panic("nothing would be fed")
}

// The warning is cautious, but in these shifts it's given only where the hose does fill.
test "putting back what's called unnecessary leaves the hose safe, unless the report warns her" {
  set_time_limit(120s)
  for_each_report(desk => {
    var now = desk.declaration
    if now.is_dangerous() { return }

    var was_pressurized = false
    for label in desk.listed("Shut off unnecessarily") {
      turn(edit now.app, label)
      now = declare(now.app, now.pressurized)
      if now.is_dangerous() { was_pressurized = true }
    }

    expect was_pressurized == desk.warns_of_pressure()
  })
}

fn Desk.warns_of_pressure(self) -> Bool {
  @lines_under("If you put any of that back").any(line => line.starts_with("Trapped pressure"))
}

// The line on trapped pressure comes first, and all the others name a drain.
fn Desk.drains_warned_of(self) -> List<Text> {
  lines = @lines_under("If you put any of that back")
  lines[if @warns_of_pressure() { 1 } else { 0 }..].map(line => {
    phrase = line.strip_suffix(" would gush, so shut it first.") else panic("{line} is no warning")
    @look_up(phrase).label
  })
}

// Does the steps, and puts back what's listed one by one. She shuts the drains first, if she heeds
// what it says of them. Returns how things stand before she puts anything back, and after each.
fn Desk.put_back(self, heeds_drains: Bool) -> List<Declaration> {
  var now = @declaration
  steps = @lines_under("To make it safe").map(line => @read_step(line).1.label)
  drains = if heeds_drains { @listed("Left gushing") + @drains_warned_of() } else { [] }
  for label in steps + drains { turn(edit now.app, label) }

  var stages: List<Declaration> = [declare(now.app, [])]
  for label in @listed("Shut off unnecessarily") {
    // A step may have put it back already.
    if steps.has(label) { continue }
    turn(edit now.app, label)
    stages.push(declare(now.app, []))
  }

  stages
}

test "doing all that the report says and putting things back sets no drain gushing" {
  set_time_limit(120s)
  for_each_report(desk => {
    for stage in desk.put_back(heeds_drains: true) {
      expect stage.map.gushing_drains().is_empty()
      expect desk.warns_of_pressure() or stage.review.grade() != :dangerous
    }
  })
}

test "she's warned of just the drains that putting everything back starts gushing" {
  set_time_limit(120s)
  for_each_report(desk => {
    gushing = desk.put_back(heeds_drains: false).map(stage => labels_of(stage.map.gushing_drains()))
    started = gushing[gushing.size - 1].filter(drain => not gushing[0].has(drain))
    expect desk.drains_warned_of() == started
  })
}

table verb_to_turn(glyph: Char, is_reversed: Bool) -> Str {
  'P' | _     => "Stop"
  'p' | _     => "Start"
  '●' | _     => "Open"
  'Y' | false => "Open"
  _   | _     => "Shut"
}

test "each list of faults names what the review found, and where it is" {
  set_time_limit(120s)
  for_each_report(desk => {
    review = desk.declaration.review
    expect desk.listed("Shut off unnecessarily") == review.needlessly_shut
    expect desk.listed("Left without water") == review.needlessly_dry
    expect desk.listed("Not tagged") == review.untagged
  })
}

test "turning what has no tag does to the hose what the report says that it would" {
  set_time_limit(120s)
  for_each_report(desk => {
    section =
      desk.sections.first_where(section => section.heading.starts_with("Not tagged")) else return

    // It promises only water, since a trickle needn't bring any pressure.
    expect section.heading == "Not tagged, though turning it would let water into the hose"
    for label in desk.listed("Not tagged") {
      var app = desk.declaration.app
      turn(edit app, label)
      now = declare(app, desk.declaration.pressurized)
      expect now.is_dangerous()
    }
  })
}

test "a safe job is told of the drains that are gushing on the map, and a failed job of none" {
  set_time_limit(120s)
  for_each_report(desk => {
    Declaration { review, map, .. } = desk.declaration
    gushing = labels_of(map.gushing_drains())
    expect desk.listed("Left gushing") == if desk.declaration.is_dangerous() { [] } else { gushing }
    expect gushing.is_empty() or review.grade() != :faultless
  })
}

fn Desk.listed(self, heading: Str) -> List<Text> {
  @lines_under(heading).map(line => @look_up(line).label)
}

test "the corrections name what has gone from the drawing, and what it lacks" {
  set_time_limit(120s)
  work_shift(each(Level.all), u32(each(200..204)), 0, declaration => {
    (app, map) = (declaration.app, declaration.map)
    drawn = labels_of(Tracing.of(scenes.drawing(app)).symbols)
    real = labels_of(map.symbols)
    sections = report.sections(app.plant, app.job.water, declaration.review)
    words =
      sections[sections.size - 1].lines.join(" ").replace(".", "").words().map(word => copy word)
    unnamed =
      (drawn + real).filter(label => drawn.has(label) != real.has(label) and not words.has(label))

    // The new machine's valve goes without saying, and so does a sump pump's one-way valve.
    letters = unnamed.map(label => label[..1]).join("")
    expect letters == if words.has("Sump") { "CV" } else { "V" }
  })
}
