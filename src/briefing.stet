// The work order, which also explains the symbols and the keys.
import extra/term_ui as ui
import extra/tui { Run, Style }
import ./picture
import ./piping { Kind }
import ./plant { Plant }

const symbols: List<(Kind, Bool, Text)> = [
  (:hose, false, "the hose"),
  (:valve(true), true, "open valve"),
  (:valve(true), false, "shut valve"),
  (:one_way(:east), false, "one-way valve"),
  (:drain, false, "drain"),
  (:gauge, false, "gauge: stand at it to read it"),
  (:town_main, true, "source: town main"),
  (:roof_tank, true, "source: roof tank"),
  (:pump(""), true, "source: pump"),
  (:machine(""), false, "machine that needs water"),
]

const keys: List<(Text, Text)> = [
  ("arrows", "walk (or h j k l)"),
  ("Space", "turn a valve, drain or pump"),
  ("u", "take back your last turn"),
  ("t", "hang a tag, or take it off"),
  ("c", "chalk a pipe, to follow it"),
  ("d", "look at the drawing"),
  ("Enter", "at the hose: declare it ready"),
  ("?", "read this page again"),
]

pub fn show(plant: Plant) {
  room = plant.building.name_at(plant.actual.piping.hose_spot())
  ui.scroll("briefing", () => ui.column(gap: 1, padding: (2, 1), () => {
    ui.text("The hose in the {room} has to come off. Make it safe.", style: Style { bold: true })
    ui.text("""
      1. Cut it off from every source, and tag whatever holds the water back.
      2. Open a drain. A closed-off pipe keeps its pressure until you do.
      3. Leave no drain gushing, and as much of the plant running as you can.
      4. After your last valve or pump, prove it dead: see that its drain is dry.
      5. Go back to the hose, and declare it ready.
      """)
    ui.text(
      "Your drawing is out of date, so walk down the pipes. Worn valves can leak.",
      style: Style { color: :yellow },
    )
    ui.row(gap: 3, () => {
      ui.column(() => legend())
      ui.column(gap: 1, () => {
        ui.column(() => key_list())
        ui.label("─┬─ joined    ─│─ only crossing")
      })
    })
  }))
}

fn legend() {
  for (kind, is_open, meaning) in symbols {
    (glyph, style) = picture.symbol(kind, is_open)
    entry(glyph, style, meaning)
  }
}

fn key_list() {
  for (key, meaning) in keys { entry(key.pad_end(6), Style { bold: true }, meaning) }
}

fn entry(text: Str, style: Style, meaning: Str) {
  ui.styled_text([Run { text, style }, Run { text: "  {meaning}" }], wraps: false)
}
