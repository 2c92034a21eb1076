// Puts a review into words.
import ./describe { capitalized }
import ./layout { pipe_name }
import ./network { Label, Pipe }
import ./plant { Plant }
import ./reason { Reason }
import ./review { Grade, Review }
import ./verdict { Hazard }
import ./water { Move, Water }

pub data Section { heading: Text, lines: List<Text> }

pub table headline(grade: Grade, hose_has_pressure: Bool) -> Str {
  :dangerous | true  => "NOT SAFE. The hose is still under pressure."
  :dangerous | false => "NOT SAFE. Water is still reaching the hose."
  :untidy    | _     => "SAFE. The hose comes off dry, but there are faults in the work."
  :faultless | _     => "SAFE. The hose comes off dry, and nothing was shut off unnecessarily."
}

// The shortest route, to go under the map.
pub fn summary(review: Review) -> Text {
  hazard =
    review.hazards.min_by(hazard => hazard.route.size) else return "Press Enter for the report."
  cause = match hazard.cause {
    :source(label) => label[..]
    :trapped => "trapped pressure"
  }

  pipes = hazard.route.map(pipe => pipe_name(pipe)).join(" < ")
  "Hose < {pipes} < {cause}. Press Enter for the report."
}

const how_to_prove = "After your last valve or pump, check that an open drain for the hose is dry."

pub fn sections(plant: Plant, water: Water, review: Review) -> List<Section> {
  routes = review.hazards.map(hazard => explain(plant, water, hazard))
  remarks: List<Section> = [
    Section { heading: "Shut off unnecessarily", lines: listing(plant, review.needlessly_shut) },
    Section { heading: "If you put any of that back", lines: warnings(plant, review) },
    Section {
      heading: "Left without water unnecessarily",
      lines: listing(plant, review.needlessly_dry),
    },
    Section {
      heading: "Not tagged, though turning it would let water into the hose",
      lines: listing(plant, review.untagged),
    },
    Section { heading: "Left gushing", lines: listing(plant, review.left_gushing) },
    Section {
      heading: "Not proved dead",
      lines: if review.lacks_proof { [how_to_prove] } else { [] },
    },
    Section {
      heading: "To make it safe",
      lines: review.still_to_do.map(move => instruction(plant, move, review.reasons)),
    },
    Section { heading: "What the drawing didn't show", lines: plant.corrections + wear(plant) },
  ]

  routes + remarks.filter(section => not section.lines.is_empty())
}

fn warnings(plant: Plant, review: Review) -> List<Text> {
  drains = review.would_gush.map(
    drain => "{capitalized(place_noting_undrawn(plant, drain))} would gush, so shut it first."
  )
  if not review.warns_of_pressure { return drains }
  ["Trapped pressure could get into the hose, so drain it again afterward."] + drains
}

fn wear(plant: Plant) -> List<Text> {
  valve = plant.actual.network.worn else return []
  ["{capitalized(place(plant, valve.label))} is worn, and passes a trickle."]
}

fn listing(plant: Plant, labels: [Label]) -> List<Text> {
  labels.map(label => capitalized(place_noting_undrawn(plant, label)))
}

// There's a line for each pipe on the route, which says what lies behind it.
fn explain(plant: Plant, water: Water, hazard: Hazard) -> Section {
  (heading, ending) = match hazard.cause {
    :source(label) => (
      "From the hose to {plant.actual.piping.labeled(label).title()}",
      "is fed by {place_noting_undrawn(plant, label)}",
    )
    :trapped => (
      "From the hose to trapped pressure",
      "is closed off, and holds pressure that hasn't been drained",
    )
  }

  var lines = List<Text>()
  for at, pipe in hazard.route {
    behind = match hazard.route.get(at + 1) {
      some(next) => "joins {pipe_name(next)} by {passages(plant, water, pipe, next)}"
      none => copy ending
    }

    lines.push("{pipe_name(pipe).pad_end(3)} {behind}")
  }

  Section { heading, lines }
}

fn passages(plant: Plant, water: Water, pipe: Pipe, upstream: Pipe) -> Text {
  valves = verdict.passages(water, pipe, upstream).map(label => {
    place_noting_undrawn(plant, label) + if water.network.is_worn(label) { " (worn)" } else { "" }
  })

  valves.join(", and by ")
}

fn place_noting_undrawn(plant: Plant, label: Str) -> Text {
  spot = plant.actual.piping.spot_of(label)
  fitting = plant.actual.piping.fittings[spot]
  remark = if plant.drawing.piping.fittings.get(spot) == fitting { "" } else { " (not drawn)" }
  place(plant, label) + remark
}

fn place(plant: Plant, label: Str) -> Text {
  piping = plant.actual.piping
  "{piping.labeled(label).title()} in the {plant.building.name_at(piping.spot_of(label))}"
}

fn instruction(plant: Plant, move: Move, reasons: [Reason]) -> Text {
  verb = match (plant.actual.piping.labeled(move.label).kind, move.opens) {
    (:pump(_), true) => "Start"
    (:pump(_), false) => "Stop"
    (_, true) => "Open"
    (_, false) => "Shut"
  }

  step = "{verb} {place_noting_undrawn(plant, move.label)}"
  reason = reasons.first_where(reason => reason.to_shut == move.label) else return step
  fed = if reason.drain is some(drain) { "drain {drain}" } else { "the hose" }
  "{step}, or {reason.source} will feed {fed}"
}
