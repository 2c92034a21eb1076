// What the trainee can tell about a spot by standing at it.
import ./grid { Spot }
import ./job { Job }
import ./layout { Layout, pipe_name }
import ./network { Outlet, Pipe }
import ./piping { Fitting }
import ./water { Water }

const hiss = "It hisses."

// A worn valve's hiss goes on a second line if there's no room for it in `columns`.
pub fn spot(layout: Layout, job: Job, at: Spot, columns: Size) -> Text {
  fitting = layout.piping.fittings.get(at) else return pipework(layout, at)
  state = condition(fitting, job.water, layout.pipes_at(at)[0])
  tag = if job.tags.has(fitting.label) { " It's tagged." } else { "" }
  sight = "{introduce(layout, fitting, at)}, {state}.{tag}"
  if not job.water.network.is_worn(fitting.label) or not job.water.is_any_drain_trickling() {
    return sight
  }

  gap = if sight.size + hiss.size < columns { " " } else { "\n" }
  sight + gap + hiss
}

// The drawing doesn't name its pipes, since the alterations have split some and joined others.
pub fn drawn_spot(drawing: Layout, at: Spot) -> Text {
  fitting = drawing.piping.fittings.get(at) else return ""
  "The drawing shows {fitting.title()} here."
}

fn pipe_names(layout: Layout, at: Spot) -> Text {
  layout.pipes_at(at).map(pipe => pipe_name(pipe)).join(" and ")
}

fn pipework(layout: Layout, at: Spot) -> Text {
  match layout.piping.arms_at(at).size {
    0 => ""
    3 => "A tee in pipe {pipe_names(layout, at)}."
    4 => "A crossing, with no joint: {pipe_names(layout, at)}."
    else => "Pipe {pipe_names(layout, at)}."
  }
}

fn introduce(layout: Layout, fitting: Fitting, at: Spot) -> Text {
  place = if layout.pipes_at(at).size == 2 { "between" } else { "on" }
  "{capitalized(fitting.title())}, {place} {pipe_names(layout, at)}"
}

// A gauge can't tell trapped pressure from a live source, but an open drain can.
fn condition(fitting: Fitting, water: Water, pipe: Pipe) -> Text {
  is_open = water.open.has(fitting.label)
  match fitting.kind {
    :valve(_) => if is_open { "is open" } else { "is shut" }
    :one_way(outlet) => "lets water out only to the {outlet.name}"
    :drain => match water.state_of(Outlet { label: fitting.label, pipe }) {
      :shut => "is shut"
      :dry => "is open and dry"
      :trickling => "is open and trickling"
      :gushing => "is open and gushing"
    }
    :gauge => if water.pressurized.has(pipe) { "reads 6.0 bar" } else { "reads 0.0 bar" }
    :hose => "is the one to be disconnected"
    :town_main | :roof_tank => "is a source that can't be turned off"
    :pump(_) => if is_open { "is running" } else { "is stopped" }
    :machine(_) => if water.supplied().has(pipe) { "has water" } else { "has lost its supply" }
  }
}

pub fn capitalized(text: Str) -> Text { text[..1].upper_ascii() + text[1..] }
