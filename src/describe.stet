// What the trainee can tell about a spot by standing at it.
import ./grid { Spot }
import ./job { Job }
import ./layout { Layout, pipe_name }
import ./network { Pipe }
import ./piping { Fitting }
import ./water { Water }

pub fn spot(layout: Layout, job: Job, at: Spot) -> Text {
  pipes = layout.pipes_at(at)
  names = pipes.map(pipe => pipe_name(pipe)).join(" and ")
  fitting = layout.piping.fittings.get(at) else {
    return match layout.piping.arms_at(at).size {
      0 => ""
      3 => "A tee in pipe {names}."
      4 => "A crossing, with no joint: {names}."
      else => "Pipe {names}."
    }
  }

  place = if pipes.size == 2 { "between" } else { "on" }
  tag = if job.tags.has(fitting.label) { " It's tagged." } else { "" }
  "{capitalized(fitting.title())}, {place} {names}, {condition(fitting, job.water, pipes[0])}.{tag}"
}

// A gauge can't tell trapped pressure from a live source, but an open drain can.
fn condition(fitting: Fitting, water: Water, pipe: Pipe) -> Text {
  is_open = water.open.has(fitting.label)
  is_fed = water.fed().has(pipe)
  match fitting.kind {
    :valve(_) => if is_open { "is open" } else { "is shut" }
    :one_way(outlet) => "lets water out only to the {outlet.name}"
    :drain if not is_open => "is shut"
    :drain => if is_fed { "is open and gushing" } else { "is open and dry" }
    :gauge => if water.pressurized.has(pipe) { "reads 6.0 bar" } else { "reads 0.0 bar" }
    :hose => "is the one to be disconnected"
    :town_main | :roof_tank => "is a source that can't be turned off"
    :pump(_) => if is_open { "is running" } else { "is stopped" }
    :machine(_) => if is_fed { "has water" } else { "has lost its supply" }
  }
}

pub fn capitalized(text: Str) -> Text { text[..1].upper_ascii() + text[1..] }
