// The work that has been done on a plant since it was drawn, and that nobody wrote down.
import ./fitter { Fitter, NoRoom, Part }
import ./grid { Spot }
import ./layout { Layout }
import ./network { Label, Pipe }
import ./piping { Kind, Piping }
import ./textbook { textbook_for }
import ./water { Move, Water }

pub type Trap = missing_valve | false_drain | one_way_feed | bypass | sump_pump

const tries_for_each_trap = 8

const sump_pump: Kind = :pump("sump pump")

// Alters the plant so that its textbook job no longer works but another does, and says what was
// done. If this fails, the piping may be left half altered.
pub fn set_trap(edit fitter: Fitter, trap: Trap) -> Text {
  layout = Layout.of(fitter.piping)
  old_textbook = textbook_for(layout.network) else fail NoRoom {}
  isolated = Water.new(layout.network).after(old_textbook)
  section = layout.network.reached(isolated.open, :upstream, [layout.network.hose])
  inside = bare_spots_on(fitter, layout, section)
  live = bare_spots_on(fitter, layout, isolated.fed())

  for _ in 0..tries_for_each_trap {
    fitter.piping = layout.piping
    description = match trap {
      :missing_valve => remove_valve(edit fitter, old_textbook)
      :false_drain => block_drain(edit fitter, inside)
      :one_way_feed => add_bypass(edit fitter, live, inside, :one_way)
      :bypass => add_bypass(edit fitter, live, inside, :open_valve)
      :sump_pump => add_pump(edit fitter, inside)
    } catch NoRoom {} {
      continue
    }

    network = Layout.of(copy fitter.piping).network
    is_dangerous = not Water.new(network).after(old_textbook).is_hose_safe()
    if is_dangerous and textbook_for(network) is not none { return description }
  }

  fail NoRoom {}
}

fn bare_spots_on(fitter: Fitter, layout: Layout, pipes: Set<Pipe>) -> List<Spot> {
  fitter.bare_spots().filter(spot => pipes.has(layout.pipes_at(spot)[0]))
}

// A new line joins the hose's section in another room, so it can't be seen from the hose.
fn pick_hidden_tee(edit fitter: Fitter, inside: [Spot]) -> Spot {
  hose_room = fitter.building.rooms_at(fitter.piping.hose_spot())
  fitter.pick(inside.filter(spot => fitter.building.rooms_at(spot) != hose_room))
}

fn add_bypass(edit fitter: Fitter, live: [Spot], inside: [Spot], part: Part) -> Text {
  tee = pick_hidden_tee(edit fitter, inside)
  supply = fitter.pick_near(live, tee, 3, 10)
  path = fitter.run_line(supply, tee, [part])
  valve =
    path.first_where(spot => fitter.piping.fittings.has(spot)) else panic("it was just fitted")
  "A bypass was added, through {fitter.piping.fittings[valve].title()} in the {fitter.building.name_at(valve)}."
}

fn add_pump(edit fitter: Fitter, inside: [Spot]) -> Text {
  tee = pick_hidden_tee(edit fitter, inside)
  spot = fitter.pick_near(fitter.empty_spots(), tee, 4, 10)
  fitter.run_line(spot, tee, [:one_way])
  label = fitter.piping.fit(spot, sump_pump)
  "Sump pump {label} was installed in the {fitter.building.name_at(spot)}."
}

pub fn sump_pumps(piping: Piping) -> List<Label> {
  piping.fittings.values().filter(fitting => fitting.kind == sump_pump).map(pump => pump.label)
}

fn remove_valve(edit fitter: Fitter, old_textbook: [Move]) -> Text {
  valves = old_textbook.filter(
    move => not move.opens and fitter.piping.labeled(move.label).kind is :valve(_)
  )
  label = fitter.pick(valves).label
  room = fitter.building.name_at(fitter.piping.spot_of(label))
  fitter.piping.remove_fitting(label)
  "Valve {label} in the {room} was replaced by plain pipe."
}

// Puts a one-way valve between the hose and its drain, and a new drain somewhere else.
fn block_drain(edit fitter: Fitter, inside: [Spot]) -> Text {
  [valve_spot, drain_spot] = fitter.rng.sample(inside, 2) else fail NoRoom {}
  outlet = fitter.pick(copy fitter.piping.arms_at(valve_spot))
  valve = fitter.piping.fit(valve_spot, :one_way(outlet))
  drain = fitter.piping.fit(drain_spot, :drain)
  "One-way valve {valve} was fitted in the {fitter.building.name_at(valve_spot)}, "
    + "and drain {drain} in the {fitter.building.name_at(drain_spot)}."
}
