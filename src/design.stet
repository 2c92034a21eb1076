// Generates a plant as it was first built, which is how the drawing still shows it.
import ./building { room_width }
import ./fitter { Fitter, Part }
import ./piping { Kind }

const machine_names: List<Text> = [
  "boiler", "chiller", "eyewash station", "fire sprinklers", "laundry", "water softener",
  "compressor cooler", "canteen supply", "safety shower",
]

const hose_inlets: List<List<Part>> = [
  [:open_valve, :gauge],
  [:open_valve, :drain, :gauge],
  [:open_valve, :drain, :one_way],
]

const hose_outlets: List<List<Part>> = [
  [:drain, :open_valve],
  [:gauge, :open_valve],
  [:drain, :one_way, :open_valve],
]

const cross_ties: List<List<Part>> = [[:open_valve], [:shut_valve], [:open_valve, :one_way]]

pub fn build(edit fitter: Fitter, machines: Size, ties: Size) {
  add_header(edit fitter)
  add_hose_line(edit fitter)
  for _ in 0..machines { add_machine(edit fitter) }
  for _ in 0..ties { add_cross_tie(edit fitter) }
  for kind in [Kind.gauge, Kind.drain] {
    spot = fitter.pick(fitter.bare_spots())
    fitter.piping.fit(spot, kind)
  }
}

// The header crosses the whole building, and has a source at each end.
fn add_header(edit fitter: Fitter) {
  east_wall = fitter.building.far_corner.x
  var ends = [
    fitter.pick(fitter.empty_spots().filter(spot => spot.x <= room_width / 2)),
    fitter.pick(fitter.empty_spots().filter(spot => spot.x >= east_wall - room_width / 2)),
  ]
  fitter.rng.shuffle(edit ends)

  path = fitter.run_line(ends[0], ends[1], [])
  third = path.size / 3
  fitter.piping.fit(ends[0], :town_main)
  fitter.equip(path.first_items(third), [:open_valve])
  fitter.equip(path[third..2 * third], [:open_valve])

  is_pumped = fitter.rng.chance(0.5)
  fitter.piping.fit(ends[1], if is_pumped { :pump("well pump") } else { :roof_tank })
  discharge: List<Part> = if is_pumped { [:one_way, :open_valve] } else { [:open_valve] }
  fitter.equip(path.last_items(third).reversed(), discharge)
}

// The hose is on a loop, so that water can usually come at it from both ends.
fn add_hose_line(edit fitter: Fitter) {
  hose = fitter.pick(fitter.empty_spots())
  tees = fitter.bare_spots()
  inlet = fitter.pick_near(tees, hose, 6, 12)
  fitter.run_line(inlet, hose, fitter.pick(hose_inlets))

  still_bare = tees.filter(spot => fitter.piping.is_bare_run(spot) and spot.distance_to(inlet) > 3)
  outlet = fitter.pick_near(still_bare, hose, 6, 12)
  fitter.run_line(hose, outlet, fitter.pick(hose_outlets))
  fitter.piping.fit(hose, :hose)
}

// Returns what the machine is called.
pub fn add_machine(edit fitter: Fitter) -> ignorable Text {
  unused = machine_names.filter(
    name => fitter.piping.fittings.all((_, fitting) => fitting.kind != :machine(name))
  )
  name = fitter.pick(unused)
  spot = fitter.pick(fitter.empty_spots())
  tee = fitter.pick_near(fitter.bare_spots(), spot, 3, 9)
  fitter.run_line(tee, spot, [:open_valve])
  fitter.piping.fit(spot, :machine(name))
  fitter.piping.fittings[spot].title()
}

fn add_cross_tie(edit fitter: Fitter) {
  from = fitter.pick(fitter.bare_spots())
  to = fitter.pick_near(fitter.bare_spots(), from, 4, 12)
  fitter.run_line(from, to, fitter.pick(cross_ties))
}
