// What a plant has to be like, worn valve and all, to be fit to offer her. The generator tries
// again until these rules are met, so changing any of them gives some numbers another plant.
part lemmas/fitness

import ./alterations { sump_pumps }
import ./finishing
import ./job { Job, Tagged }
import ./network { Label, Lineup, Link, Network, Pipe, Trail, joins_its_ends, routes_carry_over }
import ./plant { Plant }
import ./review { Review }
import ./textbook { always_works, textbook_for }
import ./water { Move, Water, is_drained, is_fed, is_supplied }

// There was room to build the plant, but it has no textbook job, or it isn't fit to offer.
pub data Unfit {}

// What's proved of a plant that's fit. `is_fit` asks a little more.
pub spec fn is_fair(plant: Plant) -> Bool {
  keeps_a_machine(plant.after_textbook())
    and leaves_none_on(plant.after_textbook(), sump_pumps(plant.actual.piping))
    and defeats_the_drawing(plant.actual.network, plant.drawing.network)
}

// A worn valve changes the textbook's job, so this is asked both before and after one is worn.
pub fn is_fit(plant: Plant) -> Bool {
  claim if result { is_fair(plant) }

  finished = plant.after_textbook()
  keeps_enough_machines(finished)
    and starts_with_no_machine_dry(plant.actual.network)
    and not relies_on(finished, sump_pumps(plant.actual.piping))
    and is_misleading(plant.drawing.network, plant.actual.network)
}

// A valve is worn only if the sound plant's textbook job relies on it to hold.
pub fn is_worth_wearing(sound: Plant, valve: Link) -> Bool {
  not Water.new(sound.actual.with_worn(valve).network).after(sound.textbook).is_hose_safe()
}

// Does the textbook's job as she would, with the tags that it needs, and has it judged. This is
// asked whenever a valve is worn, and is the only rule here that `--worn` has to meet.
pub fn can_be_done_faultlessly(network: Network, textbook: [Move]) -> Bool {
  proved require always_works(network, textbook)

  var job = Job.new(network)
  for move in finishing.remaining(copy job.water, textbook) {
    job.turn(move.label) catch Tagged {} { panic("nothing is tagged yet") }
    job.stand_at(move.label)
  }

  for label in Review.of(job, textbook).untagged { job.toggle_tag(label) }
  Review.of(job, textbook).grade() is :faultless
}

// An alteration can put a one-way valve in a machine's way.
fn starts_with_no_machine_dry(network: Network) -> Bool {
  Water.new(network).dry_machines().is_empty()
}

pub spec fn keeps_a_machine(water: Water) -> Bool {
  any machine in water.network.machines { is_supplied(water.network, water.open, machine.pipe) }
}

// Shutting down the whole plant has to be wasteful, so the textbook's job keeps most machines
// supplied. A worn valve makes it shut farther valves, and then one machine is enough.
fn keeps_enough_machines(finished: Water) -> Bool {
  claim if result { keeps_a_machine(finished) }

  machines = finished.network.machines
  supplied = finished.supplied()
  kept = machines.count(machine => supplied.has(machine.pipe))
  if finished.network.worn is none { kept * 2 > machines.size } else { kept > 0 }
}

// Whether each machine that's supplied has more than a trickle from a source that isn't one of
// these.
pub spec fn leaves_none_on(water: Water, pumps: [Label]) -> Bool {
  every machine in water.network.machines {
    if is_supplied(water.network, water.open, machine.pipe) {
      any source in water.network.sources {
        not pumps.has(source.label)
          and source.is_on(water.open)
          and water.network.sound().has_route(water.open, :downstream, source.pipe, machine.pipe)
      }
    }
  }
}

// Whether any machine has no supply but these pumps.
fn relies_on(water: Water, pumps: [Label]) -> Bool {
  claim result == not leaves_none_on(water, pumps)

  network = water.network
  others =
    network.sources.filter(source => source.is_on(water.open) and not pumps.has(source.label))
  spared = network.sound().reached(water.open, :downstream, others.map(source => source.pipe))
  supplied = water.supplied()
  network.machines.any(machine => supplied.has(machine.pipe) and not spared.has(machine.pipe))
}

// Whether the real hose is still live after every job from the drawing.
pub spec fn defeats_the_drawing(actual: Network, drawing: Network) -> Bool {
  if not drawing.has_unique_labels() { return false }

  drawn_textbook = textbook_for(drawing) else return false
  every start: Water, moves: List<Move>, end: Water {
    if identical(start.network, actual)
        and start.is_untouched()
        and is_from_drawing(drawing, drawn_textbook, moves)
        and start.leads_to(moves, end) {
      end.is_hose_live()
    }
  }
}

// Whether these moves shut some or all of what the drawing's textbook job does, and then open
// any of the drawing's drains.
spec fn is_from_drawing(drawing: Network, drawn_textbook: [Move], moves: [Move]) -> Bool {
  every at in 0..moves.size {
    if moves[at].opens {
      any drain in drawing.drains { drain.label == moves[at].label }
    } else {
      drawn_textbook.has(moves[at]) and every earlier in 0..at { not moves[earlier].opens }
    }
  }
}

// Tries the drawing's own textbook job and all the jobs from the drawing on the real pipes, and
// returns true if they all fail.
fn is_misleading(drawing: Network, actual: Network) -> Bool {
  require actual.drains.all(drain => not actual.usual_lineup.has(drain.label))
  require drawing.drains.all(drain => not actual.is_valve_or_pump(drain.label))

  claim if result { defeats_the_drawing(actual, drawing) }

  drawn_textbook = textbook_for(drawing) else return false
  shutting = drawn_textbook.filter(move => not move.opens)

  // An open drain never adds pressure, so it's enough to try them all at once.
  draining = drawing.drains.map(drain => Move.open(drain.label))
  start = Water.new(actual)
  if start.is_hose_safe() or can_make_safe(start, shutting, draining) { return false }

  // Those jobs open only drains, but the drawing's own may also open a cross-tie on the way to one.
  if start.after(drawn_textbook).after(draining).is_hose_safe() { return false }

  prove every usual: Water, moves: List<Move>, end: Water {
    if identical(usual.network, actual)
        and usual.is_untouched()
        and is_from_drawing(drawing, drawn_textbook, moves)
        and usual.leads_to(moves, end) {
      end.is_hose_live()
    }
  } by {
    stays_live(usual, shutting, draining, moves)
  }

  true
}

// Whether some choice of the moves in `shutting`, and then all of `draining`, makes the hose safe.
// Shutting more isn't always safer, since a valve may be in the way of a drain.
fn can_make_safe(water: Water, shutting: [Move], draining: [Move]) -> Bool {
  proved require shuts_then_drains(water.network, shutting, draining)

  claim result or never_empties_hose(water, shutting, draining)

  move = shutting.first() else {
    end = water.after(draining)
    prove every open: Lineup {
      if can_line_up(water.open, shutting, draining, open) and empties_hose(water.network, open) {
        empties_hose(water.network, end.open)
      }
    } by {
      more_drains_empty_it_too(water.network, open, end.open)
    }

    return end.is_hose_safe()
  }

  rest = shutting[1..]
  can_make_safe(water, rest, draining) or can_make_safe(water.after([move]), rest, draining)
}
