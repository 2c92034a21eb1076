// What a plant has to be like, worn valve and all, to be fit to offer her.
part lemmas/fitness

import ./network { Label, Lineup, Network, Pipe, Trail, joins_its_ends, routes_carry_over }
import ./plan
import ./water { Move, Water, is_drained, is_fed, is_supplied }

pub spec fn keeps_a_machine(water: Water) -> Bool {
  any machine in water.network.machines { is_supplied(water.network, water.open, machine.pipe) }
}

// Whether each machine that's supplied has more than a trickle from a source that isn't one of
// these.
pub spec fn leaves_none_on(water: Water, pumps: [Label]) -> Bool {
  every machine in water.network.machines {
    if is_supplied(water.network, water.open, machine.pipe) {
      any source in water.network.sources {
        not pumps.has(source.label)
          and source.is_on(water.open)
          and water.network.sound().has_route(water.open, :downstream, source.pipe, machine.pipe)
      }
    }
  }
}

// Whether any machine has no supply but these pumps.
pub fn relies_on(water: Water, pumps: [Label]) -> Bool {
  claim result == not leaves_none_on(water, pumps)

  network = water.network
  others =
    network.sources.filter(source => source.is_on(water.open) and not pumps.has(source.label))
  spared = network.sound().reached(water.open, :downstream, others.map(source => source.pipe))
  supplied = water.supplied()
  network.machines.any(machine => supplied.has(machine.pipe) and not spared.has(machine.pipe))
}

// Whether the real hose is still live after every job from the drawing.
pub spec fn defeats_the_drawing(actual: Network, drawing: Network) -> Bool {
  if not drawing.has_unique_labels() { return false }

  drawn_plan = plan.find(drawing) else return false
  every start: Water, moves: List<Move>, end: Water {
    if identical(start.network, actual)
        and start.is_untouched()
        and is_from_drawing(drawing, drawn_plan, moves)
        and start.leads_to(moves, end) {
      end.is_hose_live()
    }
  }
}

// Whether these moves shut some or all of what the drawing's plan does, and then open any of the
// drawing's drains.
spec fn is_from_drawing(drawing: Network, drawn_plan: [Move], moves: [Move]) -> Bool {
  every at in 0..moves.size {
    if moves[at].opens {
      any drain in drawing.drains { drain.label == moves[at].label }
    } else {
      drawn_plan.has(moves[at]) and every earlier in 0..at { not moves[earlier].opens }
    }
  }
}

// Tries the jobs from the drawing on the real pipes, and returns true if they all fail.
pub fn is_misleading(drawing: Network, actual: Network) -> Bool {
  require actual.drains.all(drain => not actual.usual_lineup.has(drain.label))
  require drawing.drains.all(drain => not actual.is_valve_or_pump(drain.label))

  claim if result { defeats_the_drawing(actual, drawing) }

  drawn_plan = plan.find(drawing) else return false
  shutting = drawn_plan.filter(move => not move.opens)

  // An open drain never adds pressure, so it's enough to try them all at once.
  draining = drawing.drains.map(drain => Move.open(drain.label))
  start = Water.new(actual)
  if start.is_hose_safe() or can_make_safe(start, shutting, draining) { return false }

  prove every usual: Water, moves: List<Move>, end: Water {
    if identical(usual.network, actual)
        and usual.is_untouched()
        and is_from_drawing(drawing, drawn_plan, moves)
        and usual.leads_to(moves, end) {
      end.is_hose_live()
    }
  } by {
    stays_live(usual, shutting, draining, moves)
  }

  true
}

// Whether some choice of the moves in `shutting`, and then all of `draining`, makes the hose safe.
// Shutting more isn't always safer, since a valve may be in the way of a drain.
fn can_make_safe(water: Water, shutting: [Move], draining: [Move]) -> Bool {
  proved require shuts_then_drains(water.network, shutting, draining)

  claim result or never_empties_hose(water, shutting, draining)

  move = shutting.first() else {
    end = water.after(draining)
    prove every open: Lineup {
      if can_line_up(water.open, shutting, draining, open) and empties_hose(water.network, open) {
        empties_hose(water.network, end.open)
      }
    } by {
      more_drains_empty_it_too(water.network, open, end.open)
    }

    return end.is_hose_safe()
  }

  rest = shutting[1..]
  can_make_safe(water, rest, draining) or can_make_safe(water.after([move]), rest, draining)
}
