// What a plant has to be like, worn valve and all, to be fit to offer her.
import ./network { Network }
import ./plan
import ./water { Move, Water, is_supplied }

pub spec fn keeps_a_machine(water: Water) -> Bool {
  any machine in water.network.machines { is_supplied(water.network, water.open, machine.pipe) }
}

// Whether the real hose is still live after every job from the drawing.
pub spec fn defeats_the_drawing(actual: Network, drawing: Network) -> Bool {
  if not drawing.has_unique_labels() { return false }

  drawn_plan = plan.find(drawing) else return false
  every start: Water, moves: List<Move>, end: Water {
    if identical(start.network, actual)
        and start.is_untouched()
        and is_from_drawing(drawing, drawn_plan, moves)
        and start.leads_to(moves, end) {
      end.is_hose_live()
    }
  }
}

// Whether these moves shut some or all of what the drawing's plan does, and then open any of the
// drawing's drains.
spec fn is_from_drawing(drawing: Network, drawn_plan: [Move], moves: [Move]) -> Bool {
  every at in 0..moves.size {
    if moves[at].opens {
      any drain in drawing.drains { drain.label == moves[at].label }
    } else {
      drawn_plan.has(moves[at]) and every earlier in 0..at { not moves[earlier].opens }
    }
  }
}
