// Facts about replaying moves, for the proofs.
part of water

proof fn starts_agree() {
  claim every start: Water, other: Water {
    if start.is_untouched() and other.is_untouched() and identical(start.network, other.network) {
      other.is_like(start)
    }
  } by {
    routes_carry_over(start.network, start.open, other.open)
    routes_carry_over(start.network, other.open, start.open)
  }
}

pub proof fn dry_alike(water: Water, other: Water) {
  require other.is_like(water)

  claim every label: Label { other.is_dry(label) == water.is_dry(label) }

  routes_carry_over(water.network, water.open, other.open)
  routes_carry_over(water.network, other.open, water.open)
}

proof fn moves_agree(
  earlier: Water,
  other_earlier: Water,
  move: Move,
  end: Water,
  other_end: Water,
) {
  require other_earlier.is_like(earlier)
  require end.follows(earlier, move) and other_end.follows(other_earlier, move)

  claim other_end.is_like(end)

  routes_carry_over(end.network, end.open, other_end.open)
  routes_carry_over(end.network, other_end.open, end.open)
  prove every pipe: Pipe {
    is_fed(end.network, end.open, pipe) == is_fed(end.network, other_end.open, pipe)
  }

  prove every pipe: Pipe {
    is_drained(end.network, end.open, pipe) == is_drained(end.network, other_end.open, pipe)
  }
}

// The same moves from the same state have only one outcome.
proof fn replays_agree(moves: [Move]) {
  claim every start: Water, other_start: Water, end: Water, other_end: Water {
    if other_start.is_like(start)
        and start.leads_to(moves, end)
        and other_start.leads_to(moves, other_end) {
      other_end.is_like(end)
    }
  }

  last = moves.last() else return
  replays_agree(moves[..moves.size - 1])
  prove every earlier: Water, other_earlier: Water, end: Water, other_end: Water {
    if other_earlier.is_like(earlier)
        and end.follows(earlier, last)
        and other_end.follows(other_earlier, last) {
      other_end.is_like(end)
    }
  } by {
    moves_agree(earlier, other_earlier, last, end, other_end)
  }
}

// Only opening a shut hand valve, or starting a stopped pump, can make a pipe live.
pub proof fn adds_no_pressure(earlier: Water, move: Move, end: Water) {
  require end.follows(earlier, move) and not (move.opens and earlier.is_shut_off(move.label))

  claim every pipe: Pipe {
    if end.is_live(pipe) { earlier.is_live(pipe) }
  }

  routes_carry_over(end.network, end.open, earlier.open)
  routes_stay_in(end.network, earlier.open, :downstream, pipe => earlier.is_live(pipe))
}

// Making two lists of moves in one go is the same as making the second from where the first ends.
pub proof fn replays_join(start: Water, first: [Move], middle: Water, second: [Move]) {
  require start.leads_to(first, middle)

  claim every end: Water {
    if start.leads_to(first + second, end) { middle.leads_to(second, end) }
  }

  if second.size == 0 {
    replays_agree(first)
  } else {
    replays_join(start, first, middle, second[..second.size - 1])
  }
}

pub proof fn replays_start_alike(moves: [Move]) {
  claim every start: Water, other: Water, end: Water {
    if other.is_like(start) and other.leads_to(moves, end) { start.leads_to(moves, end) }
  }

  if moves.size > 0 { replays_start_alike(moves[..moves.size - 1]) }
}
