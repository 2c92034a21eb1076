// Facts about replaying moves, for the proofs.
part of water

proof fn moves_agree(
  earlier: Water,
  other_earlier: Water,
  move: Move,
  end: Water,
  other_end: Water,
) {
  require other_earlier.is_like(earlier)
  require end.follows(earlier, move) and other_end.follows(other_earlier, move)

  claim other_end.is_like(end)

  routes_carry_over(end.network, end.open, other_end.open)
  routes_carry_over(end.network, other_end.open, end.open)
  prove every pipe: Pipe {
    is_fed(end.network, end.open, pipe) == is_fed(end.network, other_end.open, pipe)
  }

  prove every pipe: Pipe {
    is_drained(end.network, end.open, pipe) == is_drained(end.network, other_end.open, pipe)
  }
}

proof fn replays_agree(moves: [Move]) {
  claim every start: Water, other_start: Water, end: Water, other_end: Water {
    if other_start.is_like(start)
        and start.leads_to(moves, end)
        and other_start.leads_to(moves, other_end) {
      other_end.is_like(end)
    }
  }

  last = moves.last() else return
  replays_agree(moves[..moves.size - 1])
  prove every earlier: Water, other_earlier: Water, end: Water, other_end: Water {
    if other_earlier.is_like(earlier)
        and end.follows(earlier, last)
        and other_end.follows(other_earlier, last) {
      other_end.is_like(end)
    }
  } by {
    moves_agree(earlier, other_earlier, last, end, other_end)
  }
}
