// Why the steps can end by shutting drains.
part of finishing

// Shutting things makes no pipe live, and starts no drain gushing.
proof fn shutting_is_harmless(start: Water, moves: [Move]) {
  require every move in moves { not move.opens }

  claim every end: Water {
    if start.leads_to(moves, end) {
      every pipe: Pipe {
        if end.is_live(pipe) { start.is_live(pipe) }
      }
    }
  }

  claim every end: Water, label: Label {
    if start.leads_to(moves, end) and end.is_gushing(label) { start.is_gushing(label) }
  } by {
    routes_carry_over(start.network.sound(), end.open, start.open)
  }

  last = moves.last() else return
  shutting_is_harmless(start, moves[..moves.size - 1])
  prove every earlier: Water, end: Water {
    if end.follows(earlier, last) {
      every pipe: Pipe {
        if end.is_live(pipe) { earlier.is_live(pipe) }
      }
    }
  } by {
    adds_no_pressure(earlier, last, end)
  }
}
