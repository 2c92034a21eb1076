// Facts about replaying moves, for the proofs.
part of water

// Whatever a source reaches, it reaches the next pipe too.
pub proof fn feed_spreads(network: Network, open: Lineup) {
  claim every from: Pipe, to: Pipe {
    if is_fed(network, open, from) and network.flows(open, from, to) { is_fed(network, open, to) }
  } by {
    route_extends(network, open, :downstream, from, to)
  }
}

pub proof fn live_pipes_spread(water: Water) {
  claim every from: Pipe, to: Pipe {
    if water.is_live(from) and water.network.flows(water.open, from, to) { water.is_live(to) }
  }

  feed_spreads(water.network, water.open)
  sound_routes_carry_over(water.network, water.open)
}

// A source that reached the pipe would reach the drain.
pub proof fn dry_runs_are_unfed(network: Network, open: Lineup) {
  claim every pipe: Pipe, drain: Outlet {
    if runs_dry(network, open, pipe, drain) { not is_fed(network, open, pipe) }
  }

  feed_spreads(network, open)
  routes_stay_in(network, open, :upstream, pipe => not is_fed(network, open, pipe))
}

// There's no trickle unless a source supplies one side of the worn valve.
proof fn trickles_start_at(network: Network, open: Lineup, worn: Link) {
  require network.worn == worn
  require not is_supplied(network, open, worn.from) and not is_supplied(network, open, worn.to)

  claim every pipe: Pipe {
    if is_fed(network, open, pipe) { is_supplied(network, open, pipe) }
  }

  feed_spreads(network.sound(), open)
  prove every from: Pipe, to: Pipe {
    if is_supplied(network, open, from) and network.flows(open, from, to) {
      network.sound().flows(open, from, to)
    }
  }

  routes_stay_in(network, open, :downstream, pipe => is_supplied(network, open, pipe))
  prove every source in network.sources {
    if source.is_on(open) { is_supplied(network, open, source.pipe) }
  } by {
    joins_its_ends(network.sound(), open, :downstream, Trail { pipes: [source.pipe] })
  }
}

// A pipe with no supply empties if the next one does.
proof fn draining_reaches_back(network: Network, open: Lineup, from: Pipe, to: Pipe) {
  require network.flows(open, from, to) and not is_supplied(network, open, from)

  claim if is_drained(network, open, to) { is_drained(network, open, from) }

  route_extends(network, open, :upstream, to, from)
  if network.sound().flows(open, from, to) {
    route_extends(network.sound(), open, :upstream, to, from)
    return
  }

  if not is_drained(network, open, to) { return }

  // The two are joined by the worn valve and neither has a supply, so no drain is trickling.
  sound_routes_carry_over(network, open)
  dry_runs_are_unfed(network, open)
  dry_runs_are_unfed(network.sound(), open)
  if network.worn is some(worn) { trickles_start_at(network, open, worn) }
}

// The order of a lineup makes no difference.
proof fn lineups_agree(network: Network, open: Lineup, other: Lineup) {
  spec is_same = every label: Label { open.has(label) == other.has(label) }

  claim if is_same {
    every pipe: Pipe {
      is_fed(network, open, pipe) == is_fed(network, other, pipe)
        and is_supplied(network, open, pipe) == is_supplied(network, other, pipe)
        and is_drained(network, open, pipe) == is_drained(network, other, pipe)
    }
  }

  if not is_same { return }

  dry_runs_agree(network, open, other)
  dry_runs_agree(network.sound(), open, other)
}

proof fn dry_runs_agree(network: Network, open: Lineup, other: Lineup) {
  require every label: Label { open.has(label) == other.has(label) }

  claim every pipe: Pipe { is_fed(network, open, pipe) == is_fed(network, other, pipe) }
  claim every pipe: Pipe, drain: Outlet {
    runs_dry(network, open, pipe, drain) == runs_dry(network, other, pipe, drain)
  }

  routes_carry_over(network, open, other)
  routes_carry_over(network, other, open)
}

proof fn starts_agree() {
  claim every start: Water, other: Water {
    if start.is_untouched() and other.is_untouched() and identical(start.network, other.network) {
      other.is_like(start)
    }
  } by {
    lineups_agree(start.network, start.open, other.open)
  }
}

pub proof fn supplied_alike(water: Water, other: Water) {
  require other.is_like(water)

  claim every label: Label { other.is_dry(label) == water.is_dry(label) }
  claim every label: Label { other.is_gushing(label) == water.is_gushing(label) }

  lineups_agree(water.network, water.open, other.open)
}

proof fn moves_agree(
  earlier: Water,
  other_earlier: Water,
  move: Move,
  end: Water,
  other_end: Water,
) {
  require other_earlier.is_like(earlier)
  require end.follows(earlier, move) and other_end.follows(other_earlier, move)

  claim other_end.is_like(end)

  routes_carry_over(end.network, end.open, other_end.open)
  routes_carry_over(end.network, other_end.open, end.open)
  lineups_agree(end.network, end.open, other_end.open)
}

// The same moves from the same state have only one outcome.
proof fn replays_agree(moves: [Move]) {
  claim every start: Water, other_start: Water, end: Water, other_end: Water {
    if other_start.is_like(start)
        and start.leads_to(moves, end)
        and other_start.leads_to(moves, other_end) {
      other_end.is_like(end)
    }
  }

  last = moves.last() else return
  replays_agree(moves[..moves.size - 1])
  prove every earlier: Water, other_earlier: Water, end: Water, other_end: Water {
    if other_earlier.is_like(earlier)
        and end.follows(earlier, last)
        and other_end.follows(other_earlier, last) {
      other_end.is_like(end)
    }
  } by {
    moves_agree(earlier, other_earlier, last, end, other_end)
  }
}

// Only opening a shut hand valve, or starting a stopped pump, can make a pipe live.
pub proof fn adds_no_pressure(earlier: Water, move: Move, end: Water) {
  require end.follows(earlier, move) and not (move.opens and earlier.is_shut_off(move.label))

  claim every pipe: Pipe {
    if end.is_live(pipe) { earlier.is_live(pipe) }
  }

  routes_carry_over(end.network, end.open, earlier.open)
  live_pipes_spread(earlier)
  routes_stay_in(end.network, earlier.open, :downstream, pipe => earlier.is_live(pipe))
}

// Making two lists of moves in one go is the same as making the second from where the first ends.
pub proof fn replays_join(start: Water, first: [Move], middle: Water, second: [Move]) {
  require start.leads_to(first, middle)

  claim every end: Water {
    if start.leads_to(first + second, end) { middle.leads_to(second, end) }
  }

  if second.size == 0 {
    replays_agree(first)
  } else {
    replays_join(start, first, middle, second[..second.size - 1])
  }
}

pub proof fn replays_start_alike(moves: [Move]) {
  claim every start: Water, other: Water, end: Water {
    if other.is_like(start) and other.leads_to(moves, end) { start.leads_to(moves, end) }
  }

  if moves.size > 0 { replays_start_alike(moves[..moves.size - 1]) }
}
