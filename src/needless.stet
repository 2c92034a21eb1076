// What she needn't have shut, and what would come of putting it back.
part lemmas/needless

import ./network { Label, Lineup, Outlet, Pipe, routes_carry_over, routes_reverse, routes_stay_in }
import ./water { Move, Water, is_fed, leaving_alone, makes_safe, replays_join, without }

// Returns candidates that could all have been left alone: if `moves` are made again without them,
// the hose still ends up safe. Where either of two would do, it returns the earlier.
pub fn among(start: Water, moves: [Move], candidates: [Label]) -> List<Label> {
  claim every label in result { candidates.has(label) }
  claim if makes_safe(start, moves) or not result.is_empty() {
    makes_safe(start, leaving_alone(result, moves))
  }

  claim result.is_empty() or can_be_put_back(start, moves, result)

  // No other candidate could have been left alone as well.
  claim every label in candidates {
    result.has(label) or not makes_safe(start, leaving_alone(result + [label], moves))
  }

  var found = List<Label>()
  loop {
    // A shut valve can be in the way of a drain, so leaving one out may free an earlier candidate.
    size_before = found.size
    for label in candidates {
      invariant found.size >= size_before

      more = found + [label]
      if not found.has(label) and is_safe_without(start, moves, more) { found = more }
    }

    if found.size == size_before { return found }
  }
}

fn is_safe_without(start: Water, moves: [Move], labels: [Label]) -> Bool {
  claim result == makes_safe(start, leaving_alone(labels, moves))
  claim if result { can_be_put_back(start, moves, labels) }

  spared = start.after(without(moves, labels))
  proof putting_back_feeds_nothing(start, moves, labels, spared)
  spared.is_hose_safe()
}

pub spec fn can_be_put_back(start: Water, moves: [Move], labels: [Label]) -> Bool {
  every end: Water {
    if start.leads_to(moves, end) and every label in labels { start.open.has(label) } {
      holds_back_no_source(end, labels)
    }
  }
}

// Whether all of these could be opened or started, and still no source would reach the hose.
pub spec fn holds_back_no_source(water: Water, labels: [Label]) -> Bool {
  every open: Lineup {
    if every label in open { water.open.has(label) or labels.has(label) } {
      not is_fed(water.network, open, water.network.hose)
    }
  }
}

// Whether the hose is safe after `steps`, and stays safe while any of these are opened or started.
// Leaving a valve alone would have let the pressure behind it drain, but opening it later may not.
pub fn is_safe_to_put_back(water: Water, steps: [Move], labels: [Label]) -> Bool {
  claim every moves: List<Move> {
    if result and only_opens(labels, moves) { makes_safe(water, steps + moves) }
  }

  finished = water.after(steps)
  prove every moves: List<Move> {
    if makes_safe(finished, moves) { makes_safe(water, steps + moves) }
  } by {
    replays_join(water, steps, finished, moves)
  }

  finished.is_hose_safe() and stays_safe(finished, labels)
}

pub spec fn only_opens(labels: [Label], moves: [Move]) -> Bool {
  every move in moves { move.opens and labels.has(move.label) }
}

fn stays_safe(water: Water, labels: [Label]) -> Bool {
  proved require not water.is_hose_live()

  claim every moves: List<Move> {
    if result and only_opens(labels, moves) { makes_safe(water, moves) }
  }

  network = water.network
  opened = water.after(labels.map(label => Move.open(label)))
  fed = opened.fed()
  if fed.has(network.hose) { return false }

  prove every moves: List<Move> {
    if only_opens(labels, moves) { opens_within(water, moves, opened.open) }
  }

  // Either no pressure can get to the hose, or whatever does runs out of a drain.
  behind = network.reached(opened.open, :upstream, [network.hose])
  if behind.all(pipe => not fed.has(pipe) and not water.pressurized.has(pipe)) {
    prove every moves: List<Move> {
      if only_opens(labels, moves) { makes_safe(water, moves) }
    } by {
      stays_empty(water, moves, opened.open, behind)
    }

    return true
  }

  ahead = network.reached(water.open, :downstream, [network.hose])
  drain = network.drains.first_where(
    drain => water.open.has(drain.label) and ahead.has(drain.pipe) and not fed.has(drain.pipe)
  ) else return false
  prove every moves: List<Move> {
    if only_opens(labels, moves) { makes_safe(water, moves) }
  } by {
    stays_drained(water, moves, opened.open, drain)
  }

  true
}

// The drains that aren't gushing now, and would be if all of these were opened or started.
pub fn would_gush(water: Water, labels: [Label]) -> List<Label> {
  claim can_start_only(water, labels, result)

  opened = water.after(labels.map(label => Move.open(label)))
  prove every label: Label {
    if water.open.has(label) or labels.has(label) { opened.open.has(label) }
  }

  prove every later: Water, drain: Label {
    if puts_back_only(water, labels, later) and later.is_gushing(drain) { opened.is_gushing(drain) }
  } by {
    routes_carry_over(water.network.sound(), later.open, opened.open)
  }

  already = water.gushing_drains()
  opened.gushing_drains().filter(drain => not already.has(drain))
}

// Whether opening or starting any of `labels`, and shutting anything, can start only these drains
// gushing.
pub spec fn can_start_only(water: Water, labels: [Label], drains: [Label]) -> Bool {
  every later: Water, drain: Label {
    if puts_back_only(water, labels, later) and later.is_gushing(drain) {
      water.is_gushing(drain) or drains.has(drain)
    }
  }
}

// Whether `later` is the same plant, with nothing else open but some of `labels`.
pub spec fn puts_back_only(water: Water, labels: [Label], later: Water) -> Bool {
  identical(later.network, water.network)
    and every label in later.open { water.open.has(label) or labels.has(label) }
}
