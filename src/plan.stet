// The textbook way to make a hose safe: shut the nearest sound valves all round it, and open a
// drain.
part lemmas/plan

import ./network {
  Label, Lineup, Link, Network, Outlet, Pipe, Trail, joins_its_ends, routes_carry_over,
  routes_reverse, routes_stay_in,
}
import ./water { Move, Water, adds_no_pressure, is_fed, replays_join }

// Whether these moves leave the hose with no pressure, and out of every source's reach.
pub spec fn makes_safe(start: Water, moves: [Move]) -> Bool {
  every end: Water {
    if start.leads_to(moves, end) { not end.is_hose_live() }
  }
}

pub spec fn leaves_none_gushing(start: Water, moves: [Move]) -> Bool {
  every end: Water, label: Label {
    if start.leads_to(moves, end) { not end.is_gushing(label) }
  }
}

pub spec fn always_works(network: Network, moves: [Move]) -> Bool {
  every start: Water {
    if identical(start.network, network) { makes_safe(start, moves) }
  }
}

// The moves that she'd have made if she had never touched these valves and pumps.
pub spec fn leaving_alone(labels: [Label], moves: [Move]) -> [Move] {
  moves.filter(move => not labels.has(move.label))
}

pub spec fn only_opens(labels: [Label], moves: [Move]) -> Bool {
  every move in moves { move.opens and labels.has(move.label) }
}

// Whether all of these could be opened or started, and still no source would reach the hose.
pub spec fn holds_back_no_source(water: Water, labels: [Label]) -> Bool {
  every open: Lineup {
    if every label in open { water.open.has(label) or labels.has(label) } {
      not is_fed(water.network, open, water.network.hose)
    }
  }
}

pub spec fn can_be_reopened(start: Water, moves: [Move], labels: [Label]) -> Bool {
  every end: Water {
    if start.leads_to(moves, end) and every label in labels { start.open.has(label) } {
      holds_back_no_source(end, labels)
    }
  }
}

// Whether opening or starting any of `labels`, and shutting anything, can start only these drains
// gushing.
pub spec fn can_start_only(water: Water, labels: [Label], drains: [Label]) -> Bool {
  every later: Water, drain: Label {
    if is_reopened(water, labels, later) and later.is_gushing(drain) {
      water.is_gushing(drain) or drains.has(drain)
    }
  }
}

// Whether `later` is the same plant, with nothing else open but some of `labels`.
pub spec fn is_reopened(water: Water, labels: [Label], later: Water) -> Bool {
  identical(later.network, water.network)
    and every label in later.open { water.open.has(label) or labels.has(label) }
}

// Returns moves that make the hose safe whatever was done before them, so some may change nothing.
// They take water only from machines that would lose it whichever valves were shut, and never open
// a cross-tie to save one. Returns none if the nearest route to each drain would cost more machines
// than that, or can't be cut off.
pub fn find(network: Network) -> List<Move>? {
  require network.has_unique_labels()

  claim if result is some(moves) { always_works(network, moves) }

  start = Water.new(network)
  unavoidable = start.after(try cut_off(network, [network.hose])).dry_machines()
  every_valve = Set.of(network.links.map(link => link.label))
  ways_out = network.routes(every_valve, :downstream, [network.hose])
  for pipe, route in ways_out {
    drain = network.drains.first_where(drain => drain.pipe == pipe) else continue
    shut = cut_off(network, route) else continue
    opened = open_between(network, route)
    proof plan_works(network, every_valve, route, drain, shut, opened)
    moves = shut + opened + [Move.open(drain.label)]
    end = start.after(moves)
    if end.is_hose_safe() and end.dry_machines() == unavoidable { return moves }
  }

  none
}

// Nothing can stop a one-way valve or a worn one, so whatever feeds these pipes through one is cut
// off with them.
fn cut_off(network: Network, pipes: [Pipe]) -> List<Move>? {
  claim if result is some(moves) { cuts_off(network, moves, pipes) }

  section = network.reached(Set(), :upstream, pipes)
  sources = network.sources.filter(source => section.has(source.pipe))
  if sources.any(source => not source.is_pump) { return none }

  boundary = network.links.filter(
    link => not link.is_one_way and section.has(link.from) != section.has(link.to)
  )
  moves = sources.map(pump => Move.shut(pump.label)) + boundary.map(valve => Move.shut(valve.label))
  prove every open: Lineup {
    if every move in moves { not open.has(move.label) } {
      every pipe in pipes { not is_fed(network, open, pipe) }
    }
  } by {
    section_is_unfed(network, open, section)
  }

  moves
}

fn open_between(network: Network, pipes: [Pipe]) -> List<Move> {
  claim opens_up(network, result, pipes)

  inner = network.links.filter(
    link => not link.is_one_way and pipes.has(link.from) and pipes.has(link.to)
  )
  inner.map(valve => Move.open(valve.label))
}

// Returns the steps of `plan` that are needed to get from this state to a safe hose.
pub fn remaining(water: Water, plan: [Move]) -> List<Move> {
  proved require makes_safe(water, plan)

  claim makes_safe(water, result)
  claim result.is_empty() == not water.is_hose_live()
  claim every move in result { plan.has(move) }

  if water.is_hose_safe() { return [] }
  without(plan, needless(water, plan, plan.map(move => move.label)))
}

// Returns the steps that finish her job from this state. The fewest would build on whatever she has
// shut. If that would cut off a machine that has water now, and that the plan keeps supplied, they
// begin by putting back what's to blame. They end by shutting any drains that would be gushing.
pub fn finish(water: Water, plan: [Move]) -> List<Move> {
  proved require always_works(water.network, plan)

  claim makes_safe(water, result)
  claim result.is_empty() == not water.is_hose_live()
  claim result.is_empty() or leaves_none_gushing(water, result)

  if water.is_hose_safe() { return [] }

  by_the_book = Water.new(water.network).after(plan)
  may_be_dry = Set.of(water.dry_machines() + by_the_book.dry_machines())
  var to_reopen = by_the_book.open.difference(water.open).keys()
  for label in copy to_reopen {
    fewer = to_reopen.filter(other => other != label)
    end = water.after(finish_after_reopening(water, fewer, plan))
    if end.dry_machines().all(machine => may_be_dry.has(machine)) { to_reopen = fewer }
  }

  then_stop_gushing(water, finish_after_reopening(water, to_reopen, plan))
}

fn then_stop_gushing(water: Water, steps: [Move]) -> List<Move> {
  proved require makes_safe(water, steps)

  claim makes_safe(water, result) and leaves_none_gushing(water, result)

  finished = water.after(steps)
  shutting = finished.gushing_drains().map(drain => Move.shut(drain))
  proof replays_join(water, steps, finished, shutting)
  proof shutting_is_harmless(finished, shutting)
  steps + shutting
}

fn finish_after_reopening(water: Water, labels: [Label], plan: [Move]) -> List<Move> {
  proved require always_works(water.network, plan)

  claim makes_safe(water, result)

  opening = labels.map(label => Move.open(label))
  reopened = water.after(opening)
  rest = remaining(reopened, plan)
  proof replays_join(water, opening, reopened, rest)
  opening + rest
}

// Returns candidates that could all have been left alone: if `moves` are made again without them,
// the hose still ends up safe. Where either of two would do, it returns the earlier.
pub fn needless(start: Water, moves: [Move], candidates: [Label]) -> List<Label> {
  claim every label in result { candidates.has(label) }
  claim if makes_safe(start, moves) or not result.is_empty() {
    makes_safe(start, leaving_alone(result, moves))
  }

  claim result.is_empty() or can_be_reopened(start, moves, result)

  // No other candidate could have been left alone as well.
  claim every label in candidates {
    result.has(label) or not makes_safe(start, leaving_alone(result + [label], moves))
  }

  var found = List<Label>()
  loop {
    // A shut valve can be in the way of a drain, so leaving one out may free an earlier candidate.
    size_before = found.size
    for label in candidates {
      invariant found.size >= size_before

      more = found + [label]
      if not found.has(label) and is_safe_without(start, moves, more) { found = more }
    }

    if found.size == size_before { return found }
  }
}

// Whether the hose is safe after `steps`, and stays safe while any of these are opened or started.
// Leaving a valve alone would have let the pressure behind it drain, but opening it later may not.
pub fn is_safe_to_reopen(water: Water, steps: [Move], labels: [Label]) -> Bool {
  claim every moves: List<Move> {
    if result and only_opens(labels, moves) { makes_safe(water, steps + moves) }
  }

  finished = water.after(steps)
  prove every moves: List<Move> {
    if makes_safe(finished, moves) { makes_safe(water, steps + moves) }
  } by {
    replays_join(water, steps, finished, moves)
  }

  finished.is_hose_safe() and stays_safe(finished, labels)
}

fn stays_safe(water: Water, labels: [Label]) -> Bool {
  proved require not water.is_hose_live()

  claim every moves: List<Move> {
    if result and only_opens(labels, moves) { makes_safe(water, moves) }
  }

  network = water.network
  reopened = water.after(labels.map(label => Move.open(label)))
  fed = reopened.fed()
  if fed.has(network.hose) { return false }

  prove every moves: List<Move> {
    if only_opens(labels, moves) { opens_within(water, moves, reopened.open) }
  }

  // Either no pressure can get to the hose, or whatever does runs out of a drain.
  behind = network.reached(reopened.open, :upstream, [network.hose])
  if behind.all(pipe => not fed.has(pipe) and not water.pressurized.has(pipe)) {
    prove every moves: List<Move> {
      if only_opens(labels, moves) { makes_safe(water, moves) }
    } by {
      stays_empty(water, moves, reopened.open, behind)
    }

    return true
  }

  ahead = network.reached(water.open, :downstream, [network.hose])
  drain = network.drains.first_where(
    drain => water.open.has(drain.label) and ahead.has(drain.pipe) and not fed.has(drain.pipe)
  ) else return false
  prove every moves: List<Move> {
    if only_opens(labels, moves) { makes_safe(water, moves) }
  } by {
    stays_drained(water, moves, reopened.open, drain)
  }

  true
}

// The drains that aren't gushing now, and would be if all of these were opened or started.
pub fn would_gush(water: Water, labels: [Label]) -> List<Label> {
  claim can_start_only(water, labels, result)

  reopened = water.after(labels.map(label => Move.open(label)))
  prove every label: Label {
    if water.open.has(label) or labels.has(label) { reopened.open.has(label) }
  }

  prove every later: Water, drain: Label {
    if is_reopened(water, labels, later) and later.is_gushing(drain) { reopened.is_gushing(drain) }
  } by {
    routes_carry_over(water.network.sound(), later.open, reopened.open)
  }

  already = water.gushing_drains()
  reopened.gushing_drains().filter(drain => not already.has(drain))
}

fn is_safe_without(start: Water, moves: [Move], labels: [Label]) -> Bool {
  claim result == makes_safe(start, leaving_alone(labels, moves))
  claim if result { can_be_reopened(start, moves, labels) }

  spared = start.after(without(moves, labels))
  proof reopening_feeds_nothing(start, moves, labels, spared)
  spared.is_hose_safe()
}

pub fn without(moves: [Move], labels: [Label]) -> List<Move> {
  claim result == leaving_alone(labels, moves)

  moves.filter(move => not labels.has(move.label))
}
