// Which pipes hold pressure, and how that changes as valves, drains and pumps are worked.
part lemmas/water

import ./network {
  Label, Lineup, Link, Network, Outlet, Pipe, Trail, joins_its_ends, label_order, route_extends,
  routes_carry_over, routes_stay_in, sound_routes_carry_over,
}

// Opens or shuts a valve or a drain, or starts or stops a pump.
pub data Move { label: Label, opens: Bool }

pub fn Move.open(label: Str) -> Move { Move { label, opens: true } }
pub fn Move.shut(label: Str) -> Move { Move { label, opens: false } }

// The moves that she'd have made if she had never touched these valves and pumps.
pub spec fn leaving_alone(labels: [Label], moves: [Move]) -> [Move] {
  moves.filter(move => not labels.has(move.label))
}

pub fn without(moves: [Move], labels: [Label]) -> List<Move> {
  claim result == leaving_alone(labels, moves)

  moves.filter(move => not labels.has(move.label))
}

pub type Water {
  pub readonly network: Network,
  pub readonly open: Lineup,
  pub readonly pressurized: Set<Pipe>,
}
  // Whatever a source supplies is under pressure, even if a drain is open there.
  claim every pipe: Pipe {
    if is_supplied(@network, @open, pipe) { @pressurized.has(pipe) }
  }

  // What a trickle reaches has pressure too, unless it can empty through a drain.
  claim every pipe: Pipe {
    if is_fed(@network, @open, pipe) { @pressurized.has(pipe) or is_drained(@network, @open, pipe) }
  }

  // Draining a pipe that's cut off does release its pressure.
  claim every pipe in @pressurized { not is_drained(@network, @open, pipe) }

  // Pressure never stops at a valve that lets it through, whether it's fed or only trapped, except
  // where a supply dwindles to a trickle.
  claim every from in @pressurized {
    every to: Pipe {
      if @network.flows(@open, from, to) {
        @pressurized.has(to) or is_supplied(@network, @open, from)
      }
    }
  }

// Whether a source reaches this pipe, if only by a trickle.
pub spec fn is_fed(network: Network, open: Lineup, pipe: Pipe) -> Bool {
  any source in network.sources {
    (not source.is_pump or open.has(source.label))
      and network.has_route(open, :downstream, source.pipe, pipe)
  }
}

// Whether a source reaches this pipe by more than a trickle.
pub spec fn is_supplied(network: Network, open: Lineup, pipe: Pipe) -> Bool {
  is_fed(network.sound(), open, pipe)
}

// Whether the pipe has a route to this drain, which is open, and which no source reaches.
pub spec fn runs_dry(network: Network, open: Lineup, pipe: Pipe, drain: Outlet) -> Bool {
  open.has(drain.label)
    and not is_fed(network, open, drain.pipe)
    and network.has_route(open, :upstream, drain.pipe, pipe)
}

// A gushing drain stays at full pressure, so it relieves nothing. A trickling one does as it would
// if the valve were sound, since the worn valve then has a source's full pressure behind it.
pub spec fn empties_through(network: Network, open: Lineup, pipe: Pipe, drain: Outlet) -> Bool {
  runs_dry(network, open, pipe, drain) or runs_dry(network.sound(), open, pipe, drain)
}

pub spec fn is_drained(network: Network, open: Lineup, pipe: Pipe) -> Bool {
  any drain in network.drains { empties_through(network, open, pipe, drain) }
}

// Whether a pipe has pressure in this lineup, if the pipes in `held` had it just before.
pub spec fn has_pressure(network: Network, open: Lineup, held: Set<Pipe>, pipe: Pipe) -> Bool {
  is_reached = any from in held { network.has_route(open, :downstream, from, pipe) }
  (is_fed(network, open, pipe) or is_reached) and not is_drained(network, open, pipe)
}

// Whether this pipe has pressure, or a source reaches it. One that's at 0.0 bar may be live.
pub spec fn Water.is_live(self, pipe: Pipe) -> Bool {
  @pressurized.has(pipe) or is_fed(@network, @open, pipe)
}

pub spec fn Water.is_hose_live(self) -> Bool { @is_live(@network.hose) }

// Whether this is the plant as it usually runs, with no pressure trapped anywhere.
pub spec fn Water.is_untouched(self) -> Bool {
  (every label: Label { @open.has(label) == @network.usual_lineup.has(label) })
    and every pipe: Pipe {
      @pressurized.has(pipe)
        == (is_fed(@network, @open, pipe) and not is_drained(@network, @open, pipe))
    }
}

// Whether this is a hand valve that's shut, or a pump that's stopped.
pub spec fn Water.is_shut_off(self, label: Label) -> Bool {
  is_valve = any link in @network.links { link.label == label and not link.is_one_way }
  is_pump = any source in @network.sources { source.label == label and source.is_pump }
  (is_valve or is_pump) and not @open.has(label)
}

pub spec fn Water.is_dry(self, label: Label) -> Bool {
  any machine in @network.machines {
    machine.label == label and not is_supplied(@network, @open, machine.pipe)
  }
}

pub spec fn Water.is_gushing(self, label: Label) -> Bool {
  @open.has(label) and any drain in @network.drains {
    drain.label == label and is_supplied(@network, @open, drain.pipe)
  }
}

// Whether the hose can empty through this drain.
pub spec fn Water.is_way_out(self, drain: Outlet) -> Bool {
  @network.drains.has(drain) and empties_through(@network, @open, @network.hose, drain)
}

// Whether this is what one move makes of `earlier`.
pub spec fn Water.follows(self, earlier: Water, move: Move) -> Bool {
  is_turned = every label: Label {
    @open.has(label) == if label == move.label { move.opens } else { earlier.open.has(label) }
  }

  is_settled = every pipe: Pipe {
    @pressurized.has(pipe) == has_pressure(@network, @open, earlier.pressurized, pipe)
  }

  identical(@network, earlier.network) and is_turned and is_settled
}

// Whether making these moves, one after another, leaves the plant as `end` is.
pub spec fn Water.leads_to(self, moves: [Move], end: Water) -> Bool {
  claim if result { identical(end.network, @network) }

  // Each valve is where one of the moves put it, or else where it was.
  claim if result {
    every label: Label {
      moves.has(Move { label, opens: end.open.has(label) })
        or (end.open.has(label) == @open.has(label) and every move in moves { move.label != label })
    }
  }

  last = moves.last() else return @is_like(end)
  any earlier: Water {
    @leads_to(moves[..moves.size - 1], earlier) and end.follows(earlier, last)
  }
}

// Whether these moves leave the hose with no pressure, and out of every source's reach.
pub spec fn makes_safe(start: Water, moves: [Move]) -> Bool {
  every end: Water {
    if start.leads_to(moves, end) { not end.is_hose_live() }
  }
}

// Whether the two differ only in the order of their sets.
pub spec fn Water.is_like(self, other: Water) -> Bool {
  claim if result { @is_hose_live() == other.is_hose_live() } by {
    lineups_agree(@network, @open, other.open)
  }

  identical(@network, other.network)
    and (every label: Label { @open.has(label) == other.open.has(label) })
    and every pipe: Pipe { @pressurized.has(pipe) == other.pressurized.has(pipe) }
}

pub fn Water.new(network: Network) -> Water {
  claim identical(result.network, network) and result.is_untouched()

  claim every other: Water {
    if identical(other.network, network) and other.is_untouched() { other.is_like(result) }
  }

  proof starts_agree()
  open = network.usual_lineup
  Water { network, open, pressurized: settle(network, open, Set()) }
}

pub fn Water.apply(edit self, move: Move) {
  claim @follows(old self, move)

  // Pressure stays until it's drained.
  claim every pipe in old @pressurized {
    @pressurized.has(pipe) or is_drained(@network, @open, pipe)
  }

  if move.opens { @open.add(move.label) } else { @open.swap_remove(move.label) }
  @pressurized = settle(@network, @open, @pressurized)
}

pub fn Water.after(self, moves: [Move]) -> Water {
  claim @leads_to(moves, result)

  // The moves have no other outcome.
  claim every start: Water, end: Water {
    if start.is_like(self) and start.leads_to(moves, end) { end.is_like(result) }
  }

  var later = self
  for move in moves { later.apply(move) }

  proof replays_agree(moves)
  later
}

// The pipes that a source can reach now.
pub fn Water.fed(self) -> Set<Pipe> {
  claim every pipe: Pipe { result.has(pipe) == is_fed(@network, @open, pipe) }

  fed_pipes(@network, @open)
}

// The pipes that a source can reach now by more than a trickle.
pub fn Water.supplied(self) -> Set<Pipe> {
  claim every pipe: Pipe { result.has(pipe) == is_supplied(@network, @open, pipe) }

  if @network.worn is none { @fed() } else { fed_pipes(@network.sound(), @open) }
}

// The machines that have lost their supply.
pub fn Water.dry_machines(self) -> List<Label> {
  claim every label: Label { result.has(label) == @is_dry(label) }

  supplied = @supplied()
  @network.machines.filter(machine => not supplied.has(machine.pipe)).map(machine => machine.label)
}

pub type DrainState = shut | dry | trickling | gushing

pub fn Water.state_of(self, drain: Outlet) -> DrainState {
  spec is_open = @open.has(drain.label)

  claim (result is :shut) == not is_open
  claim (result is :dry) == (is_open and not is_fed(@network, @open, drain.pipe))
  claim (result is :gushing) == (is_open and is_supplied(@network, @open, drain.pipe))

  proof sound_routes_carry_over(@network, @open)
  if not @open.has(drain.label) { return :shut }
  if not @fed().has(drain.pipe) { return :dry }
  if @supplied().has(drain.pipe) { :gushing } else { :trickling }
}

// The open drains that a source supplies now.
pub fn Water.gushing_drains(self) -> List<Label> {
  claim every label: Label { result.has(label) == @is_gushing(label) }

  gushing = @network.drains.filter(drain => @state_of(drain) is :gushing)
  gushing.map(drain => drain.label).sorted_by(label => label_order(label))
}

// Whether the worn valve's trickle is running out of an open drain.
pub fn Water.is_any_drain_trickling(self) -> Bool {
  @network.drains.any(drain => @state_of(drain) is :trickling)
}

// The drains that the hose can empty through now, in order of their labels.
pub fn Water.ways_out(self) -> List<Outlet> {
  claim every drain: Outlet { result.has(drain) == @is_way_out(drain) }

  working = @network.drains.filter(drain => @empties_hose(drain))
  working.sorted_by(drain => label_order(drain.label))
}

fn Water.empties_hose(self, drain: Outlet) -> Bool {
  claim result == empties_through(@network, @open, @network.hose, drain)

  emptied_by(@network, @open, @fed(), [drain]).has(@network.hose)
}

pub fn Water.is_hose_safe(self) -> Bool {
  claim result == not @is_hose_live()
  claim every pipe in @pressurized {
    if result {
      not @network.has_route(@open, :downstream, pipe, @network.hose)
    }
  }

  proof live_pipes_spread(self)
  proof routes_stay_in(@network, @open, :downstream, pipe => @is_live(pipe))
  not @pressurized.has(@network.hose) and not @fed().has(@network.hose)
}

// Trapped pressure spreads before it drains, so a surge can lodge behind a one-way valve.
fn settle(network: Network, open: Lineup, held: Set<Pipe>) -> Set<Pipe> {
  claim every pipe: Pipe { result.has(pipe) == has_pressure(network, open, held, pipe) }
  claim every pipe: Pipe {
    if is_supplied(network, open, pipe) { result.has(pipe) }
  }

  claim every from in result {
    every to: Pipe {
      if network.flows(open, from, to) { result.has(to) or is_supplied(network, open, from) }
    }
  }

  claim every pipe in held { result.has(pipe) or is_drained(network, open, pipe) }

  proof sound_routes_carry_over(network, open)
  proof dry_runs_are_unfed(network, open)
  proof dry_runs_are_unfed(network.sound(), open)

  prove every from: Pipe, to: Pipe {
    if network.flows(open, from, to)
        and has_pressure(network, open, held, from)
        and not is_supplied(network, open, from) {
      has_pressure(network, open, held, to)
    }
  } by {
    route_extends(network, open, :downstream, from, to)
    draining_reaches_back(network, open, from, to)
  }

  fed = fed_pipes(network, open)
  spread = network.reached(open, :downstream, held.keys())
  spread.union(fed).difference(emptied_by(network, open, fed, network.drains))
}

fn fed_pipes(network: Network, open: Lineup) -> Set<Pipe> {
  claim every pipe: Pipe { result.has(pipe) == is_fed(network, open, pipe) }

  running = network.sources.filter(source => source.is_on(open))
  network.reached(open, :downstream, running.map(source => source.pipe))
}

// The pipes that can empty through one of these drains.
fn emptied_by(network: Network, open: Lineup, fed: Set<Pipe>, drains: [Outlet]) -> Set<Pipe> {
  proved require every pipe: Pipe { fed.has(pipe) == is_fed(network, open, pipe) }

  claim every pipe: Pipe {
    result.has(pipe) == any drain in drains { empties_through(network, open, pipe, drain) }
  }

  emptied = running_dry(network, open, fed, drains)
  if network.worn is none { return emptied }

  sound = network.sound()
  emptied.union(running_dry(sound, open, fed_pipes(sound, open), drains))
}

fn running_dry(network: Network, open: Lineup, fed: Set<Pipe>, drains: [Outlet]) -> Set<Pipe> {
  proved require every pipe: Pipe { fed.has(pipe) == is_fed(network, open, pipe) }

  claim every pipe: Pipe {
    result.has(pipe) == any drain in drains { runs_dry(network, open, pipe, drain) }
  }

  working = drains.filter(drain => open.has(drain.label) and not fed.has(drain.pipe))
  network.reached(open, :upstream, working.map(drain => drain.pipe))
}
