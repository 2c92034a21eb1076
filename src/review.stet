// The instructor's judgment of a job, when the trainee declares the hose ready.
import ./excuses
import ./finishing
import ./job { Job }
import ./needless
import ./network { Label }
import ./reason { Reason }
import ./textbook { always_works }
import ./verdict { Hazard }
import ./water {
  Move, Water, adds_no_pressure, is_fed, is_supplied, leaving_alone, makes_safe, replays_join,
  replays_start_alike, supplied_alike,
}

pub data Review {
  hazards: List<Hazard>,
  // A hose that only a trickle reaches can be dangerous with no pressure.
  hose_has_pressure: Bool,
  // What would make the hose safe from here, and leave no drain gushing.
  still_to_do: List<Move>,
  // Why it shuts the valves and pumps that none of the hazards names.
  reasons: List<Reason>,
  // Valves and pumps that she has shut, and that the job didn't need.
  needlessly_shut: List<Label>,
  // Whether putting those back, once the hose is safe, could let trapped pressure into it.
  warns_of_pressure: Bool,
  // Open drains that putting those back, once the hose is safe, would start gushing.
  would_gush: List<Label>,
  // Machines that have lost their water, and that the textbook job keeps supplied.
  needlessly_dry: List<Label>,
  // Valves and pumps with no tag, any one of which would make the hose live again.
  untagged: List<Label>,
  // Open drains that a source supplies, once the hose is safe.
  left_gushing: List<Label>,
  // Whether the hose is safe, but she hasn't proved it since her last valve or pump.
  lacks_proof: Bool,
}

pub type Grade = dangerous | untidy | faultless

pub fn Review.of(job: Job, textbook: [Move]) -> Review {
  proved require always_works(job.water.network, textbook)

  claim every hazard in result.hazards { verdict.explains(job.water, hazard) }
  claim verdict.names_every_source(job.water, result.hazards)
  claim result.hazards.is_empty() == not job.water.is_hose_live()
  claim (result.grade() is :dangerous) == job.water.is_hose_live()
  claim if is_fed(job.water.network, job.water.open, job.water.network.hose) {
    result.grade() is :dangerous
  }

  claim result.hose_has_pressure == job.water.pressurized.has(job.water.network.hose)

  // What she's told to do does make the hose safe, and she's told nothing if it's safe already.
  claim makes_safe(job.water, result.still_to_do)
  claim result.still_to_do.is_empty() == not job.water.is_hose_live()

  // Once she has done it all, no drain is gushing.
  claim result.still_to_do.is_empty()
    or finishing.leaves_none_gushing(job.water, result.still_to_do)

  // Each reason is for one of the steps, and is true.
  claim every reason in result.reasons {
    result.still_to_do.has(Move { label: reason.to_shut, opens: false })
      and reason.holds(job.water, result.still_to_do)
  }

  // She's blamed only for what she found open and has left shut.
  claim every label in result.needlessly_shut {
    job.water.network.usual_lineup.has(label) and not job.water.open.has(label)
  }

  claim every label in excuses.of(job.water.network) { not result.needlessly_shut.has(label) }
  claim lists_what_was_needless(
    job,
    result.still_to_do,
    excuses.of(job.water.network),
    result.needlessly_shut,
  )

  // If she puts back all that's listed after a safe job, no source reaches the hose.
  claim if result.hazards.is_empty() and not result.needlessly_shut.is_empty() {
    needless.holds_back_no_source(job.water, result.needlessly_shut)
  }

  // Unless she's warned, she can finish the job and put back any of that, and the hose stays safe.
  claim every moves: List<Move> {
    if not result.warns_of_pressure and needless.only_opens(result.needlessly_shut, moves) {
      makes_safe(job.water, result.still_to_do + moves)
    }
  }

  // Once she has finished the job, and whichever of those she puts back, no drain can gush but one
  // that she's told of.
  claim every later: Water, drain: Label {
    if needless.puts_back_only(job.water.after(result.still_to_do), result.needlessly_shut, later)
        and later.is_gushing(drain) {
      result.left_gushing.has(drain) or result.would_gush.has(drain)
    }
  }

  // A machine is listed just if it's dry, and the textbook's safe job would have kept it supplied.
  claim every usual: Water, best: Water {
    if is_start_of(job, usual) and usual.leads_to(textbook, best) {
      every label: Label {
        result.needlessly_dry.has(label) == (job.water.is_dry(label) and not best.is_dry(label))
      }
    }
  }

  // A tag is asked for just where it would protect the hose, and only on what she can tag.
  claim every label: Label {
    result.untagged.has(label) == (not job.tags.has(label) and needs_tag(job.water, label))
  }

  claim every label in result.untagged { job.water.is_shut_off(label) }

  // A safe job is told of just the drains that are gushing, and a faultless one has none.
  claim every label: Label {
    result.left_gushing.has(label) == (result.hazards.is_empty() and job.water.is_gushing(label))
  }

  claim if result.grade() is :faultless {
    every drain in job.water.network.drains {
      not (job.water.open.has(drain.label)
        and is_supplied(job.water.network, job.water.open, drain.pipe))
    }
  }

  // If she has proved the hose dead it's safe, and a safe job without that has a fault.
  claim if job.is_proved_dead { result.grade() is not :dangerous }
  claim result.lacks_proof == (result.hazards.is_empty() and not job.is_proved_dead)
  claim if result.grade() is :faultless { job.is_proved_dead }

  // After a faultless job, nobody can let water into the hose by turning one thing that has no tag.
  claim every move: Move, later: Water {
    if result.grade() is :faultless
        and not job.tags.has(move.label)
        and later.follows(job.water, move) {
      not later.is_hose_live()
    }
  }

  prove every move: Move, later: Water {
    if not move.opens and later.follows(job.water, move) {
      if later.is_hose_live() { job.water.is_hose_live() }
    }
  } by {
    adds_no_pressure(job.water, move, later)
  }

  start = Water.new(job.water.network)
  proof replays_start_alike(job.moves)
  still_to_do = finishing.finish(job.water, textbook)
  after_textbook = start.after(textbook)
  prove every usual: Water, best: Water {
    if is_start_of(job, usual) and usual.leads_to(textbook, best) {
      every label: Label { best.is_dry(label) == after_textbook.is_dry(label) }
    }
  } by {
    supplied_alike(after_textbook, best)
  }

  unavoidable = after_textbook.dry_machines()
  to_put_back = needlessly_shut(start, job, textbook, still_to_do, excuses.of(job.water.network))
  hazards = all_hazards(job.water, still_to_do)
  finished = job.water.after(still_to_do)
  prove if still_to_do.is_empty() {
    every drain: Label { finished.is_gushing(drain) == job.water.is_gushing(drain) }
  } by {
    supplied_alike(job.water, finished)
  }

  Review {
    hazards,
    hose_has_pressure: job.water.pressurized.has(job.water.network.hose),
    still_to_do,
    reasons: reasons_for(job.water, still_to_do, hazards),
    needlessly_shut: to_put_back,
    warns_of_pressure: not needless.is_safe_to_put_back(job.water, still_to_do, to_put_back),
    would_gush: needless.would_gush(finished, to_put_back),
    needlessly_dry: job.water.dry_machines().filter(machine => not unavoidable.has(machine)),
    untagged: untagged(job),
    left_gushing: if job.water.is_hose_safe() { job.water.gushing_drains() } else { [] },
    lacks_proof: job.water.is_hose_safe() and not job.is_proved_dead,
  }
}

spec fn is_start_of(job: Job, start: Water) -> Bool {
  identical(start.network, job.water.network) and start.is_untouched()
}

// Whether the finished job would be safe if she had left all of these alone, and wouldn't be if she
// had also left alone any one other thing that she has shut, and that isn't excused.
spec fn lists_what_was_needless(
  job: Job,
  still_to_do: [Move],
  excused: [Label],
  labels: [Label],
) -> Bool {
  any start: Water {
    is_start_of(job, start)
      and can_spare_just(start, job.moves + still_to_do, job.water, excused, labels)
  }
}

spec fn can_spare_just(
  start: Water,
  moves: [Move],
  now: Water,
  excused: [Label],
  labels: [Label],
) -> Bool {
  makes_safe(start, leaving_alone(labels, moves)) and every label in start.open {
    now.open.has(label)
      or excused.has(label)
      or labels.has(label)
      or not makes_safe(start, leaving_alone(labels + [label], moves))
  }
}

// Whether the hose is safe now, and opening or starting this would let pressure or a trickle into
// it.
spec fn needs_tag(water: Water, label: Label) -> Bool {
  not water.is_hose_live() and any later: Water {
    later.follows(water, Move { label, opens: true }) and later.is_hose_live()
  }
}

pub fn Review.grade(self) -> Grade {
  if not @hazards.is_empty() { return :dangerous }
  is_tidy = @needlessly_shut.is_empty()
    and @needlessly_dry.is_empty()
    and @untagged.is_empty()
    and @left_gushing.is_empty()
    and not @lacks_proof
  if is_tidy { :faultless } else { :untidy }
}

// A bypass is seldom the shortest route to a source, so add one past each valve that's still to be
// shut.
fn all_hazards(water: Water, still_to_do: [Move]) -> List<Hazard> {
  claim result.is_empty() == not water.is_hose_live()
  claim every hazard in result { verdict.explains(water, hazard) }
  claim verdict.names_every_source(water, result)

  if water.is_hose_safe() { return [] }

  var found = verdict.hazards(water)
  to_shut = still_to_do.filter(move => not move.opens).map(move => move.label)
  for label in to_shut {
    others = to_shut.filter(other => other != label)
    if verdict.hazard_avoiding(water, others) is some(hazard) { found.push_unique(hazard) }
  }

  found
}

fn reasons_for(water: Water, still_to_do: [Move], hazards: [Hazard]) -> List<Reason> {
  claim every reason in result {
    still_to_do.has(Move { label: reason.to_shut, opens: false })
      and reason.holds(water, still_to_do)
  }

  var reasons = List<Reason>()
  for move in still_to_do {
    if move.opens or hazards.any(hazard => hazard.names(water, move.label)) { continue }
    if Reason.of(water, still_to_do, move.label) is some(reason) { reasons.push(reason) }
  }

  reasons
}

fn needlessly_shut(
  start: Water,
  job: Job,
  textbook: [Move],
  still_to_do: [Move],
  excused: [Label],
) -> List<Label> {
  proved require is_start_of(job, start) and start.leads_to(job.moves, job.water)
  proved require makes_safe(job.water, still_to_do)

  claim every label in result { start.open.has(label) and not job.water.open.has(label) }
  claim every label in result { not excused.has(label) }
  claim lists_what_was_needless(job, still_to_do, excused, result)
  claim if still_to_do.is_empty() and not result.is_empty() {
    needless.holds_back_no_source(job.water, result)
  }

  proof replays_join(start, job.moves, job.water, still_to_do)

  suspects = start.open.difference(job.water.open).keys().filter(label => not excused.has(label))

  // Where she has shut two valves in a row, blame the one that the textbook doesn't use.
  shut = suspects.sorted_by(label => textbook.has(Move.shut(label)))
  labels = needless.among(start, job.moves + still_to_do, shut)
  prove every label in start.open {
    job.water.open.has(label) or excused.has(label) or shut.has(label)
  }

  prove can_spare_just(start, job.moves + still_to_do, job.water, excused, labels)
  labels
}

fn untagged(job: Job) -> List<Label> {
  claim every label: Label {
    result.has(label) == (not job.tags.has(label) and needs_tag(job.water, label))
  }

  claim every label in result { job.water.is_shut_off(label) }

  prove every label: Label, later: Water {
    if later.follows(job.water, Move { label, opens: true }) and not job.water.is_shut_off(label) {
      if later.is_hose_live() { job.water.is_hose_live() }
    }
  } by {
    adds_no_pressure(job.water, Move { label, opens: true }, later)
  }

  prove every label: Label {
    if needs_tag(job.water, label) { job.water.is_shut_off(label) }
  }

  if not job.water.is_hose_safe() { return [] }

  network = job.water.network
  labels = network.links.map(link => link.label) + network.sources.map(source => source.label)
  labels.filter(label => not job.tags.has(label) and would_let_water_in(job.water, label))
}

fn would_let_water_in(water: Water, label: Label) -> Bool {
  claim if not water.is_hose_live() { result == needs_tag(water, label) }

  not water.after([Move.open(label)]).is_hose_safe()
}
