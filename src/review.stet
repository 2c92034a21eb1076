// The instructor's judgment of a job, when the trainee declares the hose ready.
part review_claims

import ./excuses
import ./finishing
import ./job { Job }
import ./needless
import ./network { Label }
import ./reason { Reason }
import ./textbook { always_works }
import ./verdict { Hazard }
import ./water {
  Move, Water, adds_no_pressure, is_supplied, leaving_alone, makes_safe, replays_join,
  replays_start_alike, supplied_alike,
}

pub data Review {
  hazards: List<Hazard>,
  // A hose that only a trickle reaches can be dangerous with no pressure.
  hose_has_pressure: Bool,
  // What would make the hose safe from here, and leave no drain gushing.
  still_to_do: List<Move>,
  // Why it shuts the valves and pumps that none of the hazards names.
  reasons: List<Reason>,
  // Valves and pumps that she has shut, and that the job didn't need.
  needlessly_shut: List<Label>,
  // Whether putting those back, once the hose is safe, could let trapped pressure into it.
  warns_of_pressure: Bool,
  // Open drains that putting those back, once the hose is safe, would start gushing.
  would_gush: List<Label>,
  // Machines that have lost their water, and that the textbook job keeps supplied.
  needlessly_dry: List<Label>,
  // Valves and pumps with no tag, any one of which would make the hose live again.
  untagged: List<Label>,
  // Open drains that a source supplies, once the hose is safe.
  left_gushing: List<Label>,
  // Whether the hose is safe, but she hasn't proved it since her last valve or pump.
  lacks_proof: Bool,
}

pub type Grade = dangerous | untidy | faultless

// Its claims are in review_claims.stet, rule by rule.
pub fn Review.of(job: Job, textbook: [Move]) -> Review {
  proved require always_works(job.water.network, textbook)

  water = job.water
  is_safe = water.is_hose_safe()
  still_to_do = finishing.finish(water, textbook)
  hazards = all_hazards(water, still_to_do)
  to_put_back = needlessly_shut(job, textbook, still_to_do, excuses.of(water.network))
  Review {
    hazards,
    hose_has_pressure: water.pressurized.has(water.network.hose),
    still_to_do,
    reasons: reasons_for(water, still_to_do, hazards),
    needlessly_shut: to_put_back,
    warns_of_pressure: not needless.is_safe_to_put_back(water, still_to_do, to_put_back),
    would_gush: needless.would_gush(water.after(still_to_do), to_put_back),
    needlessly_dry: needlessly_dry(job, textbook),
    untagged: untagged(job),
    left_gushing: if is_safe { water.gushing_drains() } else { [] },
    lacks_proof: is_safe and not job.is_proved_dead,
  }
}

pub fn Review.grade(self) -> Grade {
  if not @hazards.is_empty() { return :dangerous }
  is_tidy = @needlessly_shut.is_empty()
    and @needlessly_dry.is_empty()
    and @untagged.is_empty()
    and @left_gushing.is_empty()
    and not @lacks_proof
  if is_tidy { :faultless } else { :untidy }
}

// A bypass is seldom the shortest route to a source, so add one past each valve that's still to be
// shut.
fn all_hazards(water: Water, still_to_do: [Move]) -> List<Hazard> {
  claim result.is_empty() == not water.is_hose_live()
  claim every hazard in result { verdict.explains(water, hazard) }
  claim verdict.names_every_source(water, result)

  if water.is_hose_safe() { return [] }

  var found = verdict.hazards(water)
  to_shut = still_to_do.filter(move => not move.opens).map(move => move.label)
  for label in to_shut {
    others = to_shut.filter(other => other != label)
    if verdict.hazard_avoiding(water, others) is some(hazard) { found.push_unique(hazard) }
  }

  found
}

fn reasons_for(water: Water, still_to_do: [Move], hazards: [Hazard]) -> List<Reason> {
  claim every reason in result {
    still_to_do.has(Move { label: reason.to_shut, opens: false })
      and reason.holds(water, still_to_do)
  }

  var reasons = List<Reason>()
  for move in still_to_do {
    if move.opens or hazards.any(hazard => hazard.names(water, move.label)) { continue }
    if Reason.of(water, still_to_do, move.label) is some(reason) { reasons.push(reason) }
  }

  reasons
}

fn needlessly_shut(
  job: Job,
  textbook: [Move],
  still_to_do: [Move],
  excused: [Label],
) -> List<Label> {
  proved require makes_safe(job.water, still_to_do)

  claim every label in result {
    job.water.network.usual_lineup.has(label) and not job.water.open.has(label)
  }

  claim every label in result { not excused.has(label) }
  claim lists_what_was_needless(job, still_to_do, excused, result)
  claim if still_to_do.is_empty() and not result.is_empty() {
    needless.holds_back_no_source(job.water, result)
  }

  start = Water.new(job.water.network)
  proof replays_start_alike(job.moves)
  proof replays_join(start, job.moves, job.water, still_to_do)

  suspects = start.open.difference(job.water.open).keys().filter(label => not excused.has(label))

  // Where she has shut two valves in a row, blame the one that the textbook doesn't use.
  shut = suspects.sorted_by(label => textbook.has(Move.shut(label)))
  labels = needless.among(start, job.moves + still_to_do, shut)
  prove every label in start.open {
    job.water.open.has(label) or excused.has(label) or shut.has(label)
  }

  prove can_spare_just(start, job.moves + still_to_do, job.water, excused, labels)
  labels
}

fn needlessly_dry(job: Job, textbook: [Move]) -> List<Label> {
  claim lists_what_was_needlessly_dry(job, textbook, result)

  after_textbook = Water.new(job.water.network).after(textbook)
  prove every usual: Water, best: Water {
    if is_start_of(job, usual) and usual.leads_to(textbook, best) {
      every label: Label { best.is_dry(label) == after_textbook.is_dry(label) }
    }
  } by {
    supplied_alike(after_textbook, best)
  }

  unavoidable = after_textbook.dry_machines()
  job.water.dry_machines().filter(machine => not unavoidable.has(machine))
}

fn untagged(job: Job) -> List<Label> {
  claim every label: Label {
    result.has(label) == (not job.tags.has(label) and needs_tag(job.water, label))
  }

  claim every label in result { job.water.is_shut_off(label) }

  prove every label: Label, later: Water {
    if later.follows(job.water, Move { label, opens: true }) and not job.water.is_shut_off(label) {
      if later.is_hose_live() { job.water.is_hose_live() }
    }
  } by {
    adds_no_pressure(job.water, Move { label, opens: true }, later)
  }

  prove every label: Label {
    if needs_tag(job.water, label) { job.water.is_shut_off(label) }
  }

  if not job.water.is_hose_safe() { return [] }

  network = job.water.network
  labels = network.links.map(link => link.label) + network.sources.map(source => source.label)
  labels.filter(label => not job.tags.has(label) and would_let_water_in(job.water, label))
}

fn would_let_water_in(water: Water, label: Label) -> Bool {
  claim if not water.is_hose_live() { result == needs_tag(water, label) }

  not water.after([Move.open(label)]).is_hose_safe()
}
