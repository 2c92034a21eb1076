// What's proved of every result of `Review.of`, which is what `App.declare` calls. Each rule has
// its claims, and then any steps that prove them. Nothing has to call these for them to be proved.
part of review

pub proof fn the_verdict_is_true(job: Job, textbook: [Move], review: Review) {
  require always_works(job.water.network, textbook) and review == Review.of(job, textbook)

  claim every hazard in review.hazards { verdict.explains(job.water, hazard) }
  claim verdict.names_every_source(job.water, review.hazards)
  claim review.hazards.is_empty() == not job.water.is_hose_live()
  claim (review.grade() is :dangerous) == job.water.is_hose_live()
  claim review.hose_has_pressure == job.water.pressurized.has(job.water.network.hose)
}

pub proof fn the_steps_make_it_safe(job: Job, textbook: [Move], review: Review) {
  require always_works(job.water.network, textbook) and review == Review.of(job, textbook)

  // What she's told to do does make the hose safe, and she's told nothing if it's safe already.
  claim makes_safe(job.water, review.still_to_do)
  claim review.still_to_do.is_empty() == not job.water.is_hose_live()

  // Once she has done it all, no drain is gushing.
  claim review.still_to_do.is_empty()
    or finishing.leaves_none_gushing(job.water, review.still_to_do)

  // Each reason is for one of the steps, and is true.
  claim every reason in review.reasons {
    review.still_to_do.has(Move { label: reason.to_shut, opens: false })
      and reason.holds(job.water, review.still_to_do)
  }
}

pub proof fn only_needless_shutting_is_blamed(job: Job, textbook: [Move], review: Review) {
  require always_works(job.water.network, textbook) and review == Review.of(job, textbook)

  // She's blamed only for what she found open and has left shut.
  claim every label in review.needlessly_shut {
    job.water.network.usual_lineup.has(label) and not job.water.open.has(label)
  }

  claim every label in excuses.of(job.water.network) { not review.needlessly_shut.has(label) }
  claim lists_what_was_needless(
    job,
    review.still_to_do,
    excuses.of(job.water.network),
    review.needlessly_shut,
  )
}

spec fn is_start_of(job: Job, start: Water) -> Bool {
  identical(start.network, job.water.network) and start.is_untouched()
}

// Whether the finished job would be safe if she had left all of these alone, and wouldn't be if she
// had also left alone any one other thing that she has shut, and that isn't excused.
spec fn lists_what_was_needless(
  job: Job,
  still_to_do: [Move],
  excused: [Label],
  labels: [Label],
) -> Bool {
  any start: Water {
    is_start_of(job, start)
      and can_spare_just(start, job.moves + still_to_do, job.water, excused, labels)
  }
}

spec fn can_spare_just(
  start: Water,
  moves: [Move],
  now: Water,
  excused: [Label],
  labels: [Label],
) -> Bool {
  makes_safe(start, leaving_alone(labels, moves)) and every label in start.open {
    now.open.has(label)
      or excused.has(label)
      or labels.has(label)
      or not makes_safe(start, leaving_alone(labels + [label], moves))
  }
}

pub proof fn putting_back_does_no_unwarned_harm(job: Job, textbook: [Move], review: Review) {
  require always_works(job.water.network, textbook) and review == Review.of(job, textbook)

  // If she puts back all that's listed after a safe job, no source reaches the hose.
  claim if review.hazards.is_empty() and not review.needlessly_shut.is_empty() {
    needless.holds_back_no_source(job.water, review.needlessly_shut)
  }

  // Unless she's warned, she can finish the job and put back any of that, and the hose stays safe.
  claim every moves: List<Move> {
    if not review.warns_of_pressure and needless.only_opens(review.needlessly_shut, moves) {
      makes_safe(job.water, review.still_to_do + moves)
    }
  }

  // Once she has finished the job, and whichever of those she puts back, no drain can gush but one
  // that she's told of.
  claim every later: Water, drain: Label {
    if needless.puts_back_only(job.water.after(review.still_to_do), review.needlessly_shut, later)
        and later.is_gushing(drain) {
      review.left_gushing.has(drain) or review.would_gush.has(drain)
    }
  }

  if review.still_to_do.is_empty() {
    supplied_alike(job.water, job.water.after(review.still_to_do))
  }
}

pub proof fn needlessly_dry_machines_are_listed(job: Job, textbook: [Move], review: Review) {
  require always_works(job.water.network, textbook) and review == Review.of(job, textbook)

  // A machine is listed just if it's dry, and the textbook's safe job would have kept it supplied.
  claim lists_what_was_needlessly_dry(job, textbook, review.needlessly_dry)
}

spec fn lists_what_was_needlessly_dry(job: Job, textbook: [Move], labels: [Label]) -> Bool {
  every usual: Water, best: Water {
    if is_start_of(job, usual) and usual.leads_to(textbook, best) {
      every label: Label {
        labels.has(label) == (job.water.is_dry(label) and not best.is_dry(label))
      }
    }
  }
}

pub proof fn tags_protect_the_hose(job: Job, textbook: [Move], review: Review) {
  require always_works(job.water.network, textbook) and review == Review.of(job, textbook)

  // A tag is asked for just where it would protect the hose, and only on what she can tag.
  claim every label: Label {
    review.untagged.has(label) == (not job.tags.has(label) and needs_tag(job.water, label))
  }

  claim every label in review.untagged { job.water.is_shut_off(label) }

  // After a faultless job, nobody can let water into the hose by turning one thing that has no tag.
  claim every move: Move, later: Water {
    if review.grade() is :faultless
        and not job.tags.has(move.label)
        and later.follows(job.water, move) {
      not later.is_hose_live()
    }
  }

  prove every move: Move, later: Water {
    if not move.opens and later.follows(job.water, move) {
      if later.is_hose_live() { job.water.is_hose_live() }
    }
  } by {
    adds_no_pressure(job.water, move, later)
  }
}

// Whether the hose is safe now, and opening or starting this would let pressure or a trickle into
// it.
spec fn needs_tag(water: Water, label: Label) -> Bool {
  not water.is_hose_live() and any later: Water {
    later.follows(water, Move { label, opens: true }) and later.is_hose_live()
  }
}

pub proof fn a_gushing_drain_is_a_fault(job: Job, textbook: [Move], review: Review) {
  require always_works(job.water.network, textbook) and review == Review.of(job, textbook)

  // A safe job is told of just the drains that are gushing, and a faultless one has none.
  claim every label: Label {
    review.left_gushing.has(label) == (review.hazards.is_empty() and job.water.is_gushing(label))
  }

  claim if review.grade() is :faultless {
    every drain in job.water.network.drains {
      not (job.water.open.has(drain.label)
        and is_supplied(job.water.network, job.water.open, drain.pipe))
    }
  }
}

pub proof fn she_has_to_prove_it_dead(job: Job, textbook: [Move], review: Review) {
  require always_works(job.water.network, textbook) and review == Review.of(job, textbook)

  // If she has proved the hose dead it's safe, and a safe job without that has a fault.
  claim if job.is_proved_dead { review.grade() is not :dangerous }
  claim review.lacks_proof == (review.hazards.is_empty() and not job.is_proved_dead)
  claim if review.grade() is :faultless { job.is_proved_dead }
}
