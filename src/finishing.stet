// The steps that finish her job, from wherever she has got to.
part lemmas/finishing

import ./needless
import ./network { Label, Pipe, routes_carry_over }
import ./textbook { always_works }
import ./water { Move, Water, adds_no_pressure, makes_safe, replays_join, without }

// Returns the steps that finish her job from this state. The fewest would build on whatever she has
// shut. If that would cut off a machine that has water now, and that the textbook keeps supplied,
// they begin by putting back what's to blame. They end by shutting any drains that would gush.
pub fn finish(water: Water, textbook: [Move]) -> List<Move> {
  proved require always_works(water.network, textbook)

  claim makes_safe(water, result)
  claim result.is_empty() == not water.is_hose_live()
  claim result.is_empty() or leaves_none_gushing(water, result)

  if water.is_hose_safe() { return [] }

  after_textbook = Water.new(water.network).after(textbook)
  may_be_dry = Set.of(water.dry_machines() + after_textbook.dry_machines())
  var to_put_back = after_textbook.open.difference(water.open).keys()
  for label in copy to_put_back {
    fewer = to_put_back.filter(other => other != label)
    end = water.after(finish_after_putting_back(water, fewer, textbook))
    if end.dry_machines().all(machine => may_be_dry.has(machine)) { to_put_back = fewer }
  }

  then_stop_gushing(water, finish_after_putting_back(water, to_put_back, textbook))
}

pub spec fn leaves_none_gushing(start: Water, moves: [Move]) -> Bool {
  every end: Water, label: Label {
    if start.leads_to(moves, end) { not end.is_gushing(label) }
  }
}

// Returns the steps of `textbook` that are needed to get from this state to a safe hose.
pub fn remaining(water: Water, textbook: [Move]) -> List<Move> {
  proved require makes_safe(water, textbook)

  claim makes_safe(water, result)
  claim result.is_empty() == not water.is_hose_live()
  claim every move in result { textbook.has(move) }

  if water.is_hose_safe() { return [] }
  without(textbook, needless.among(water, textbook, textbook.map(move => move.label)))
}

fn finish_after_putting_back(water: Water, labels: [Label], textbook: [Move]) -> List<Move> {
  proved require always_works(water.network, textbook)

  claim makes_safe(water, result)

  opening = labels.map(label => Move.open(label))
  opened = water.after(opening)
  rest = remaining(opened, textbook)
  proof replays_join(water, opening, opened, rest)
  opening + rest
}

fn then_stop_gushing(water: Water, steps: [Move]) -> List<Move> {
  proved require makes_safe(water, steps)

  claim makes_safe(water, result) and leaves_none_gushing(water, result)

  finished = water.after(steps)
  shutting = finished.gushing_drains().map(drain => Move.shut(drain))
  proof replays_join(water, steps, finished, shutting)
  proof shutting_is_harmless(finished, shutting)
  steps + shutting
}
