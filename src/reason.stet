// Why a step has to be done: what would happen if she did all the others, and left that one out.
import ./network { Label, Pipe, label_order }
import ./water { Move, Water, is_fed, leaving_alone, without }

// Unless `to_shut` is shut, `source` will feed `drain`, or the hose itself if there's no drain.
pub data Reason { to_shut: Label, source: Label, drain: Label? }

// Returns none if no source would get to the hose or to a drain that it empties through, as when
// the step only shuts a gushing drain.
pub fn Reason.of(water: Water, steps: [Move], to_shut: Label) -> Reason? {
  claim if result is some(reason) { reason.to_shut == to_shut and reason.holds(water, steps) }

  skipped = water.after(without(steps, [to_shut]))
  finished = water.after(steps)
  if first_source(skipped, water.network.hose) is some(source) {
    return Reason { to_shut, source, drain: none }
  }

  for drain in finished.ways_out() {
    source = first_source(skipped, drain.pipe) else continue
    return Reason { to_shut, source, drain: drain.label }
  }

  none
}

// Whether it's true of the pipes. A drain is named only if no source would reach the hose, and only
// if the hose empties through it when no step is left out.
pub spec fn Reason.holds(self, water: Water, steps: [Move]) -> Bool {
  hose = water.network.hose
  any skipped: Water, finished: Water {
    water.leads_to(leaving_alone([@to_shut], steps), skipped)
      and water.leads_to(steps, finished)
      and match @drain {
        none => feeds(skipped, @source, hose)
        some(label) => not is_fed(water.network, skipped.open, hose)
          and any drain in water.network.drains {
            drain.label == label
              and finished.is_way_out(drain)
              and feeds(skipped, @source, drain.pipe)
          }
      }
  }
}

spec fn feeds(water: Water, label: Label, pipe: Pipe) -> Bool {
  any source in water.network.sources {
    source.label == label
      and (not source.is_pump or water.open.has(label))
      and water.network.has_route(water.open, :downstream, source.pipe, pipe)
  }
}

fn first_source(water: Water, pipe: Pipe) -> Label? {
  claim if result is some(label) { feeds(water, label, pipe) }
  claim (result is none) == not is_fed(water.network, water.open, pipe)

  feeding = water.network.sources.filter(source => {
    source.is_on(water.open)
      and water.network.reached(water.open, :downstream, [source.pipe]).has(pipe)
  })

  feeding.map(source => source.label).min_by(label => label_order(label))
}
