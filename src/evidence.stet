// What she has to see to prove that the hose is dead.
import ./network { Label, Outlet, sound_routes_carry_over }
import ./water { Water, dry_runs_are_unfed, is_fed }

// Whether this is an open, dry drain that the hose can empty through, or else a gauge on the hose's
// own pipe that reads zero while the hose has no drain to empty through.
pub spec fn is_proof(water: Water, label: Label) -> Bool {
  hose = water.network.hose
  is_dry_drain = any drain in water.network.drains {
    drain.label == label
      and water.is_way_out(drain)
      and not is_fed(water.network, water.open, drain.pipe)
  }

  is_idle_gauge = (any gauge in water.network.gauges {
    gauge.label == label and gauge.pipe == hose
  })
    and not water.pressurized.has(hose)
    and every drain in water.network.drains { not water.is_way_out(drain) }

  is_dry_drain or is_idle_gauge
}

pub fn proves_hose_dead(water: Water, label: Label) -> Bool {
  claim result == is_proof(water, label)
  claim if result { not water.is_hose_live() }

  proof sound_routes_carry_over(water.network, water.open)
  proof dry_runs_are_unfed(water.network, water.open)
  hose = water.network.hose
  ways_out = water.ways_out()
  if ways_out.is_empty() {
    return water.network.gauges.has(Outlet { label, pipe: hose })
      and not water.pressurized.has(hose)
  }

  fed = water.fed()
  ways_out.any(drain => drain.label == label and not fed.has(drain.pipe))
}
