import ./network { Link, Network, Outlet }
import ./samples { Tangle, moves, two_source_line, with_worn }
import ./textbook { textbook_for }
import ./trainee { job_after }

fn review_of(text: Str, tags: Str = "", network: Network = two_source_line()) -> Review {
  job = job_after(network, moves(text), :at_every_drain_last, tags)
  Review.of(job, textbook_for(network) else panic("each sample has a textbook job"))
}

test "the nearest valves, tagged, and a drain make a faultless job" {
  expect review_of("-V2 -V3 +D2", "V2 V3").grade() == :faultless
}

test "a valve that was shut to try it and then opened again isn't held against her" {
  expect review_of("-V1 -V2 +V1 -V3 +D2", "V2 V3").grade() == :faultless
}

test "a missing tag is a fault, but the hose is safe" {
  review = review_of("-V2 -V3 +D2", "V3")
  expect review.grade() == :untidy and review.untagged == ["V2"]
}

test "a safe job that she hasn't proved has a fault, and a failed one isn't told so" {
  review = review_of("-V2 -V3 +D2 -D2", "V2 V3")
  expect review.grade() == :untidy and review.lacks_proof
  expect not review_of("-V2 +D2").lacks_proof
}

test "a valve that was already shut needs a tag too" {
  var network = two_source_line()
  network.links.push(Link { label: "V9", from: 0, to: 3 })
  expect review_of("-V2 -V3 +D2", "V2 V3", network).untagged == ["V9"]
}

test "shutting everything is safe, and all that wasn't needed is listed" {
  review = review_of("-V3 -V2 -V1 -P1 +D2")
  expect review.grade() == :untidy
  expect review.needlessly_shut == ["V1", "P1"] and review.needlessly_dry == ["E1", "E2"]
}

test "one needless valve is a fault, even if it starves nothing" {
  var network = two_source_line()
  network.links.push(Link { label: "V9", from: 0, to: 1 })
  network.usual_lineup.add("V9")
  review = review_of("-V9 -V2 -V3 +D2", "V2 V3", network)
  expect review.needlessly_dry.is_empty() and review.untagged.is_empty()
  expect review.needlessly_shut == ["V9"] and review.grade() == :untidy
}

test "the open drains that putting things back would start gushing are in order of number" {
  var network = two_source_line()
  for (label, pipe) in [("D10", 1), ("D3", 4), ("D4", 0), ("D5", 1)] {
    network.drains.push(Outlet { label, pipe })
  }

  review = review_of("-V1 -P1 -V2 -V3 +D10 +D4 +D3 +D2", "", network)
  expect review.would_gush == ["D3", "D10"] and review.left_gushing == ["D4"]
}

test "a far valve that does the job isn't needless, but the machine that it starves is listed" {
  review = review_of("-V1 -V3 +D2", "V1 V3")
  expect review.grade() == :untidy
  expect review.needlessly_shut.is_empty() and review.needlessly_dry == ["E1"]
}

test "a valve that only kept the drain from being fed was needed" {
  network = Network { ..two_source_line(), hose: 2 }
  expect review_of("-V2 -P1 +D2 -D2", "V2", network).needlessly_shut.is_empty()
  expect review_of("-V2 -P1 +D1", "V2", network).needlessly_shut == ["P1"]
}

test "a valve that backs up a one-way valve out of the hose's pipe is never needless" {
  var network = Network { ..two_source_line(), hose: 2 }
  expect review_of("-V2 -V3 +D2 -D2", "V2", network).needlessly_shut.is_empty()
  expect review_of("-V2 -V3 +D1", "V2", network).grade() == :faultless

  network.machines.push(Outlet { label: "E3", pipe: 3 })
  review = review_of("-V2 -V3 +D1", "V2", network)
  expect review.needlessly_shut.is_empty() and review.needlessly_dry == ["E3"]
}

test "a one-way valve that leads into the hose's pipe, or round to it again, excuses nothing" {
  var network = two_source_line()
  network.links.push(Link { label: "C9", from: 3, to: 3, is_one_way: true })
  expect review_of("-V1 -V2 -P1 -V3 +D2", "", network).needlessly_shut == ["V1", "P1"]
  expect excuses.of(network).is_empty()
}

test "a dangerous job is told what's left to do, and what was needless even so" {
  review = review_of("-V1 -V2")
  expect review.grade() == :dangerous
  expect review.still_to_do == moves("-V3 +D2") and review.needlessly_shut == ["V1"]
}

test "she isn't blamed for the worn valve, or for what would have done if it were sound" {
  var network = with_worn(two_source_line(), "V3")
  expect review_of("-V2 -V3 -P1 +D2", "V2 P1", network).grade() == :faultless
  expect review_of("-V1 -V2 -V3 -P1 +D2", "", network).needlessly_shut == ["V1"]

  network.links.push(Link { label: "V9", from: 4, to: 3 })
  network.usual_lineup.add("V9")
  expect review_of("-V2 -V3 -V9 -P1 +D2", "V2 P1", network).grade() == :faultless
}

test "a tag is needed on what would let only a trickle reach the hose" {
  expect review_of("-V1 -V2 -V3 +D2", "V3", with_worn(two_source_line(), "V2")).untagged == ["V1"]
}

test "a step's reason counts a trickle as feeding the hose" {
  review = review_of("-P1 -V2 -V3", "", with_worn(two_source_line(), "V2"))
  expect review.still_to_do == moves("-V1 +D2")
  water = Water.new(with_worn(two_source_line(), "V2")).after(moves("-P1 -V2 -V3"))
  expect Reason.of(water, review.still_to_do, "V1")
    == Reason { to_shut: "V1", source: "M1", drain: none }
}

test "a bypass has its own route, even if its source has a shorter one" {
  var network = two_source_line()
  network.links.push(Link { label: "V9", from: 4, to: 2 })
  network.usual_lineup.add("V9")
  routes = review_of("-V2", "", network).hazards.map(hazard => hazard.route)
  expect routes == [[3, 4], [3, 2, 4]]
}

test "each of several bypasses has its own route" {
  var network = two_source_line()
  for pipe in 5..8 {
    network.links.push(Link { label: "V{pipe}", from: 0, to: pipe })
    network.links.push(Link { label: "C{pipe}", from: pipe, to: 3, is_one_way: true })
    network.usual_lineup.add("V{pipe}")
  }

  routes = review_of("-V2 -V3 +D2", "", network).hazards.map(hazard => hazard.route)
  expect routes == [[3, 5, 0], [3, 6, 0], [3, 7, 0]]
}

test "a valve that only feeds the drain has to be shut, but has no route to the hose" {
  network = Network { ..two_source_line(), hose: 2, drains: [Outlet { label: "D2", pipe: 3 }] }
  review = review_of("-V2 +D2", "", network)
  expect review.still_to_do == moves("-V3")
  expect review.hazards == [Hazard { cause: :trapped, route: [2] }]
  expect review.reasons == [Reason { to_shut: "V3", source: "P1", drain: "D2" }]
}

test "there's a route past whatever is still to be shut, if it feeds the hose" (tangle: Tangle) {
  network = tangle.network()
  textbook = textbook_for(network) else return
  job = job_after(network, tangle.moves(), :at_every_drain_last)
  review = Review.of(job, textbook)
  to_shut = review.still_to_do.filter(move => not move.opens)
  for move in to_shut {
    if not job.water.after(to_shut.filter(other => other != move)).fed().has(network.hose) {
      continue
    }

    expect review.hazards.any(hazard => goes_past(network, hazard, move.label))
  }
}

fn goes_past(network: Network, hazard: Hazard, label: Label) -> Bool {
  valve = network.valve(label) else return hazard.cause == :source(label)
  hazard.route.find(valve.from) is some(from)
    and hazard.route.find(valve.to) is some(to)
    and (from - to).abs() == 1
}

test "each valve or pump to shut is on a route or has a reason, and not both" (tangle: Tangle) {
  network = tangle.network()
  textbook = textbook_for(network) else return
  job = job_after(network, tangle.moves(), :at_every_drain_last)
  review = Review.of(job, textbook)
  to_shut = review.still_to_do.filter(move => not move.opens and not move.label.starts_with("D"))
  unnamed =
    to_shut.filter(move => not review.hazards.any(hazard => hazard.names(job.water, move.label)))
  expect review.reasons.map(reason => reason.to_shut) == unnamed.map(move => move.label)
}

test "doing just what the reviews say, from the start, is faultless" (tangle: Tangle) {
  network = tangle.network()
  textbook = textbook_for(network) else return
  var job =
    job_after(network, Review.of(Job.new(network), textbook).still_to_do, :at_every_drain_last)
  for label in Review.of(job, textbook).untagged { job.toggle_tag(label) }

  // A hose that no source ever reached gets no steps, so no drain is open.
  if job.moves.is_empty() { job.stand_at("G{network.hose}") }
  expect Review.of(job, textbook).grade() == :faultless
}

test "the job is safe without all that's called needless, and needs the rest" (tangle: Tangle) {
  network = tangle.network()
  textbook = textbook_for(network) else return
  job = job_after(network, tangle.moves(), :at_every_drain_last)
  review = Review.of(job, textbook)
  kept = (job.moves + review.still_to_do).filter(move => not review.needlessly_shut.has(move.label))
  expect job_after(network, kept, :at_every_drain_last).water.is_hose_safe()

  for label in network.usual_lineup {
    if job.water.open.has(label) or review.needlessly_shut.has(label) { continue }
    if excuses.of(network).has(label) { continue }
    expect not job_after(
      network,
      kept.filter(move => move.label != label),
      :at_every_drain_last,
    ).water.is_hose_safe()
  }
}

test "shutting the drains that she's warned of spoils nothing" (tangle: Tangle) {
  network = tangle.network()
  textbook = textbook_for(network) else return
  job = job_after(network, tangle.moves(), :at_every_drain_last)
  review = Review.of(job, textbook)
  shutting = (review.left_gushing + review.would_gush).map(drain => Move.shut(drain))
  var water = job.water.after(review.still_to_do + shutting)
  for label in review.needlessly_shut {
    water.apply(Move.open(label))
    expect water.gushing_drains().is_empty()
    expect review.warns_of_pressure or water.is_hose_safe()
  }
}

test "the steps never shut the worn valve" (tangle: Tangle) {
  network = tangle.network()
  textbook = textbook_for(network) else return
  review = Review.of(job_after(network, tangle.moves(), :at_every_drain_last), textbook)
  expect review.still_to_do.all(move => move.opens or not network.is_worn(move.label))
}
