// Does a job for the other tests, without the keyboard. Its grade depends on where she stands and
// on what she tags, as well as on her steps.
import ./job { Job }
import ./network { Network }
import ./water { Move }

// Standing at a dry drain or a gauge is what proves the hose dead.
pub type Stands =
  | at_each_step         // So she sees a drain only as she turns it.
  | at_every_drain_last  // So she sees each drain as she has left it, and nothing before that.

// A step turns nothing if that's in position already. She hangs the tags, such as "V2 V3", last.
pub fn job_after(network: Network, steps: [Move], stands: Stands, tags: Str = "") -> Job {
  var job = Job.new(network)
  for move in steps {
    if job.water.open.has(move.label) != move.opens { job.turn(move.label) }
    if stands is :at_each_step { job.stand_at(move.label) }
  }

  if stands is :at_every_drain_last {
    for drain in network.drains { job.stand_at(drain.label) }
  }

  for label in tags.words() { job.toggle_tag(label) }
  job
}

// The steps that turn these in order, from the start. "V1 V1" shuts an open V1 and opens it again.
pub fn turning(network: Network, labels: Str) -> List<Move> {
  var job = Job.new(network)
  for label in labels.words() { job.turn(label) }
  job.moves
}
