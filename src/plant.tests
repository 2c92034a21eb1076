import ./finishing
import ./job { Job }
import ./review { Review }
import ./trainee { job_after, turning }
import ./workmanship

fn review_turning(plant: Plant, turned: Str, tags: Str = "") -> Review {
  network = plant.actual.network
  Review.of(job_after(network, turning(network, turned), :at_each_step, tags), plant.textbook)
}

// She does only the steps that are needed.
fn review_tagging_all_shut(plant: Plant, steps: [Move]) -> Review {
  start = Water.new(plant.actual.network)
  needed = finishing.remaining(start, steps)
  open = start.after(needed).open
  controls = plant.actual.piping.fittings.values().filter(fitting => fitting.can_be_turned())
  shut = controls.map(control => control.label).filter(label => not open.has(label))
  Review.of(job_after(start.network, needed, :at_each_step, shut.join(" ")), plant.textbook)
}

test "a plant can be done without a fault, but not by trusting its drawing" {
  set_time_limit(120s)
  level = each(Level.all)
  expect_fair(Plant.generate(level, u32(each(0..24 / level.traps))))
}

test "a plant of any number can be done without a fault" (level: Level, number: u32) {
  set_time_limit(120s)
  expect_fair(Plant.generate(level, number))
}

fn expect_fair(plant: Plant) {
  workmanship.expect_legible(plant.building, plant.actual.piping)
  expect plant.corrections.size == plant.level.traps + 1
  expect plant.textbook.all(move => plant.actual.piping.labeled(move.label).can_be_turned())
  expect review_tagging_all_shut(plant, plant.textbook).grade() == :faultless
  expect_no_need_of_sump(plant)
  expect_jobs_from_the_drawing_fail(plant)

  drawn_textbook = textbook_for(plant.drawing.network) else panic("the drawing has no textbook job")
  expect_whole_job_is_graded_dangerous(plant, drawn_textbook)
  expect_each_drawn_drain_fails(plant, drawn_textbook)
}

// The other checks of the drawing look only at the water, and this one has the job judged.
fn expect_whole_job_is_graded_dangerous(plant: Plant, drawn_textbook: [Move]) {
  expect review_tagging_all_shut(plant, drawn_textbook).grade() == :dangerous
}

// She needn't pick the drain that the textbook does, or shut a valve that leads nowhere. Unlike
// `jobs_from_the_drawing`, these jobs may open a cross-tie on the way to the drain.
fn expect_each_drawn_drain_fails(plant: Plant, drawn_textbook: [Move]) {
  as_drawn = Water.new(plant.drawing.network)
  for drain in plant.drawing.network.drains {
    steps = drawn_textbook[..drawn_textbook.size - 1] + [Move.open(drain.label)]
    if not as_drawn.after(steps).is_hose_safe() { continue }
    for trusting in [steps, finishing.remaining(as_drawn, steps)] {
      expect not Water.new(plant.actual.network).after(trusting).is_hose_safe()
    }
  }
}

test "whichever two things she has turned, she's never blamed for doing as the report says" {
  set_time_limit(120s)
  plant = Plant.generate(each(Level.all), u32(each(0..4)))
  controls = plant.actual.piping.fittings.values().filter(fitting => fitting.can_be_turned())
  for at, first in controls {
    for second in controls[at + 1..] {
      var job = Job.new(plant.actual.network)
      job.turn(first.label)
      job.turn(second.label)
      review = Review.of(job, plant.textbook)
      for move in review.still_to_do { job.turn(move.label) }

      next = Review.of(job, plant.textbook)
      expect next.grade() != :dangerous
      expect next.left_gushing == review.left_gushing
      expect next.needlessly_dry.all(machine => review.needlessly_dry.has(machine))
      expect next.needlessly_shut.all(label => review.needlessly_shut.has(label))
    }
  }
}

test "about half of the harder plants have a worn valve, which the textbook would have relied on" {
  set_time_limit(120s)
  level = each(Level.all)
  var count = 0
  for number in 0..30 {
    plant = Plant.generate(level, u32(number))
    if plant.actual.network.worn is none { continue }

    count += 1
    sound = plant.with_worn(none) else panic("it can't be done without its worn valve")
    expect Water.new(plant.actual.network)
      .after(sound.textbook)
      .fed()
      .has(plant.actual.network.hose)
  }

  expect if level is :apprentice { count == 0 } else { 10 <= count <= 20 }
}

test "whichever valve is worn, going by the textbook and then by the report is faultless" {
  set_time_limit(120s)
  sound =
    Plant.generate(each(Level.all), u32(each(0..4))).with_worn(none) else panic("it can't be done")
  for valve in sound.actual.network.links {
    plant = sound.with_worn(valve) else continue
    var job = Job.new(plant.actual.network)
    for move in finishing.remaining(Water.new(sound.actual.network), sound.textbook) {
      job.turn(move.label)
    }

    for move in Review.of(job, plant.textbook).still_to_do { job.turn(move.label) }
    for drain in plant.actual.network.drains { job.stand_at(drain.label) }
    for label in Review.of(job, plant.textbook).untagged { job.toggle_tag(label) }
    expect Review.of(job, plant.textbook).grade() == :faultless
  }
}

// In plant 96, the only drain is just past V1, and would gush unless a step shut that.
test "a valve can't be worn if the textbook would have to drain the hose into its trickle" {
  plant = Plant.generate(:apprentice, 96)
  expect plant.with_worn(plant.actual.network.valve("V1")) is none
}

// V1 and V3 are the two sources' own valves.
test "shutting down the whole plant is the right answer only if an instructor makes it so" {
  plant = Plant.generate(:mechanic, 3)
  review = review_turning(plant, "V1 V3 D2", "V1 V3")
  expect review.grade() == :untidy and review.needlessly_dry == ["E1", "E2", "E4"]
  expect plant.actual.network.worn is none

  valve = plant.actual.network.valve("V2")
  chosen = plant.with_worn(valve) else panic("V2 can't be worn")
  expect review_turning(chosen, "V1 V3 D2", "V1 V3").grade() == :faultless
}

// With V4 worn, mechanic's plant 5 would have every machine dry.
test "another valve is worn in place of one that would leave every machine dry" {
  plant = Plant.generate(:mechanic, 5)
  expect plant.actual.network.is_worn("C2")
  expect review_turning(plant, "").still_to_do.map(move => move.label) == ["P1", "V4", "V5", "D4"]
}

test "a valve may be worn though only one machine keeps its supply" {
  plant = Plant.generate(:mechanic, 13)
  network = plant.actual.network
  expect network.is_worn("V4") and network.machines.size == 4
  expect Water.new(network).after(plant.textbook).dry_machines().size == 3
}

// Each shuts some of what the textbook would on the drawing, and opens some of the drawing's
// drains.
fn jobs_from_the_drawing(plant: Plant) -> List<List<Move>> {
  drawn_textbook = textbook_for(plant.drawing.network) else panic("the drawing has no textbook job")
  draining = plant.drawing.network.drains.map(drain => Move.open(drain.label))
  var jobs: List<List<Move>> = [[]]
  for move in drawn_textbook.filter(move => not move.opens) + draining {
    jobs += jobs.map(steps => steps + [move])
  }

  jobs
}

// Of the checks of the drawing, only this one tries every choice of its valves and drains.
fn expect_jobs_from_the_drawing_fail(plant: Plant) {
  start = Water.new(plant.actual.network)
  for steps in jobs_from_the_drawing(plant) { expect not start.after(steps).is_hose_safe() }
}

// These numbers' first choices of plant can be done by leaving out one of the drawing's valves.
test "shutting only some of what the drawing calls for isn't safe either" {
  expect_jobs_from_the_drawing_fail(Plant.generate(:apprentice, each(13, 55)))
}

test "a job that shuts farther valves may still miss an alteration" {
  expect review_turning(Plant.generate(:apprentice, 0), "V2 P1 D1", "V2 P1").grade() == :faultless
}

// In plant 45, the drawing's V4 V5 D2 can't be done, since V5 is gone.
test "a number keeps its plant if no job from the drawing is safe" {
  plant = Plant.generate(:apprentice, 45)
  expect_jobs_from_the_drawing_fail(plant)
  expect plant.corrections[0] == "Valve V5 in the valve pit was replaced by plain pipe."
  expect review_turning(plant, "P1 V4 D2", "P1 V4").grade() == :faultless
}

fn expect_no_need_of_sump(plant: Plant) {
  fittings = plant.actual.piping.fittings.values()
  pumps = fittings.filter(fitting => fitting.title().starts_with("sump pump"))
  finished = plant.after_textbook()
  stopped = finished.after(pumps.map(pump => Move.shut(pump.label)))
  expect stopped.dry_machines() == finished.dry_machines()
}

// These numbers' first choices of plant leave machines on sump water.
test "after the textbook's job, stopping a sump pump takes no machine's supply away" {
  (level, number) = each((Level.apprentice, 5698), (Level.mechanic, 1013), (Level.master, 2865))
  expect_no_need_of_sump(Plant.generate(level, u32(number)))
}

test "a number always gives the same plant" {
  first = Plant.generate(:apprentice, 7).actual.piping
  expect Plant.generate(:apprentice, 7).actual.piping == first
  expect Plant.generate(:apprentice, 8).actual.piping != first
}

test "a number always gives the same worn valve" {
  set_time_limit(120s)
  (level, worn) = each(
    (Level.mechanic, "none C1 V5 none none C2 V9 none none none"),
    (Level.master, "V2 C2 V7 none none V2 none none none V3"),
  )
  for number, label in worn.words().list() {
    expect (Plant.generate(level, u32(number)).actual.network.worn?.label else "none") == label
  }
}

test "the last number gives the same job as ever, at each level" {
  (level, labels) = each(
    (Level.apprentice, "V4 V5 D4"),
    (Level.mechanic, "V2 V3 V4 V10 D2"),
    (Level.master, "P2 V1 V2 D2"),
  )
  steps = review_turning(Plant.generate(level, u32.max_value()), "").still_to_do
  expect steps.map(move => move.label).join(" ") == labels
}

// An earlier try at plant 1 is unfit only because the textbook's job leaves too many machines dry,
// and one at plant 26 only because a machine is dry from the start.
test "with no worn valve, every machine starts with water, and most keep it" {
  plant = Plant.generate(:apprentice, each(1, 26))
  network = plant.actual.network
  expect Water.new(network).dry_machines().is_empty()
  expect plant.after_textbook().dry_machines().size * 2 < network.machines.size
}
