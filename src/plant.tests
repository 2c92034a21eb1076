import ./job { Job }
import ./review { Review }
import ./workmanship

// Makes the moves of `steps` that are needed, and tags everything that ends up shut.
fn review_after(plant: Plant, steps: [Move]) -> Review {
  var job = Job.new(plant.actual.network)
  for move in plan.remaining(job.water, steps) {
    if job.water.open.has(move.label) != move.opens { job.turn(move.label) }
  }

  for _, fitting in plant.actual.piping.fittings {
    if fitting.can_be_turned() and not job.water.open.has(fitting.label) {
      job.toggle_tag(fitting.label)
    }
  }

  Review.of(job, plant.textbook)
}

test "a plant can be done without a fault, but not by trusting its drawing" {
  set_time_limit(120s)
  level = each(Level.all)
  expect_fair(Plant.generate(level, u32(each(0..24 / level.traps))))
}

test "a plant of any number can be done without a fault" (level: Level, number: u32) {
  set_time_limit(120s)
  expect_fair(Plant.generate(level, number))
}

fn expect_fair(plant: Plant) {
  workmanship.expect_legible(plant.building, plant.actual.piping)
  expect plant.corrections.size == plant.level.traps + 1
  expect plant.textbook.all(move => plant.actual.piping.labeled(move.label).can_be_turned())
  expect review_after(plant, plant.textbook).grade() == :faultless

  drawn_plan = plan.find(plant.drawing.network) else panic("the drawing has no plan")
  expect review_after(plant, drawn_plan).grade() == :dangerous
}

test "a number always gives the same plant" {
  first = Plant.generate(:apprentice, 7).actual.piping
  expect Plant.generate(:apprentice, 7).actual.piping == first
  expect Plant.generate(:apprentice, 8).actual.piping != first
}
