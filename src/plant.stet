// A whole exercise: a pump house, its outdated drawing and the textbook answer.
import random { Rng }
import ./alterations { Trap }
import ./building { Building }
import ./design
import ./fitness
import ./fitter { Fitter, NoRoom }
import ./job { Job, Tagged }
import ./layout { Layout }
import ./network { Link, Network }
import ./piping { Piping }
import ./plan
import ./review { Review }
import ./water { Move, Water }

pub table Level | rooms_across: Size | rooms_down: Size | machines: Size | ties: Size | traps: Size
    | chance_of_wear: F64 {
  apprentice | 3 | 2 | 2 | 0 | 1 | 0.0
  mechanic   | 3 | 3 | 3 | 1 | 2 | 0.5
  master     | 4 | 3 | 4 | 3 | 3 | 0.5
}

pub type Plant {
  pub readonly level: Level,
  pub readonly number: u32,
  pub readonly building: Building,
  pub readonly actual: Layout,
  pub readonly drawing: Layout,
  // What the drawing gets wrong, in a sentence for each alteration.
  pub readonly corrections: List<Text>,
  pub readonly textbook: List<Move>,
}
  claim plan.always_works(@actual.network, @textbook)

// The same level and number always give the same plant.
pub fn Plant.generate(level: Level, number: u32) -> Plant {
  // Shutting down the whole plant is never the right answer.
  claim fitness.keeps_a_machine(result.by_the_book())

  // No machine is expected to live on sump water.
  claim fitness.leaves_none_on(result.by_the_book(), alterations.sump_pumps(result.actual.piping))

  // No job from the drawing makes the hose safe.
  claim fitness.defeats_the_drawing(result.actual.network, result.drawing.network)

  var rng = random.stream(number, Int(level))

  // The traps are chosen once, or those that are easiest to fit would come up most. They're set in
  // the order of their type, so that none removes a valve that another has added.
  traps = rng.sample(Trap.all, level.traps).sorted_by(trap => Int(trap))
  loop {
    return attempt(level, number, traps, random.new(rng.next())) catch NoRoom {} { continue }
  }
}

// The water once the textbook's job has been done.
pub fn Plant.by_the_book(self) -> Water { Water.new(@actual.network).after(@textbook) }

// The same plant with this valve worn and no other, or with none. Returns none if the textbook then
// has no way to do the job without a fault.
pub fn Plant.with_worn(self, worn: Link?) -> Plant? {
  actual = @actual.with_worn(worn)
  textbook = try plan.find(actual.network)
  if is_faultless(actual.network, textbook) { Plant { ..self, actual, textbook } } else { none }
}

// Does the textbook's job as she would, with the tags that it needs, and has it judged.
fn is_faultless(network: Network, textbook: [Move]) -> Bool {
  proved require plan.always_works(network, textbook)

  var job = Job.new(network)
  for move in plan.remaining(copy job.water, textbook) {
    job.turn(move.label) catch Tagged {} { panic("nothing is tagged yet") }
    job.stand_at(move.label)
  }

  for label in Review.of(job, textbook).untagged { job.toggle_tag(label) }
  Review.of(job, textbook).grade() is :faultless
}

fn attempt(level: Level, number: u32, traps: [Trap], take rng: Rng) -> Plant {
  claim if succeeds { result.is_fit() }

  building = Building.new(level.rooms_across, level.rooms_down, edit rng)
  var fitter = Fitter { building, piping: Piping.new(), rng }
  design.build(edit fitter, level.machines, level.ties)
  drawing = Layout.of(fitter.piping)
  drawn_plan = plan.find(drawing.network) else fail NoRoom {}

  var corrections = traps.map(trap => alterations.set_trap(edit fitter, trap))

  // Not everything that's missing from the drawing is a danger.
  corrections.push("A branch was added for {design.add_machine(edit fitter)}.")

  actual = Layout.of(fitter.piping)
  textbook = plan.find(actual.network) else fail NoRoom {}

  // The drawing's whole job may open a cross-tie, which `is_fit` doesn't try. She might pick any
  // drain on the drawing, and one that's open never adds pressure.
  trusting = drawn_plan + drawing.network.drains.map(drain => Move.open(drain.label))
  if not is_worth_doing(Water.new(actual.network), trusting, textbook) { fail NoRoom {} }
  sound = Plant { level, number, building, actual, drawing, corrections, textbook }
  if not sound.is_fit() { fail NoRoom {} }

  // This comes last and can't fail, so a worn valve changes nothing else about a plant.
  if not fitter.rng.chance(level.chance_of_wear) { return sound }
  wear_a_valve(sound, trusting, edit fitter.rng) else sound
}

// Picks a valve that the textbook relies on, that keeps it dangerous to trust the drawing, and that
// leaves the plant fit to offer. Some plants have no such valve.
fn wear_a_valve(sound: Plant, trusting: [Move], edit rng: Rng) -> Plant? {
  claim if result is some(plant) { plant.is_fit() }

  valves = sound.actual.network.links
  for valve in rng.sample(valves, valves.size) {
    start = Water.new(sound.actual.with_worn(valve).network)
    if start.after(sound.textbook).is_hose_safe() or start.after(trusting).is_hose_safe() {
      continue
    }

    if sound.with_worn(valve) is some(plant) and plant.is_fit() { return plant }
  }

  none
}

// A worn valve changes the textbook's job, so this is asked both before and after one is worn.
fn Plant.is_fit(self) -> Bool {
  claim if result {
    fitness.keeps_a_machine(@by_the_book())
      and fitness.leaves_none_on(@by_the_book(), alterations.sump_pumps(@actual.piping))
      and fitness.defeats_the_drawing(@actual.network, @drawing.network)
  }

  finished = @by_the_book()
  supplied = finished.supplied()
  @actual.network.machines.any(machine => supplied.has(machine.pipe))
    and not fitness.relies_on(finished, alterations.sump_pumps(@actual.piping))
    and fitness.is_misleading(@drawing.network, @actual.network)
}

// Trusting the drawing has to be dangerous, and shutting off the whole plant has to be wasteful.
fn is_worth_doing(start: Water, trusting: [Move], textbook: [Move]) -> Bool {
  start.fed().has(start.network.hose)
    and start.dry_machines().is_empty()
    and not start.after(trusting).is_hose_safe()
    and start.after(textbook).dry_machines().size * 2 < start.network.machines.size
}
