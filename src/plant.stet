// A whole exercise: a pump house, its outdated drawing and the textbook answer.
import random { Rng }
import ./alterations { Trap }
import ./building { Building }
import ./design
import ./fitness { Unfit }
import ./fitter { Fitter, NoRoom }
import ./layout { Layout }
import ./network { Link }
import ./piping { Piping }
import ./textbook { always_works, textbook_for }
import ./water { Move, Water }

pub table Level | rooms_across: Size | rooms_down: Size | machines: Size | ties: Size | traps: Size
    | chance_of_wear: F64 {
  apprentice | 3 | 2 | 2 | 0 | 1 | 0.0
  mechanic   | 3 | 3 | 3 | 1 | 2 | 0.5
  master     | 4 | 3 | 4 | 3 | 3 | 0.5
}

pub type Plant {
  pub readonly level: Level,
  pub readonly number: u32,
  pub readonly building: Building,
  pub readonly actual: Layout,
  pub readonly drawing: Layout,
  // What the drawing gets wrong, in a sentence for each alteration.
  pub readonly corrections: List<Text>,
  pub readonly textbook: List<Move>,
}
  claim always_works(@actual.network, @textbook)

// The same level and number always give the same plant.
pub fn Plant.generate(level: Level, number: u32) -> Plant {
  // Shutting down the whole plant is never the right answer.
  claim fitness.keeps_a_machine(result.after_textbook())

  // No machine is expected to live on sump water.
  claim fitness.leaves_none_on(
    result.after_textbook(),
    alterations.sump_pumps(result.actual.piping),
  )

  // No job from the drawing makes the hose safe.
  claim fitness.defeats_the_drawing(result.actual.network, result.drawing.network)

  var rng = random.stream(number, Int(level))

  // The traps are chosen once, or those that are easiest to fit would come up most. They're set in
  // the order of their type, so that none removes a valve that another has added.
  traps = rng.sample(Trap.all, level.traps).sorted_by(trap => Int(trap))
  loop {
    return attempt(level, number, traps, random.new(rng.next())) catch e {
      match e {
        NoRoom(_) | Unfit(_) => continue
      }
    }
  }
}

// The water once the textbook's job has been done.
pub fn Plant.after_textbook(self) -> Water { Water.new(@actual.network).after(@textbook) }

// The same plant with this valve worn and no other, or with none. Returns none if the textbook then
// has no way to do the job without a fault.
pub fn Plant.with_worn(self, worn: Link?) -> Plant? {
  actual = @actual.with_worn(worn)
  textbook = try textbook_for(actual.network)
  if not fitness.can_be_done_faultlessly(actual.network, textbook) { return none }
  Plant { ..self, actual, textbook }
}

fn attempt(level: Level, number: u32, traps: [Trap], take rng: Rng) -> Plant {
  claim if succeeds { fitness.is_fair(result) }

  building = Building.new(level.rooms_across, level.rooms_down, edit rng)
  var fitter = Fitter { building, piping: Piping.new(), rng }
  design.build(edit fitter, level.machines, level.ties)
  drawing = Layout.of(fitter.piping)
  if textbook_for(drawing.network) is none { fail Unfit {} }

  var corrections = traps.map(trap => alterations.set_trap(edit fitter, trap))

  // Not everything that's missing from the drawing is a danger.
  corrections.push("A branch was added for {design.add_machine(edit fitter)}.")

  actual = Layout.of(fitter.piping)
  textbook = textbook_for(actual.network) else fail Unfit {}
  sound = Plant { level, number, building, actual, drawing, corrections, textbook }
  if not fitness.is_fit(sound) { fail Unfit {} }

  // This comes last and can't fail, so a worn valve changes nothing else about a plant.
  if not fitter.rng.chance(level.chance_of_wear) { return sound }
  wear_a_valve(sound, edit fitter.rng) else sound
}

// Picks a valve that's worth wearing, and that leaves the plant fit to offer. Some plants have no
// such valve.
fn wear_a_valve(sound: Plant, edit rng: Rng) -> Plant? {
  claim if result is some(plant) { fitness.is_fair(plant) }

  valves = sound.actual.network.links
  for valve in rng.sample(valves, valves.size) {
    if not fitness.is_worth_wearing(sound, valve) { continue }
    plant = sound.with_worn(valve) else continue
    if fitness.is_fit(plant) { return plant }
  }

  none
}
