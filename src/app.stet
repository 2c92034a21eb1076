// Where the trainee is, and what she can do. This module knows nothing about the screen.
import ./building { Room }
import ./grid { Direction, Spot }
import ./job { Job, Tagged }
import ./layout { pipe_name }
import ./network { Label, Outlet, Pipe }
import ./piping { Fitting }
import ./plant { Level, Plant }
import ./review { Review }
import ./water { Move }

pub type Page = briefing | floor | drawing | verdict_map(Review) | report(Review)

pub type App {
  pub readonly plant: Frozen<Plant>,
  pub readonly job: Job,
  pub readonly spot: Spot,
  pub readonly visited: List<Room>,
  // The pipe that she has marked, to help her follow it.
  pub readonly chalked: Pipe? = none,
  pub readonly page: Page = :briefing,
  // Where she's pointing on a map.
  pub readonly cursor: Spot,
  pub readonly dangerous_calls: Size = 0,
  // How many moves she had made when she last declared the hose ready.
  declared_after: Size? = none,
  // What came of her last action.
  pub readonly notice: Text = "",
}
  // She's judged by the real pipes, and never by the drawing's.
  claim identical(@job.water.network, @plant.actual.network)

  // A verdict that's on the screen is never out of date.
  claim is_current(@page, @job, @plant.textbook)

  // Nothing that's tagged moves, and no pressure is lost but by a drain, until she starts afresh.
  claim every method except [start_again, next_plant] { @job.can_follow(old @job) }

pub spec fn is_current(page: Page, job: Job, textbook: [Move]) -> Bool {
  match page {
    :verdict_map(review) | :report(review) => review == Review.of(job, textbook)
    :briefing | :floor | :drawing => true
  }
}

// She starts beside the hose.
pub fn App.new(take plant: Plant) -> App {
  spot = plant.actual.piping.hose_spot()
  job = Job.new(plant.actual.network)
  visited = plant.building.rooms_at(spot)
  App { plant: Frozen.of(plant), job, spot, visited, cursor: spot }
}

pub fn App.start_again(edit self) { self = App.new(copy @plant) }

// The last plant is followed by plant 0.
pub fn App.next_plant(edit self, level: Level) {
  self = App.new(Plant.generate(level, @plant.number +% 1))
}

pub fn App.go_to(edit self, take page: Page) {
  proved require is_current(page, @job, @plant.textbook)

  @page = page
  @cursor = @spot
  @notice = ""
}

pub fn App.move_cursor(edit self, direction: Direction) {
  next = @cursor.step(direction)
  if @plant.building.is_inside(next) { @cursor = next }
}

pub fn App.walk(edit self, direction: Direction) {
  proved require @page is :floor

  next = @spot.step(direction)
  if not @plant.building.can_stand(next) {
    has_pipe = @plant.actual.piping.arms_at(@spot).has(direction)
    @notice = if has_pipe {
      "The pipe goes through the wall. Find a door, and pick it up on the other side."
    } else {
      ""
    }

    return
  }

  @spot = next
  @notice = ""
  for room in @plant.building.rooms_at(next) { @visited.push_unique(room) }
  @look_here()
}

fn App.look_here(edit self) {
  proved require @page is :floor

  if @plant.actual.piping.fittings.get(@spot) is some(fitting) { @job.stand_at(fitting.label) }
}

fn App.control_here(self) -> Fitting? {
  fitting = try @plant.actual.piping.fittings.get(@spot)
  if fitting.can_be_turned() { fitting } else { none }
}

pub fn App.turn(edit self) {
  proved require @page is :floor

  fitting = @control_here() else {
    @notice = "Only a hand valve, a drain or a pump can be turned."
    return
  }

  pipe = @plant.actual.pipes_at(@spot)[0]
  had_pressure = @job.water.pressurized.has(pipe)
  @job.turn(fitting.label) catch Tagged {} {
    @notice = "The tag says DO NOT OPERATE. Take it off first, with t."
    return
  }

  @job.stand_at(fitting.label)
  @notice = match (fitting.kind, @job.water.open.has(fitting.label)) {
    (:drain, _) => match @job.water.state_of(Outlet { label: fitting.label, pipe }) {
      :gushing => "Water gushes out and doesn't stop. Something is feeding this pipe."
      :trickling => "A trickle of water runs out, and doesn't stop."
      :dry if had_pressure => "Water spurts out, slows to a drip, and stops."
      :dry => "Nothing comes out."
      :shut => "You shut {fitting.title()}."
    }
    (:pump(_), true) => "The pump starts."
    (:pump(_), false) => "The pump winds down."
    (_, true) => "You open {fitting.title()}."
    (_, false) => "You shut {fitting.title()}."
  }
}

const nothing_to_take_back = "There's nothing to take back."

// She can do this from anywhere, and sees only what it changes where she's standing.
pub fn App.take_back(edit self) {
  proved require @page is :floor

  // Just what she last turned moves, unless it's tagged.
  claim every label: Label {
    (@job.water.open.has(label) != (old @job).water.open.has(label))
      == ((old @job).undoable.last() == label and not (old @job).tags.has(label))
  }

  claim @spot == old @spot and @visited == old @visited and @chalked == old @chalked
  claim identical(@job.tags, (old @job).tags) and @dangerous_calls == old @dangerous_calls

  // She's told that there's nothing to take back only when everything is as she found it.
  claim (@notice == nothing_to_take_back) == (old @job).undoable.is_empty()
  claim if @notice == nothing_to_take_back {
    every label: Label {
      @job.water.open.has(label) == @plant.actual.network.usual_lineup.has(label)
    }
  }

  label = @job.undoable.last() else {
    @notice = nothing_to_take_back
    return
  }

  fitting = @plant.actual.piping.labeled(label)
  @job.take_back() catch Tagged {} {
    @notice = "The tag on {fitting.title()} says DO NOT OPERATE. Take it off first, with t."
    return
  }

  position = match (fitting.kind, @job.water.open.has(label)) {
    (:pump(_), true) => "running"
    (:pump(_), false) => "stopped"
    (_, true) => "open"
    (_, false) => "shut"
  }

  @notice = "Taken back: {fitting.title()} is {position} again."
  @look_here()
}

pub fn App.toggle_tag(edit self) {
  proved require @page is :floor

  fitting = @control_here() else {
    @notice = "Only a hand valve, a drain or a pump can be tagged."
    return
  }

  @job.toggle_tag(fitting.label)
  action = if @job.tags.has(fitting.label) { "hang a tag on" } else { "take the tag off" }
  @notice = "You {action} {fitting.title()}."
}

// Marks each of the pipes at this spot in turn, and then none.
pub fn App.chalk(edit self) {
  pipes = @plant.actual.pipes_at(@spot)
  next = if @chalked is some(pipe) and pipes.find(pipe) is some(at) { at + 1 } else { 0 }
  @chalked = pipes.get(next)
  @notice = if @chalked is some(pipe) {
    "You chalk pipe {pipe_name(pipe)}."
  } else {
    "No pipe is chalked."
  }
}

// She has to be standing at the hose, as she would be to disconnect it.
pub fn App.declare(edit self) {
  hose = @plant.actual.piping.hose_spot()
  if @spot != hose {
    @notice = "Go back to the hose in the {@plant.building.name_at(hose)} to declare it ready."
    return
  }

  judgment = Review.of(@job, @plant.textbook)
  is_repeat = @declared_after == @job.moves.size
  if judgment.grade() is :dangerous and not is_repeat { @dangerous_calls += 1 }
  @declared_after = @job.moves.size
  @go_to(:verdict_map(judgment))
}
