// Takes back turns in apprentice plant 0, where V4, V8 and D1 make the hose safe.
import random
import ./network { Lineup }
import ./plant { Level }
import ./player { Player, faultless_headline }

const nothing_left = "There's nothing to take back."

// Presses u, and returns the notice, which has to be on the screen in full.
fn Player.undo(edit self) -> Text {
  screen = @press("u")
  expect screen.contains(@app.notice)
  @app.notice
}

test "there's nothing to take back before she has turned anything" {
  var player = Player.new(0)
  before = copy player.app
  expect player.undo() == nothing_left
  expect player.app.job == before.job and player.app.spot == before.spot
}

test "she takes back a turn from where she's standing, and sees what it does there" {
  var player = Player.new(0)
  player.work("V6", " ")
  expect player.walk_to("E1").contains("has lost its supply")
  expect player.undo() == "Taken back: valve V6 is open again."
  expect player.app.spot == player.app.plant.actual.piping.spot_of("E1")
  expect player.press("").contains("has water")
}

test "each press takes back the turn before, as far as the start of the job" {
  var player = Player.new(0)
  expect player.work("P1 V6 D2", " ").contains("is open and gushing")
  player.walk_to("H1")
  expect player.undo() == "Taken back: drain D2 is shut again."
  expect player.undo() == "Taken back: valve V6 is open again."
  expect player.undo() == "Taken back: well pump P1 is running again."
  expect player.undo() == nothing_left
}

test "two turns of one pump are taken back one at a time" {
  var player = Player.new(0)
  player.work("P1 P1", " ")
  expect player.undo() == "Taken back: well pump P1 is stopped again."
  expect player.undo() == "Taken back: well pump P1 is running again."
  expect player.undo() == nothing_left
}

test "a new turn goes on top of those that are left" {
  var player = Player.new(0)
  player.work("V6 V7", " ")
  expect player.undo() == "Taken back: valve V7 is open again."
  player.work("V9", " ")
  expect player.undo() == "Taken back: valve V9 is open again."
  expect player.undo() == "Taken back: valve V6 is open again."
  expect player.undo() == nothing_left
}

test "u does nothing on the drawing, and leaves her chalk alone" {
  var player = Player.new(0)
  player.work("V6", " ")
  sheet = player.work("H1", "cd")
  expect player.press("u") == sheet and not player.app.job.water.open.has("V6")
  player.press("du")
  expect player.app.job.water.open.has("V6")
  expect player.app.chalked == player.app.plant.actual.network.hose
}

test "u does nothing on the work order or the report" {
  var player = Player.new(0)
  player.work("V6", " ")
  page = player.work("H1", each("?", "\r\r"))
  expect player.press("u") == page and not player.app.job.water.open.has("V6")
}

test "she can take back a turn after a verdict, but her dangerous call stays counted" {
  var player = Player.new(0)
  player.work("V6", " ")
  map = player.work("H1", "\r")
  expect map.contains("NOT SAFE")
  expect player.press("u") == map and not player.app.job.water.open.has("V6")
  player.press("\x1b")
  expect player.undo() == "Taken back: valve V6 is open again."
  player.work("V4 V8 D1", " ")
  player.work("V4 V8", "t")
  screen = player.work("H1", "\r\r")
  expect screen.contains(faultless_headline)
  expect screen.contains("But you made 1 dangerous call before this one.")
}

test "a restart or another plant begins with nothing to take back" {
  var player = Player.new(0)
  player.work("V6", " ")
  player.work("H1", "\r" + each("r", "n", "+") + " ")
  expect player.undo() == nothing_left
}

test "a tag stops u, which doesn't skip to an earlier turn" {
  var player = Player.new(0)
  player.work("V6", " ")
  player.work("P1", " t")
  player.walk_to("H1")
  before = copy player.app.job
  for _ in 0..2 {
    expect player.undo()
      == "The tag on well pump P1 says DO NOT OPERATE. Take it off first, with t."
    expect player.app.job == before
  }

  player.work("P1", "t")
  expect player.undo() == "Taken back: well pump P1 is running again."
  expect player.undo() == "Taken back: valve V6 is open again."
}

test "a turn that a tag refused isn't one to take back, and the tag stays" {
  var player = Player.new(0)
  player.work("V6", " ")
  player.work("V4", "t ")
  expect player.undo() == "Taken back: valve V6 is open again."
  expect player.undo() == nothing_left and player.app.job.tags.has("V4")
}

test "declaring again is another dangerous call just if u has moved something" {
  var player = Player.new(0)
  player.work("V6", " ")
  player.work("H1", "\r")
  for _ in 0..2 {
    player.press("\x1b")
    player.press("u\r")
    expect player.app.dangerous_calls == 2
  }
}

test "taking back a valve's turn undoes her proof, unless she's standing at the dry drain" {
  (label, is_proof) = each(("H1", false), ("D1", true))
  var player = Player.new(0)
  player.work("V4 V8 D1 V6", " ")
  player.walk_to("D1")
  player.walk_to(label)
  expect player.app.job.is_proved_dead
  expect player.undo() == "Taken back: valve V6 is open again."
  expect player.app.job.is_proved_dead == is_proof
}

test "a dry drain that u opens somewhere else isn't proof" {
  var player = Player.new(0)
  player.work("V4 V8 D1 D1 V6", " ")
  player.walk_to("H1")
  player.press("u")
  expect player.undo() == "Taken back: drain D1 is open again."
  expect player.press("\r\r").contains("Not proved dead")
}

// The model keeps how the whole plant stood before each turn, where the program keeps just a label.
test "whatever she turns and tags, u puts back the lineup from before her last turn" {
  set_time_limit(120s)
  var player = Player.new(2, each(Level.all)), rng = random.new(each(0..3))
  fittings = player.app.plant.actual.piping.fittings.values()
  controls = rng.sample(fittings.filter(fitting => fitting.can_be_turned()), 5)
  var lineups = List<Lineup>()
  for _ in 0..60 {
    control = controls[rng.below(controls.size)]
    keys = [" ", " ", "t", "u", "u", "u"][rng.below(6)]
    player.walk_to(control.label)
    before = copy player.app
    (open, tags) = (before.job.water.open, before.job.tags)
    if keys != "u" {
      player.press(keys)
      if player.app.job.water.open != open { lineups.push(open) }
      continue
    }

    expect (player.undo() == nothing_left) == lineups.is_empty()
    is_free = lineups.last() is some(earlier) and tags.all(tag => earlier.has(tag) == open.has(tag))
    expect player.app.job.water.open
      == if is_free { lineups.remove(lineups.size - 1) } else { open }
    expect player.app.spot == before.spot and player.app.job.tags == tags
  }
}
