// In apprentice plant 0, the drawing says to shut V4 and open D1. V8 is on a forgotten bypass.
import ./finishing
import ./player { Player, faultless_headline, untidy_headline, unwrapped }
import ./textbook { textbook_for }

test "she starts at the hose, and sees only that room" {
  var player = Player.new(0)
  screen = player.press("")
  expect screen.contains("@H") and screen.contains("Hose H1") and not screen.contains("V4")
}

test "the worked job in README.md goes as it says" {
  var player = Player.new(0)
  expect player.press("lljjlll t").contains("You hang a tag on valve V4.")
  expect player.press("lllkkkh ")
    .contains("Water gushes out and doesn't stop. Something is feeding this pipe.")
  expect player.press("hj t").contains("You hang a tag on valve V8.")
  expect player.press("lk").contains("Drain D1, on L6, is open and dry.")
  expect player.press("ljjjhhhhhhkkhh\r").contains(faultless_headline)
}

test "the arrows and the letters walk the same way" {
  var by_arrows = Player.new(0), by_letters = Player.new(0)
  for (arrow, letter) in [("\x1b[A", "k"), ("\x1b[C", "l"), ("\x1b[B", "j"), ("\x1b[D", "h")] {
    before = by_arrows.app.spot
    expect by_arrows.press(arrow) == by_letters.press(letter) and by_arrows.app.spot != before
  }
}

test "a wall stops her, though the pipe goes on" {
  var player = Player.new(0)
  expect player.press("llllllll").contains("The pipe goes through the wall.")
  expect player.app.spot.x == 5
}

test "she reads what she stands at, and remembers the rooms that she has seen" {
  var player = Player.new(0)
  expect player.walk_to("G1").contains("reads 6.0 bar")
  screen = player.walk_to("V4")
  expect screen.contains("Valve V4, between")
    and screen.contains("is open")
    and screen.contains("H1")
}

test "the drain gushes until the bypass is shut too" {
  var player = Player.new(0)
  expect player.work("V4 D1", " ").contains("Something is feeding this pipe.")
  player.work("V8", " ")
  expect player.walk_to("D1").contains("is open and dry")
}

// A drawing may show several drains on the hose's pipe, and a one-way valve may block only one.
test "trusting the drawing of plant 12 is dangerous, whichever drain she opens" {
  var player = Player.new(12)
  drawing = player.app.plant.drawing.network
  drawn_textbook = textbook_for(drawing) else panic("the drawing has no textbook job")
  for move in drawn_textbook {
    if not move.opens and player.app.job.water.open.has(move.label) {
      player.work(move.label, " t")
    }
  }

  for drain in drawing.drains { player.work(drain.label, " ") }
  expect player.work("H1", "\r").contains("NOT SAFE")
}

test "a gauge holds its reading until the section is drained" {
  var player = Player.new(0)
  player.work("V4 V8", " ")
  expect player.walk_to("G1").contains("reads 6.0 bar")
  expect player.work("D1", " ").contains("Water spurts out")
  expect player.press("  ").contains("Nothing comes out.")
  expect player.walk_to("G1").contains("reads 0.0 bar")
}

test "a machine loses its supply only when both sources are cut off" {
  var player = Player.new(0)
  expect player.work("P1", " ").contains("is stopped")
  expect player.walk_to("E1").contains("has water")
  player.work("V1", " ")
  expect player.walk_to("E1").contains("has lost its supply")
}

test "a tag stops her from turning a valve" {
  var player = Player.new(0)
  screen = player.work("V4", " t ")
  expect screen.contains("is shut. It's tagged.") and screen.contains("DO NOT OPERATE")
  expect player.press("t ").contains("You open valve V4.")
}

test "a one-way valve can't be turned or tagged" {
  var player = Player.new(0)
  expect player.work("C2", " t").contains("lets water out only to the south")
  expect player.app.job.moves.is_empty() and player.app.job.tags.is_empty()
}

test "the town main can't be turned or tagged, and she's told so" {
  var player = Player.new(0)
  expect player.walk_to("M1").contains("Town main M1, on L1, is a source that can't be turned off.")
  expect player.press(" ").contains("Only a hand valve, a drain or a pump can be turned.")
  expect player.press("t").contains("Only a hand valve, a drain or a pump can be tagged.")
}

test "a pump can be stopped, tagged, untagged and started" {
  var player = Player.new(0)
  expect player.work("P1", " ").contains("The pump winds down.")
  expect player.press("t").contains("You hang a tag on well pump P1.")
  expect player.press("t").contains("You take the tag off well pump P1.")
  expect player.press(" ").contains("The pump starts.")
}

test "at a valve, she chalks each of its pipes in turn and then neither" {
  var player = Player.new(0)
  expect player.work("V4", "c").contains("You chalk pipe L3.")
  expect player.press("c").contains("You chalk pipe L6.")
  expect player.press("c").contains("No pipe is chalked.")
  expect player.press("\r").contains("Go back to the hose in the pump hall to declare it ready.")
  expect player.press(" ").contains("You shut valve V4.")
}

test "she can tell a crossing from a tee by standing at it" {
  var player = Player.new(0)
  expect player.work("V8", "k").contains("A crossing, with no joint: L6.")
  expect player.press("h").contains("A tee in pipe L6.")
}

test "chalk marks a pipe, and shows nothing of rooms that she hasn't seen" {
  var player = Player.new(0)
  screen = player.press("c")
  expect screen.contains("━") and not screen.contains("┻")
  expect not player.press("c").contains("━")
}

test "the drawing has every room, but not the bypass or anything that she has done" {
  var player = Player.new(0)
  player.work("V4", " ")
  expect player.walk_to("V8").contains("●")
  sheet = player.press("d")
  expect sheet.contains("M1") and not sheet.contains("V8") and not sheet.contains("●")
  expect player.press("d").contains("Valve V8")
}

test "her finger crosses the drawing's walls, while she stays where she is" {
  var player = Player.new(0)
  expect player.press("dlllll").contains("The drawing shows gauge G1 here.")
  expect player.press("\x1b").contains("Hose H1")
}

test "she can declare the hose ready only while she's at it" {
  var player = Player.new(0)
  expect player.press("l\r").contains("Go back to the hose")
  expect player.press("h\r").contains("NOT SAFE")
}

test "she can go back and mend a dangerous job, but it's remembered" {
  var player = Player.new(0)
  player.work("V4 D1", " t")
  expect player.work("H1", "\r\r").contains("valve V8 in the valve pit (not drawn)")
  player.press("\x1b")
  player.work("V8", " t")
  player.walk_to("D1")
  screen = player.work("H1", "\r\r")
  expect screen.contains(faultless_headline) and screen.contains("1 dangerous call")
}

// Goes back to work after a verdict, does the job properly, and returns the report.
fn Player.mend(edit self) -> Text {
  @press("\x1b")
  @work("V4 V8", " t")
  @work("D1", " ")
  @work("H1", "\r\r")
}

test "declaring again without turning anything gives the verdict again, and isn't counted" {
  var player = Player.new(0)
  verdict = player.press("\r\r")
  player.press("\x1b")
  player.work("G1", "c ")
  expect player.work("V6", "t ").contains("DO NOT OPERATE")
  expect player.work("H1", "\r\r") == verdict
  expect player.mend().contains("But you made 1 dangerous call before this one.")
}

test "declaring again after any turn is another dangerous call, even if she turned it back" {
  var player = Player.new(0)
  player.press("\r")
  player.press("\x1b")
  player.work("V6", "  ")
  player.work("H1", "\r")
  player.press("\x1b")
  player.press("\r")
  expect player.mend().contains("But you made 2 dangerous calls before this one.")
}

test "her first declaration after a restart is counted" {
  var player = Player.new(0)
  player.press("\rr \r")
  expect player.mend().contains("But you made 1 dangerous call before this one.")
}

test "a tag that she hangs after a verdict counts toward the next one" {
  var player = Player.new(0)
  player.work("V4 V8 D1", " ")
  expect player.work("H1", "\r").contains(untidy_headline)
  player.press("\x1b")
  player.work("V4 V8", "t")
  expect player.work("H1", "\r").contains(faultless_headline)
}

test "a safe job with faults is told so, and what they are" {
  var player = Player.new(0)
  player.work("V4 V8 D1 P1", " ")
  screen = player.work("H1", "\r\r")
  expect screen.contains("SAFE. The hose comes off dry, but there are faults in the work.")
  expect screen.contains("Well pump P1 in the store") and not screen.contains("dangerous call")
}

test "a drain left gushing is a fault until she shuts it, but isn't a dangerous call" {
  var player = Player.new(0)
  player.work("V4 V8", " t")
  player.work("D1 D2", " ")
  flooded = player.work("H1", "\r\r")
  expect flooded.contains(untidy_headline)
  expect unwrapped(flooded)
    .contains("in the work. Left gushing Drain D2 in the meter room What the drawing didn't show")

  player.press("\x1b")
  player.work("D2", " ")
  mended = player.work("H1", "\r\r")
  expect mended.contains(faultless_headline) and not mended.contains("dangerous call")
}

test "turning a valve undoes her proof, and the hose's gauge can give her another" {
  var player = Player.new(0)
  player.work("V4 V8", " t")
  player.work("D1 D1 V6 V6", " ")
  expect unwrapped(player.work("H1", "\r\r")).contains(only_unproved)

  player.press("\x1b")
  expect player.walk_to("G2").contains("reads 0.0 bar")
  mended = player.work("H1", "\r\r")
  expect mended.contains(faultless_headline) and not mended.contains("dangerous call")
}

const only_unproved = "SAFE. The hose comes off dry, but there are faults in the work. Not proved dead After your last valve or pump, check that an open drain for the hose is dry. What the drawing didn't show"

test "passing a dry drain is proof, and nothing tells her so" {
  var player = Player.new(0)
  player.work("D1 V4 V8", " t")
  expect not player.app.job.is_proved_dead
  first_sight = player.walk_to("D1")
  expect player.app.job.is_proved_dead and player.app.notice == ""
  player.walk_to("V8")
  expect player.walk_to("D1") == first_sight
  expect player.work("H1", "\r").contains(faultless_headline)
}

test "pointing at a dry drain on the verdict's map isn't proof" {
  var player = Player.new(0)
  player.work("D1 V4 V8", " t")
  player.work("H1", "\r")
  (hose, drain) = (player.app.spot, player.app.plant.actual.piping.spot_of("D1"))
  across = (if drain.x < hose.x { "h" } else { "l" }).repeat((drain.x - hose.x).abs())
  down = (if drain.y < hose.y { "k" } else { "j" }).repeat((drain.y - hose.y).abs())
  expect player.press(across + down).contains("is open and dry")
  player.press("\x1b")
  expect unwrapped(player.press("\r\r")).contains(only_unproved)
}

test "the verdict shows the routes on a map of the whole plant" {
  var player = Player.new(0)
  player.work("V4 D1", " ")
  map = player.work("H1", "\r")
  expect map.contains("Hose < L6 < L3 < L2 < L1 < M1.")
  expect map.contains("P━━━►━━━○━━━━━━━┻━━━┻━━━○") and map.contains("■───────○━")
}

test "a long route under the map isn't cut off" {
  var player = Player.new(318, :mechanic)
  player.work("V4 V5 V10", " ")
  expect unwrapped(player.work("H1", "\r")).contains("< L2 < L1 < M1. Press Enter for the report.")
}

// Routes that are too long for 80 columns are rare, but every route is too long for some screen.
test "the whole route is under the map, however narrow the screen is" {
  var player = Player.new(u32(each(0..3)))
  player.press("\r")
  :verdict_map(review) = player.app.page else panic("the map isn't showing")
  summary = report.summary(review)
  for columns in 30..=80 {
    player.session.resize((columns, 24))
    expect unwrapped(player.press("")).contains(summary)
  }
}

test "no words are cut off at 80 by 24, wherever she points on the drawing or the verdict's map" {
  set_time_limit(120s)
  var player = Player.new(u32.max_value(), each(Level.all))
  corner = player.app.plant.building.far_corner
  player.press(each("d", "\r") + "h".repeat(corner.x) + "k".repeat(corner.y))
  for row in 1..corner.y {
    for _ in 1..corner.x {
      expect not player.press(if row % 2 == 1 { "l" } else { "h" }).contains("…")
    }

    expect not player.press("j").contains("…")
  }
}

test "she can read every line of a long report, and the next one starts at its top" {
  set_time_limit(120s)
  var player = Player.new(u32(each(0..3)), :master)
  top = player.press("\r\r")
  :report(review) = player.app.page else panic("the report isn't showing")
  sections = report.sections(player.app.plant, player.app.job.water, review)
  var unread = sections.flat_map(section => [section.heading] + section.lines), screen = top
  loop {
    unread.retain(line => not unwrapped(screen).contains(unwrapped(line)))
    lower = player.press("\x1b[B")
    if lower == screen { break }
    screen = lower
  }

  expect screen != top
  expect unread == List<Text>()
  expect player.press("\x1b") != top
  expect player.press("\r\r") == top
}

test "the keys that walk also scroll a long report, and its title says that it scrolls" {
  var by_arrows = Player.new(0, :master), by_letters = Player.new(0, :master)
  top = by_arrows.press("\r\r")
  expect by_letters.press("\r\r") == top and top.contains("scroll")
  for (arrow, letter) in [("\x1b[B", "j"), ("\x1b[A", "k")] {
    before = by_letters.press("")
    after = by_letters.press(letter)
    expect after != before and after == by_arrows.press(arrow)
  }
}

test "the work order fits on a screen of 80 by 24" {
  var player = Player.new(0)
  order = player.press("?")
  expect order.contains("has to come off") and order.contains("only crossing")
  expect order.contains("Leave no drain gushing") and order.contains("prove it dead")
  expect order.contains("Worn valves can leak.") and not order.contains("┃")
  expect order.contains("machine that needs water") and order.contains("read this page again")
  expect order.contains("u       take back your last turn")
  expect not order.contains("…") and not player.press(" ").contains("…")
}

test "the line of keys on the floor fits in 80 columns" {
  var player = Player.new(0)
  expect player.press("").lines()[23].trim()
    == "space turn  u undo  t tag  c chalk  d drawing  enter declare  ? help  q quit"
}

test "after a verdict she can start the same plant afresh" {
  var player = Player.new(0)
  first_sight = player.press("")
  player.work("V4", " t")
  player.work("H1", "\r")
  expect player.press("r ") == first_sight
  expect player.app.job.moves.is_empty() and player.app.job.tags.is_empty()
  expect player.app.dangerous_calls == 0
}

test "after a verdict she can go on to another plant" {
  var player = Player.new(u32.max_value())
  expect player.press("\r-n").contains("Pump house 0, apprentice")
  expect player.press(" \r+").contains("Pump house 1, mechanic")
  expect player.press(" \r").contains("q quit")
  expect player.press("-").contains("Pump house 2, apprentice")
}

test "a master can go to an easier plant, but there's no harder one" {
  var player = Player.new(0, :master)
  floor = player.press("")
  expect player.press("\rr").contains("has to come off")
  expect player.press("\x1b") == floor

  verdict = player.press("\r")
  expect verdict.contains("- easier") and not verdict.contains("+ harder")
  expect player.press("+") == verdict
  order = player.press("-")
  expect order.contains("has to come off") and order.contains("Pump house 1, mechanic")
}

test "any keys can be pressed on a screen of any size" (choices: [u8; 30], columns: u8, rows: u8) {
  set_time_limit(120s)
  keys = "hjklhjkl utcd?\r\x1b".char_list()
  var player = Player.new(0)
  player.session.resize((columns / 2, rows / 4))
  for choice in choices {
    player.press("{keys[choice % keys.size]}")
    expect player.app.plant.building.can_stand(player.app.spot)
  }
}

test "a plant of each level can be finished faultlessly from the keyboard" {
  set_time_limit(120s)
  var player = Player.new(2, each(Level.all))
  textbook = player.app.plant.textbook
  for move in finishing.remaining(player.app.job.water, textbook) { player.work(move.label, " t") }

  // A valve that's usually shut needs only its tag.
  for move in textbook {
    if not player.app.job.tags.has(move.label) { player.work(move.label, "t") }
  }

  expect player.work("H1", "\r").contains(faultless_headline)
}
