// Plays apprentice plant 0 with a worn valve. V4 and V8 join the hose's pipe, which has D1, G1 and
// G2, to the header between V2 and V3. C2 leads out of it, to V5.
import ./player { Player, faultless_headline, untidy_headline, unwrapped }

test "a trickle keeps the drain running and the gauge at zero, and the worn valve hisses" {
  var player = Player.with_worn("V4")
  expect not player.work("V8 V4", " ").contains("hisses")
  expect player.work("D1", " ").contains("A trickle of water runs out, and doesn't stop.")
  expect player.walk_to("D1").contains("Drain D1, on L6, is open and trickling.")
  expect player.walk_to("G1").contains("reads 0.0 bar")
  expect player.walk_to("V4").contains("is shut. It hisses.")
  expect not player.walk_to("V8").contains("hisses")
}

test "with the drain shut again, the pressure comes back and the hiss stops" {
  var player = Player.with_worn("V4")
  player.work("V4 V8 D1 D1", " ")
  expect player.walk_to("G1").contains("reads 6.0 bar")
  expect not player.walk_to("V4").contains("hisses")
}

test "a worn valve looks sound while no drain is trickling" {
  label = each("V4", "C2")
  var worn = Player.with_worn(label), sound = Player.new(0)
  expect worn.work("V4 D1", " ") == sound.work("V4 D1", " ")
  expect worn.walk_to(label) == sound.walk_to(label)
}

test "a one-way valve's hiss isn't cut off at 80 columns" {
  var player = Player.with_worn("C2")
  expect player.work("V4 V8 D1", " ").contains("is open and trickling")
  screen = player.walk_to("C2")
  expect screen.contains("only to the south.") and screen.contains("\nIt hisses.")
  player.session.resize((81, 24))
  expect player.press("").contains("only to the south. It hisses.")
}

test "a machine that only a trickle reaches has lost its supply" {
  var player = Player.with_worn("V1")
  expect player.work("P1 V1 D2", " ").contains("is open and trickling")
  expect player.walk_to("E1").contains("has lost its supply")
  expect player.walk_to("G1").contains("reads 0.0 bar")
}

test "the valve is still worn after a restart, but not in the next plant" {
  var player = Player.with_worn("V4")
  player.press("\rr ")
  expect player.work("V4 V8 D1", " ").contains("is open and trickling")
  player.work("H1", "\rn")
  expect player.app.plant.number == 1 and player.app.plant.actual.network.worn is none
}

// Declares the hose ready, and returns the whole report on one line. She then goes back to work.
fn Player.hear_verdict(edit self) -> Text {
  @walk_to("H1")
  @session.resize((120, 60))
  lines = @press("\r\r").lines().map(line => copy line)
  @press("\x1b")
  unwrapped(lines[1..lines.size - 1].join("\n"))
}

test "a hose that a trickle reaches isn't safe, though it's at no pressure" {
  var player = Player.with_worn("V4")
  player.work("V4 V8 D1", " ")
  expect player.hear_verdict()
    == """
      NOT SAFE. Water is still reaching the hose.
      From the hose to town main M1
      L6 joins L3 by valve V4 in the filter gallery (worn)
      L3 joins L2 by valve V2 in the filter gallery
      L2 joins L1 by valve V1 in the old scullery
      L1 is fed by town main M1 in the old scullery
      From the hose to well pump P1
      L6 joins L3 by valve V4 in the filter gallery (worn)
      L3 joins L4 by valve V3 in the store
      L4 joins L5 by one-way valve C1 in the store
      L5 is fed by well pump P1 in the store
      To make it safe
      Shut valve V2 in the filter gallery
      Shut valve V3 in the store
      What the drawing didn't show
      A bypass was added, through valve V8 in the valve pit.
      A branch was added for compressor cooler E3.
      Valve V4 in the filter gallery is worn, and passes a trickle.
      """.replace("\n", " ")
  expect player.app.dangerous_calls == 1

  player.work("D1", " ")
  expect player.hear_verdict().starts_with("NOT SAFE. The hose is still under pressure.")
}

test "a gauge proves nothing while the drain is open, and the dry drain does" {
  var player = Player.with_worn("V4")
  player.work("V4 V8 D1", " ")
  player.work("V2 V3", " t")
  expect player.walk_to("G1").contains("reads 0.0 bar")
  expect player.hear_verdict().starts_with(
    "{untidy_headline} Not proved dead After your last valve or pump, check that an open drain for the hose is dry. What the drawing"
  )

  expect player.walk_to("D1").contains("is open and dry")
  expect player.hear_verdict().starts_with("{faultless_headline} What the drawing")
}

test "a missing tag would let water in, though the gauge may stay at zero" {
  var player = Player.with_worn("V4")
  player.work("V4 V8 V2 V3 D1", " ")
  expect player.hear_verdict().contains(
    "Not tagged, though turning it would let water into the hose Valve V2 in the filter gallery Valve V3 in the store What"
  )

  player.work("V3", " ")
  expect player.walk_to("G2").contains("reads 0.0 bar")
}

test "a worn one-way valve has to be backed up" {
  var player = Player.with_worn("C2")
  player.work("V4 V8 D1", " ")
  failure = player.hear_verdict()
  expect failure.starts_with("NOT SAFE. Water is still reaching the hose.")
  for source in ["town main M1", "well pump P1"] {
    expect failure.contains("{source} L6 joins L7 by one-way valve C2 in the valve pit (worn)")
  }

  expect failure.contains("To make it safe Shut valve V5 in the valve pit What the drawing")
  expect failure.ends_with("One-way valve C2 in the valve pit is worn, and passes a trickle.")

  player.work("V5", " ")
  player.work("V4 V5 V8", "t")
  player.walk_to("D1")
  expect player.hear_verdict().starts_with(
    "{faultless_headline} But you made 1 dangerous call before this one. What the drawing"
  )
}

test "only a source whose trickle reaches the hose has a route" {
  var player = Player.with_worn("V1")
  player.work("P1 V1 D2", " ")
  failure = player.hear_verdict()
  expect failure.starts_with("NOT SAFE.") and failure.contains("From the hose to town main M1")
  expect not failure.contains("From the hose to well pump P1")
}

test "a worn valve that isn't on the drawing is marked as both" {
  var player = Player.with_worn("V8")
  player.work("V4 V8 D1", " ")
  failure = player.hear_verdict()
  expect failure.contains("valve V8 in the valve pit (not drawn) (worn)")
  expect failure.ends_with("Valve V8 in the valve pit is worn, and passes a trickle.")
}
