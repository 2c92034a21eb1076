// Plays apprentice plant 0 with a worn valve. V4 and V8 join the hose's pipe, which has D1, G1 and
// G2, to the header between V2 and V3. C2 leads out of it, to V5.
import ./player { Player }

test "a trickle keeps the drain running and the gauge at zero, and the worn valve hisses" {
  var player = Player.with_worn("V4")
  expect not player.work("V8 V4", " ").contains("hisses")
  expect player.work("D1", " ").contains("A trickle of water runs out, and doesn't stop.")
  expect player.walk_to("D1").contains("Drain D1, on L6, is open and trickling.")
  expect player.walk_to("G1").contains("reads 0.0 bar")
  expect player.walk_to("V4").contains("is shut. It hisses.")
  expect not player.walk_to("V8").contains("hisses")
}

test "with the drain shut again, the pressure comes back and the hiss stops" {
  var player = Player.with_worn("V4")
  player.work("V4 V8 D1 D1", " ")
  expect player.walk_to("G1").contains("reads 6.0 bar")
  expect not player.walk_to("V4").contains("hisses")
}

test "a worn valve looks sound while no drain is trickling" {
  label = each("V4", "C2")
  var worn = Player.with_worn(label), sound = Player.new(0)
  expect worn.work("V4 D1", " ") == sound.work("V4 D1", " ")
  expect worn.walk_to(label) == sound.walk_to(label)
}

test "a one-way valve's hiss isn't cut off at 80 columns" {
  var player = Player.with_worn("C2")
  expect player.work("V4 V8 D1", " ").contains("is open and trickling")
  screen = player.walk_to("C2")
  expect screen.contains("only to the south.") and screen.contains("\nIt hisses.")
  player.session.resize((81, 24))
  expect player.press("").contains("only to the south. It hisses.")
}

test "a machine that only a trickle reaches has lost its supply" {
  var player = Player.with_worn("V1")
  expect player.work("P1 V1 D2", " ").contains("is open and trickling")
  expect player.walk_to("E1").contains("has lost its supply")
  expect player.walk_to("G1").contains("reads 0.0 bar")
}

test "the valve is still worn after a restart, but not in the next plant" {
  var player = Player.with_worn("V4")
  player.press("\rr ")
  expect player.work("V4 V8 D1", " ").contains("is open and trickling")
  player.work("H1", "\rn")
  expect player.app.plant.number == 1 and player.app.plant.actual.network.worn is none
}
