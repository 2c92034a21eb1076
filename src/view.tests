// In apprentice plant 0, the drawing says to shut V4 and open D1. V8 is on a forgotten bypass.
import ./player { Player }

test "she starts at the hose, and sees only that room" {
  var player = Player.new(0)
  screen = player.press("")
  expect screen.contains("@H") and screen.contains("Hose H1") and not screen.contains("V4")
}

test "the arrows and the letters walk the same way" {
  var by_arrows = Player.new(0), by_letters = Player.new(0)
  for (arrow, letter) in [("\x1b[A", "k"), ("\x1b[C", "l"), ("\x1b[B", "j"), ("\x1b[D", "h")] {
    before = by_arrows.app.spot
    expect by_arrows.press(arrow) == by_letters.press(letter) and by_arrows.app.spot != before
  }
}

test "a wall stops her, though the pipe goes on" {
  var player = Player.new(0)
  expect player.press("llllllll").contains("The pipe goes through the wall.")
  expect player.app.spot.x == 5
}

test "she reads what she stands at, and remembers the rooms that she has seen" {
  var player = Player.new(0)
  expect player.walk_to("G1").contains("reads 6.0 bar")
  screen = player.walk_to("V4")
  expect screen.contains("Valve V4, between")
    and screen.contains("is open")
    and screen.contains("H1")
}
