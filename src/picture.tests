import random
import ./piping { Piping }

fn at(x: Int, y: Int) -> Spot { Spot { x, y } }

// Two rooms, with a line through the wall between them, a tee and a crossing.
fn picture_of(known_rooms: List<Room>, size: (Int, Int), marked: Map<Pipe, Color> = Map()) -> Text {
  var rng = random.new(1), piping = Piping.new()
  building = Building.new(2, 1, edit rng)
  piping.lay(List.filled_by(10, x => at(x + 1, 2)))
  piping.lay([at(2, 2), at(2, 1), at(3, 1), at(4, 1), at(4, 2), at(4, 3)])
  piping.fit(at(1, 2), :town_main)
  piping.fit(at(5, 2), :valve(true))
  piping.fit(at(7, 2), :one_way(:east))
  piping.fit(at(9, 2), :hose)
  piping.fit(at(10, 2), :machine("boiler"))
  piping.fit(at(4, 3), :machine("chiller"))

  layout = Layout.of(piping)
  open = layout.network.usual_lineup
  var frame = Frame.new(size)
  Scene { building, layout, open, known_rooms, lit_rooms: [], marked, trainee: at(10, 3) }.draw(
    edit frame
  )
  frame.text()
}

test "a marked pipe is heavy along its branches, but not past a valve" {
  expect picture_of([0, 1], (49, 9), Map.of_pairs([(0, :red)])) == """
    ▒▒▒▒▒▒▒▒▒▒▒▒▒▒▒▒▒▒▒▒▒▒▒▒▒▒▒▒▒▒▒▒▒▒▒▒▒▒▒▒▒▒▒▒▒▒▒▒▒
    ▒                       ▒                       ▒
    ▒       ┏━━━━━━━┓       ▒                       ▒
    ▒    M1 ┃L1     ┃    V1 ▒    C1      H1  E1     ▒
    ▒   M━━━┻━━━━━━━┃━━━○───────►─────══H══─■       ▒
    ▒               ┃E2     ▒                       ▒
    ▒               ■                      @        ▒
    ▒                       ▒                       ▒
    ▒▒▒▒▒▒▒▒▒▒▒▒▒▒▒▒▒▒▒▒▒▒▒▒▒▒▒▒▒▒▒▒▒▒▒▒▒▒▒▒▒▒▒▒▒▒▒▒▒
    """
}

test "a room that isn't known hides its pipes" {
  text = picture_of([1], (49, 9))
  expect text.contains("H1") and not text.contains("V1") and not text.contains("┴")
}

test "a small window shows the part that the trainee is in" {
  text = picture_of([0, 1], (12, 4))
  expect text.contains("@") and not text.contains("M1")
}
