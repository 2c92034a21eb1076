import random

fn at(x: Int, y: Int) -> Spot { Spot { x, y } }

fn two_rooms() -> Building {
  var rng = random.new(1)
  Building.new(2, 1, edit rng)
}

// A pipe that divides the first room from wall to wall.
fn barrier() -> Piping {
  var piping = Piping.new()
  piping.lay([at(3, 1), at(3, 2), at(3, 3)])
  piping
}

test "a pipe goes through the wall, and not the door" {
  building = two_rooms()
  door = building.doors.key_at(0)
  path = find_path(building, Piping.new(), at(5, door.y), at(7, door.y)) else panic("no path")
  expect path.size == 5 and not path.has(door)
}

test "a pipe crosses another only where that's bare" {
  var piping = barrier()
  expect find_path(two_rooms(), piping, at(2, 1), at(4, 1))
    == some([at(2, 1), at(2, 2), at(3, 2), at(4, 2), at(4, 1)])
  piping.fit(at(3, 2), :gauge)
  expect find_path(two_rooms(), piping, at(2, 1), at(4, 1)) is none
}

test "a pipe can end on another" {
  expect find_path(two_rooms(), barrier(), at(1, 2), at(3, 2))
    == some([at(1, 2), at(2, 2), at(3, 2)])
}
