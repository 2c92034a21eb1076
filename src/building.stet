// The pump house's rooms, walls and doors. Walls take up whole rows and columns of spots.
import graph
import random { Rng }
import ./grid { Direction, Spot }

// From one wall to the next.
pub const room_width = 6
pub const room_height = 4

const room_names: List<Text> = [
  "pump hall", "boiler room", "filter gallery", "workshop", "meter room", "valve pit",
  "old scullery", "store", "dosing room", "engine room", "loading bay", "annex",
]

// Of the doors that aren't needed to reach every room, this share is built anyway.
const spare_door_chance = 0.4

// Rooms are numbered in reading order.
pub type Room = Size

pub type Building {
  rooms_across: Size,
  pub readonly names: List<Text>,
  pub readonly doors: Set<Spot> = Set(),
  // The corner of the outer wall that's opposite (0, 0).
  pub readonly far_corner: Spot,
}

pub fn Building.new(rooms_across: Size, rooms_down: Size, edit rng: Rng) -> Building {
  require rooms_across > 0 and rooms_across * rooms_down <= room_names.size

  var building = Building {
    rooms_across,
    names: rng.sample(room_names, rooms_across * rooms_down),
    far_corner: Spot { x: rooms_across * room_width, y: rooms_down * room_height },
  }

  building.cut_doors(edit rng)
  building
}

fn Building.cut_doors(edit self, edit rng: Rng) {
  var places = @spots().filter(spot => @rooms_at(spot).size == 2 and @is_inside(spot))
  rng.shuffle(edit places)

  var joined = graph.UnionFind.new(), walls_tried = Set<List<Room>>()
  for spot in places {
    rooms = @rooms_at(spot)
    if not walls_tried.add(rooms) { continue }
    if joined.union(rooms[0], rooms[1]) or rng.chance(spare_door_chance) { @doors.add(spot) }
  }
}

pub fn Building.rooms(self) -> List<Room> { List.filled_by(@names.size, room => Room(room)) }

// Every spot, including the walls, in reading order.
pub fn Building.spots(self) -> List<Spot> {
  width = @far_corner.x + 1
  List.filled_by(width * (@far_corner.y + 1), at => Spot { x: at % width, y: at / width })
}

pub fn Building.is_inside(self, spot: Spot) -> Bool {
  0 < spot.x < @far_corner.x and 0 < spot.y < @far_corner.y
}

// A doorway isn't floor: nothing is built in one.
pub fn Building.is_floor(self, spot: Spot) -> Bool {
  @is_inside(spot) and spot.x % room_width != 0 and spot.y % room_height != 0
}

pub fn Building.can_stand(self, spot: Spot) -> Bool { @is_floor(spot) or @doors.has(spot) }

// The room that a spot is in, or for a wall or a door, each room that it touches.
pub fn Building.rooms_at(self, spot: Spot) -> List<Room> {
  var rooms = List<Room>()
  for room in 0..@names.size {
    middle = @middle_of(room)
    if (spot.x - middle.x).abs() <= room_width / 2
        and (spot.y - middle.y).abs() <= room_height / 2 {
      rooms.push(room)
    }
  }

  rooms
}

pub fn Building.middle_of(self, room: Room) -> Spot {
  Spot {
    x: room % @rooms_across * room_width + room_width / 2,
    y: room / @rooms_across * room_height + room_height / 2,
  }
}

pub fn Building.name_at(self, spot: Spot) -> Text {
  @rooms_at(spot).map(room => @names[room]).join(" / ")
}
