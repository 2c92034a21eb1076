// Places on the floor. The trainee walks from spot to spot, and pipes run the same way.

pub data Spot { x: Int, y: Int }

pub table Direction | dx: Int | dy: Int {
  north             | 0       | -1
  east              | 1       | 0
  south             | 0       | 1
  west              | -1      | 0
}

pub fn Direction.opposite(self) -> Direction {
  match self {
    :north => :south
    :east => :west
    :south => :north
    :west => :east
  }
}

pub fn Spot.step(self, direction: Direction) -> Spot {
  Spot { x: @x + direction.dx, y: @y + direction.dy }
}

pub fn Spot.distance_to(self, other: Spot) -> Int { (@x - other.x).abs() + (@y - other.y).abs() }

pub fn Spot.direction_to(self, neighbor: Spot) -> Direction {
  Direction.all.first_where(direction => @step(direction) == neighbor)
    else panic("the spots aren't neighbors")
}
