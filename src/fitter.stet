// The random pipe fitting that a plant is generated with. A step that finds no room fails, and the
// caller starts again.
import random { Rng }
import ./building { Building }
import ./grid { Spot }
import ./piping { Kind, Piping }
import ./routing

pub data Fitter { building: Building, piping: Piping, rng: Rng }

pub data NoRoom {}

// Something to put on a line. A one-way valve points the way that the line was laid.
pub type Part = open_valve | shut_valve | one_way | drain | gauge

pub fn Fitter.pick<T: Copy + Owned>(edit self, items: [T]) -> T {
  @rng.choice(items) else fail NoRoom {}
}

pub fn Fitter.pick_near(
  edit self,
  spots: [Spot],
  center: Spot,
  nearest: Int,
  farthest: Int,
) -> Spot {
  @pick(spots.filter(spot => nearest <= spot.distance_to(center) <= farthest))
}

pub fn Fitter.empty_spots(self) -> List<Spot> {
  @building.spots().filter(spot => @building.is_floor(spot) and not @piping.arms.has(spot))
}

// The places where a tee or a fitting could go.
pub fn Fitter.bare_spots(self) -> List<Spot> { @piping.arms.keys().filter(spot => @is_bare(spot)) }

fn Fitter.is_bare(self, spot: Spot) -> Bool {
  @building.is_floor(spot) and @piping.is_bare_run(spot)
}

// Lays a line, with these parts somewhere along it in this order, and returns its path.
pub fn Fitter.run_line(edit self, from: Spot, to: Spot, parts: [Part]) -> ignorable List<Spot> {
  path = routing.find_path(@building, @piping, from, to) else fail NoRoom {}
  @piping.lay(path)
  @equip(path, parts)
  path
}

pub fn Fitter.equip(edit self, path: [Spot], parts: [Part]) {
  var places = List<Size>()
  for at in 1..path.size - 1 {
    if @is_bare(path[at]) { places.push(at) }
  }

  if places.size < parts.size { fail NoRoom {} }

  for index, at in @rng.sample(places, parts.size).sorted() {
    @piping.fit(path[at], match parts[index] {
      :open_valve => Kind.valve(true)
      :shut_valve => :valve(false)
      :one_way => :one_way(path[at].direction_to(path[at + 1]))
      :drain => :drain
      :gauge => :gauge
    })
  }
}
