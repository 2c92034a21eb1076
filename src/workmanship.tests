// What any generated piping has to satisfy, if the trainee is to be able to read it.
import ./building { Building }
import ./piping { Piping }

pub fn expect_legible(building: Building, piping: Piping) {
  for spot, arms in piping.arms {
    expect building.is_inside(spot) and not building.doors.has(spot)
    expect Set.of(arms).size == arms.size
    expect arms.all(direction => piping.arms_at(spot.step(direction)).has(direction.opposite()))
    expect arms.size > 1 or piping.fittings.has(spot)
    if not building.is_floor(spot) { expect arms == [arms[0], arms[0].opposite()] }
  }

  for spot, fitting in piping.fittings {
    is_at_end = fitting.kind is :town_main | :roof_tank | :pump(_) | :machine(_)
    expect building.is_floor(spot)
    expect piping.arms_at(spot).size == if is_at_end { 1 } else { 2 }
    expect piping.spot_of(fitting.label) == spot and fitting.label.size <= 3
  }
}
