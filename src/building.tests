import ./plant { Level }

fn building_for(seed: u32, level: Level = :master) -> Building {
  var rng = random.new(seed)
  Building.new(level.rooms_across, level.rooms_down, edit rng)
}

test "all of the floor can be walked to, and nothing outside it" (seed: u32) {
  building = building_for(seed, each(Level.all))
  walked = graph.reachable([building.middle_of(0)], spot => {
    Direction.all.map(direction => spot.step(direction)).filter(next => building.can_stand(next))
  })

  expect building.spots().all(spot => walked.has(spot) or not building.is_floor(spot))
  expect walked.all(spot => building.is_inside(spot))
}

test "a wall belongs to the rooms on both of its sides" {
  building = building_for(1)
  expect building.rooms_at(Spot { x: 5, y: 1 }) == [0]
  expect building.rooms_at(Spot { x: 6, y: 1 }) == [0, 1]
  expect building.rooms_at(Spot { x: 7, y: 4 }) == [1, 5]
}
