import ./samples { moves, two_source_line }

test "a valve turns one way and then the other, and each move is recorded" {
  var job = Job.new(two_source_line())
  for label in ["V1", "D1", "V1"] { job.turn(label) }
  expect job.moves == moves("-V1 +D1 +V1")
}

test "a tagged valve can't be turned until its tag is taken off" {
  var job = Job.new(two_source_line())
  job.turn("V1")
  job.toggle_tag("V1")
  expect job.turn("V1") fails Tagged {}
  job.toggle_tag("V1")
  job.turn("V1")
  expect job.water.open.has("V1")
}

test "her proof lasts until she turns a valve or a pump" {
  var job = Job.new(two_source_line())
  for label in ["V2", "V3", "D2"] { job.turn(label) }
  expect not job.is_proved_dead
  job.stand_at("D2")
  for label in ["D2", "D1"] { job.turn(label) }
  job.stand_at("D1")
  job.toggle_tag("V2")
  expect job.turn("V2") fails Tagged {}
  expect job.is_proved_dead
  job.turn(each("V1", "P1"))
  expect not job.is_proved_dead
}
