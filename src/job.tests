import ./samples { moves, two_source_line }

test "a valve turns one way and then the other, and each move is recorded" {
  var job = Job.new(two_source_line())
  for label in ["V1", "D1", "V1"] { job.turn(label) }
  expect job.moves == moves("-V1 +D1 +V1")
}

test "a tagged valve can't be turned until its tag is taken off" {
  var job = Job.new(two_source_line())
  job.turn("V1")
  job.toggle_tag("V1")
  expect job.turn("V1") fails Tagged {}
  job.toggle_tag("V1")
  job.turn("V1")
  expect job.water.open.has("V1")
}

test "her proof lasts until she turns a valve or a pump" {
  var job = Job.new(two_source_line())
  for label in ["V2", "V3", "D2"] { job.turn(label) }
  expect not job.is_proved_dead
  job.stand_at("D2")
  for label in ["D2", "D1"] { job.turn(label) }
  job.stand_at("D1")
  job.toggle_tag("V2")
  expect job.turn("V2") fails Tagged {}
  expect job.is_proved_dead
  job.turn(each("V1", "P1"))
  expect not job.is_proved_dead
}

test "turns are taken back once each, last first, and stay on the record" {
  var job = Job.new(two_source_line())
  for label in ["V1", "D1"] { job.turn(label) }
  job.take_back()
  job.turn("P1")
  job.take_back()
  job.take_back()
  expect job.moves == moves("-V1 +D1 -D1 -P1 +P1 +V1")
  expect job.undoable.is_empty() and job.water.open == two_source_line().usual_lineup
}

test "a tagged valve's turn can't be taken back until its tag is taken off" {
  var job = Job.new(two_source_line())
  for label in ["V2", "V1"] { job.turn(label) }
  job.toggle_tag("V1")
  expect job.take_back() fails Tagged {}
  expect job.moves == moves("-V2 -V1")
  job.toggle_tag("V1")
  job.take_back()
  expect job.moves == moves("-V2 -V1 +V1")
}

test "taking a turn back neither restores drained pressure nor releases trapped pressure" {
  var job = Job.new(two_source_line())
  for label in ["V2", "V3", "D1", "D2"] { job.turn(label) }
  job.take_back()
  expect job.water.is_hose_safe()
  job.turn("V3")
  job.take_back()
  expect not job.water.open.has("V3") and not job.water.is_hose_safe()
}

test "taking back a valve's or a pump's turn undoes her proof, and a drain's doesn't" {
  var job = Job.new(two_source_line())
  for label in ["V2", "V3", each("V1", "P1"), "D2"] { job.turn(label) }
  job.stand_at("D2")
  job.take_back()
  expect job.is_proved_dead
  job.take_back()
  expect not job.is_proved_dead
}
