// In apprentice plant 0, the drawing says to shut V4 and open D1. V8 is on a forgotten bypass.
import ./job { Job }
import ./plant { Level }
import ./trainee { job_after, turning }

// No valve is worn, and she ends by standing at each of `seen`. Leaves out the corrections to the
// drawing, which always come last.
fn report_after(
  turned: Str,
  number: u32 = 0,
  tagged: Str = "",
  seen: Str = "",
  level: Level = :apprentice,
) -> Text {
  plant = Plant.generate(level, number).with_worn(none) else panic("it can't be done")
  network = plant.actual.network
  var job = job_after(network, turning(network, turned), :at_each_step, tagged)
  for label in seen.words() { job.stand_at(label) }
  all = sections(plant, job.water, Review.of(job, plant.textbook))
  all[..all.size - 1].map(section => "{section.heading}:\n{section.lines.join("\n")}").join("\n")
}

test "trusting the drawing leaves a route to each source" {
  expect report_after("V4 D1") == """
    From the hose to town main M1:
    L6  joins L3 by valve V8 in the valve pit (not drawn)
    L3  joins L2 by valve V2 in the filter gallery
    L2  joins L1 by valve V1 in the old scullery
    L1  is fed by town main M1 in the old scullery
    From the hose to well pump P1:
    L6  joins L3 by valve V8 in the valve pit (not drawn)
    L3  joins L4 by valve V3 in the store
    L4  joins L5 by one-way valve C1 in the store
    L5  is fed by well pump P1 in the store
    To make it safe:
    Shut valve V8 in the valve pit (not drawn)
    """
}

test "forgetting the drain leaves a route to trapped pressure" {
  expect report_after("V2 V3") == """
    From the hose to trapped pressure:
    L6  joins L3 by valve V4 in the filter gallery, and by valve V8 in the valve pit (not drawn)
    L3  is closed off, and holds pressure that hasn't been drained
    To make it safe:
    Open drain D1 in the valve pit
    """
}

test "shutting off the sources is safe and wasteful" {
  expect report_after("V1 V3 P1 D1") == """
    Shut off unnecessarily:
    Well pump P1 in the store
    Left without water unnecessarily:
    Laundry E1 in the store
    Canteen supply E2 in the meter room
    Compressor cooler E3 in the meter room (not drawn)
    Not tagged, though turning it would let water into the hose:
    Valve V1 in the old scullery
    """
}

// In plant 9, V8 is on a dead-end branch of the hose's section, and D2 is the drain.
test "she's warned if a valve that's called unnecessary now holds back trapped pressure" {
  expect report_after("V8 V2 V3 V5 D2 D2", 9).starts_with("""
    Shut off unnecessarily:
    Valve V8 in the annex (not drawn)
    If you put any of that back:
    Trapped pressure could get into the hose, so drain it again afterward.
    """)

  // With the drain still open, that pressure would only run away.
  expect not report_after("V8 V2 V3 V5 D2", 9).contains("trapped")
}

// In plant 30, the textbook shuts V1, V2 and V4. V3 is farther from the hose, beyond two machines.
test "she isn't told to finish the job by cutting off machines that still have water" {
  expect report_after("V3 V4 D2", 30) == """
    From the hose to town main M1:
    L2  joins L1 by valve V1 in the old scullery
    L1  is fed by town main M1 in the old scullery
    Shut off unnecessarily:
    Valve V3 in the filter gallery
    To make it safe:
    Open valve V3 in the filter gallery
    Shut valve V1 in the old scullery
    Shut valve V2 in the pump hall, or T1 will feed the hose
    """
}

test "a drain that's left gushing is listed after the missing tags" {
  expect report_after("V4 V8 D1 D2", tagged: "V4") == """
    Not tagged, though turning it would let water into the hose:
    Valve V8 in the valve pit (not drawn)
    Left gushing:
    Drain D2 in the meter room
    """
}

test "a missing proof is listed after the gushing drains" {
  expect report_after("D1 D2 V4 V8", tagged: "V4 V8") == """
    Left gushing:
    Drain D2 in the meter room
    Not proved dead:
    After your last valve or pump, check that an open drain for the hose is dry.
    """
}

test "a drain that gushed at first and is now dry isn't listed" {
  expect report_after("D2 P1 V1 D1", tagged: "P1 V1") == """
    Left without water unnecessarily:
    Laundry E1 in the store
    Canteen supply E2 in the meter room
    Compressor cooler E3 in the meter room (not drawn)
    """
}

test "backing up the one-way valve out of the hose's pipe isn't a fault" {
  expect report_after("V4 V8 V5 D1", tagged: "V4 V8") == ""
}

test "a valve that's shut only to stop a drain gushing is unnecessary" {
  expect report_after("V4 V8 D1 D2 V1 P1", tagged: "V4 V8").starts_with("""
    Shut off unnecessarily:
    Valve V1 in the old scullery
    Well pump P1 in the store
    """)
}

test "she's warned of a drain that putting things back would set gushing" {
  expect report_after("V4 V8 D2 V1 P1 D1", tagged: "V4 V8").starts_with("""
    Shut off unnecessarily:
    Valve V1 in the old scullery
    Well pump P1 in the store
    If you put any of that back:
    Drain D2 in the meter room would gush, so shut it first.
    Left without water unnecessarily:
    """)

  expect report_after("V4 V8 D2 V1 P1 D1 D2 V1 P1", tagged: "V4 V8", seen: "D1") == ""
}

test "a failed job is warned of what would gush once she had finished it" {
  report = report_after("V5 V4 V8 V1 P1 D2")
  expect report.starts_with("From the hose to trapped pressure:")
  expect report.contains("""
    Shut off unnecessarily:
    Valve V1 in the old scullery
    Well pump P1 in the store
    If you put any of that back:
    Drain D2 in the meter room would gush, so shut it first.
    Left without water unnecessarily:
    """)

  expect steps_after("V5 V4 V8 V1 P1 D2") == "Open drain D1 in the valve pit"
}

test "the warning of a drain comes after that of trapped pressure" {
  expect report_after("V7 V8 V4 V9 D1 D2 D2 D3", 63).contains("""
    If you put any of that back:
    Trapped pressure could get into the hose, so drain it again afterward.
    Drain D3 in the workshop would gush, so shut it first.
    """)
}

// A drain that has been added is nearly always the hose's own, so no simple job shows this.
test "each drain that would gush has a line, which says if it isn't drawn" {
  plant = Plant.generate(:apprentice, 5)
  review = Review.of(Job.new(plant.actual.network), plant.textbook)
  expect warnings(plant, Review { ..review, would_gush: ["D2", "D3"] }) == [
    "Drain D2 in the meter room would gush, so shut it first.",
    "Drain D3 in the boiler room (not drawn) would gush, so shut it first.",
  ]
}

test "a drain that's gushing already gets no warning" {
  expect report_after("V4 V8 D2 P1 D1", tagged: "V4 V8") == """
    Shut off unnecessarily:
    Well pump P1 in the store
    Left gushing:
    Drain D2 in the meter room
    """

  // The steps shut this one.
  expect not report_after("V4 D2 P1").contains("If you put any of that back")
}

test "a pump that the job needed for a while isn't listed, though she could have restarted it" {
  expect report_after("P1 V1 D1 D1 V4 V8 V1", tagged: "V4 V8", seen: "G2") == ""
}

fn steps_after(turned: Str, number: u32 = 0, level: Level = :apprentice) -> Text {
  report_after(turned, number, level: level).cut_text("To make it safe:\n").1
    else panic("there are no steps")
}

test "a failed job's steps end by shutting a drain that would still be gushing" {
  expect not report_after("D2 V4").contains("Left gushing")
  expect steps_after("D2 V4") == """
    Shut valve V8 in the valve pit (not drawn)
    Open drain D1 in the valve pit
    Shut drain D2 in the meter room
    """
}

test "the steps begin by starting a pump that she needn't have stopped" {
  report = report_after("P1", 38)
  expect report.contains("Shut off unnecessarily:\nWell pump P1 in the engine room\n")
  dry = report.cut_text("Left without water unnecessarily:\n").1 else panic("nothing is dry")
  expect dry.cut_text("To make it safe").0.contains(" E2 in the ")
  expect steps_after("P1", 38) == """
    Start well pump P1 in the engine room
    Shut valve V1 in the annex
    Shut valve V2 in the pump hall, or P1 will feed the hose
    Shut valve V5 in the boiler room, or P1 will feed the hose
    Open drain D1 in the boiler room
    """
}

test "a gushing drain that the steps will run dry is left open" {
  expect steps_after("D1") == """
    Shut valve V4 in the filter gallery
    Shut valve V8 in the valve pit (not drawn)
    """
}

test "a step that's on none of the routes says why it's needed" {
  expect steps_after("V1", 21) == """
    Open valve V1 in the boiler room
    Shut valve V2 in the loading bay, or M1 will feed the hose
    Shut valve V3 in the dosing room
    Open drain D1 in the pump hall
    """

  expect steps_after("V2", 13, :mechanic).lines().filter(line => line.contains(", or "))
    == ["Shut valve V3 in the dosing room, or M1 will feed the hose"]
}

// In plant 354, these leave the hose cut off, but with D2 on a pipe that the main still reaches.
test "a step that only keeps a source from the hose's drain names the drain" {
  expect steps_after("P1 V4 V5", 354) == """
    Shut valve V1 in the workshop, or M1 will feed drain D2
    Open drain D2 in the boiler room
    """
}
