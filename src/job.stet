// The trainee's work so far: what she has turned and tagged, and whether she has checked it.
import ./evidence
import ./network { Label, Network }
import ./water { Move, Water, adds_no_pressure, is_drained }

pub type Job {
  pub readonly water: Water,
  pub readonly tags: Set<Label> = Set(),
  pub readonly moves: List<Move> = [],
  // What she has turned, in order, less the turns that she has taken back.
  pub readonly undoable: List<Label> = [],
  // Whether she has seen that the hose is dead, since she last turned a valve or a pump.
  pub readonly is_proved_dead: Bool = false,
}
  claim if @is_proved_dead { not @water.is_hose_live() }

  // The record is true and complete: replaying it gives the water as it is now.
  claim any start: Water { start.is_untouched() and start.leads_to(@moves, @water) }

  // Whatever isn't as she found it has an odd number of turns left to take back.
  claim every label: Label {
    (@water.open.has(label) == @water.network.usual_lineup.has(label))
      == (@undoable.count(turned => turned == label) % 2 == 0)
  }

  claim every method { @can_follow(old self) }

// Whether it's the same plant, nothing that was tagged has moved, and only a drain has let any
// pressure go.
pub spec fn Job.can_follow(self, earlier: Job) -> Bool {
  obeys_tags = every tag in earlier.tags { @water.open.has(tag) == earlier.water.open.has(tag) }
  keeps_pressure = every pipe in earlier.water.pressurized {
    @water.pressurized.has(pipe) or is_drained(@water.network, @water.open, pipe)
  }

  identical(@water.network, earlier.water.network) and obeys_tags and keeps_pressure
}

pub data Tagged {}

pub fn Job.new(network: Network) -> Job {
  claim identical(result.water.network, network) and result.water.is_untouched()
  claim result.tags.is_empty() and result.moves.is_empty() and not result.is_proved_dead
  claim result.undoable.is_empty()

  Job { water: Water.new(network) }
}

// Turns a valve, a drain or a pump's switch to its other position.
pub fn Job.turn(edit self, label: Label) {
  spec turning = Move { label, opens: not (old @water).open.has(label) }

  claim fails == (old @tags).has(label)
  claim if fails { identical(self, old self) }
  claim if succeeds { @water.open.has(label) != (old @water).open.has(label) }
  claim if succeeds {
    @water.follows(old @water, turning) and @moves == old @moves + [turning]
  }

  claim if succeeds { @undoable == old @undoable + [label] }
  claim if succeeds {
    @is_proved_dead == (old @is_proved_dead and not @water.network.is_valve_or_pump(label))
  }

  // Nothing that's tagged moves, or loses its tag.
  claim every tag in old @tags {
    @tags.has(tag) and @water.open.has(tag) == (old @water).open.has(tag)
  }

  if @tags.has(label) { fail Tagged {} }

  move = Move { label, opens: not @water.open.has(label) }
  spec earlier = @water
  @water.apply(move)
  prove if @is_proved_dead and not @water.network.is_valve_or_pump(label) {
    not @water.is_hose_live()
  } by {
    adds_no_pressure(earlier, move, @water)
  }

  @moves.push(move)
  @undoable.push(label)
  if @water.network.is_valve_or_pump(label) { @is_proved_dead = false }
}

// Takes back her last turn. That's a move like any other, so it obeys a tag, goes on the record and
// may undo her proof, and the pressure isn't put back as it was.
pub fn Job.take_back(edit self) {
  proved require not @undoable.is_empty()
  spec label = (old @undoable)[(old @undoable).size - 1]
  spec turning = Move { label, opens: not (old @water).open.has(label) }

  claim fails == (old @tags).has(label)
  claim if fails { identical(self, old self) }
  claim if succeeds { old @undoable == @undoable + [label] }
  claim if succeeds {
    @water.follows(old @water, turning) and @moves == old @moves + [turning]
  }

  claim if succeeds {
    @is_proved_dead == (old @is_proved_dead and not @water.network.is_valve_or_pump(label))
  }

  claim identical(@tags, old @tags)

  last = @undoable.size - 1
  @turn(@undoable[last])

  // Neither that turn nor the one that reversed it can be taken back now.
  @undoable.truncate(last)
}

// She sees what a drain or a gauge shows whenever she stands at it.
pub fn Job.stand_at(edit self, label: Label) {
  claim identical(self, Job { ..old self, is_proved_dead: @is_proved_dead })
  claim @is_proved_dead == (old @is_proved_dead or evidence.is_proof(@water, label))

  if evidence.proves_hose_dead(@water, label) { @is_proved_dead = true }
}

pub fn Job.toggle_tag(edit self, label: Label) {
  claim identical(self, Job { ..old self, tags: @tags })
  claim every tag: Label { (@tags.has(tag) != (old @tags).has(tag)) == (tag == label) }

  if not @tags.swap_remove(label) { @tags.add(label) }
}
