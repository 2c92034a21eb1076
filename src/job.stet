// The trainee's work so far: what she has turned, and what she has tagged.
import ./network { Label, Network }
import ./water { Move, Water }

pub type Job {
  pub readonly water: Water,
  pub readonly tags: Set<Label> = Set(),
  pub readonly moves: List<Move> = [],
}

pub data Tagged {}

pub fn Job.new(network: Network) -> Job { Job { water: Water.new(network) } }

// Turns a valve, a drain or a pump's switch to its other position.
pub fn Job.turn(edit self, label: Label) {
  claim fails == (old @tags).has(label)
  claim if fails { identical(self, old self) }
  claim if succeeds { @water.open.has(label) != (old @water).open.has(label) }

  // Nothing that's tagged moves, or loses its tag.
  claim every tag in old @tags {
    @tags.has(tag) and @water.open.has(tag) == (old @water).open.has(tag)
  }

  if @tags.has(label) { fail Tagged {} }

  move = Move { label, opens: not @water.open.has(label) }
  @water.apply(move)
  @moves.push(move)
}

pub fn Job.toggle_tag(edit self, label: Label) {
  claim identical(@water, old @water)

  if not @tags.swap_remove(label) { @tags.add(label) }
}
