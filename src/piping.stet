// Where the pipes run, and what's fitted on them.
import ./grid { Direction, Spot }
import ./network { Label }

pub type Kind =
  | valve(is_usually_open: Bool)
  | one_way(outlet: Direction)
  | drain
  | gauge
  | hose
  | town_main
  | roof_tank
  | pump(name: Text)
  | machine(name: Text)

pub data Fitting { kind: Kind, label: Label }

table letter_for(kind: Kind) -> Char {
  :valve(_)   => 'V'
  :one_way(_) => 'C'
  :drain      => 'D'
  :gauge      => 'G'
  :hose       => 'H'
  :town_main  => 'M'
  :roof_tank  => 'T'
  :pump(_)    => 'P'
  :machine(_) => 'E'
}

pub fn Fitting.title(self) -> Text {
  noun = match @kind {
    :valve(_) => "valve"
    :one_way(_) => "one-way valve"
    :drain => "drain"
    :gauge => "gauge"
    :hose => "hose"
    :town_main => "town main"
    :roof_tank => "roof tank"
    :pump(name) | :machine(name) => name[..]
  }

  "{noun} {@label}"
}

pub fn Fitting.can_be_turned(self) -> Bool { @kind is :valve(_) | :drain | :pump(_) }

pub type Piping {
  // The directions in which pipe leaves each spot. Three arms make a tee. Four are always two pipes
  // that cross without meeting.
  pub readonly arms: Map<Spot, List<Direction>> = Map(),
  pub readonly fittings: Map<Spot, Fitting> = Map(),
  // A removed fitting's label is never given out again, since the drawing may still show it.
  labels_used: Map<Char, Int> = Map(),
}

pub fn Piping.new() -> Piping { Piping {} }

pub fn Piping.arms_at(self, spot: Spot) -> [Direction] {
  if @arms.get(spot) is some(arms) { arms } else { [] }
}

// Whether a single bare pipe runs through here, so that a fitting or a tee could be added.
pub fn Piping.is_bare_run(self, spot: Spot) -> Bool {
  @arms_at(spot).size == 2 and not @fittings.has(spot)
}

pub fn Piping.lay(edit self, path: [Spot]) {
  for at in 1..path.size {
    direction = path[at - 1].direction_to(path[at])
    @arms.get_or_insert(path[at - 1], []).push(direction)
    @arms.get_or_insert(path[at], []).push(direction.opposite())
  }
}

pub fn Piping.fit(edit self, spot: Spot, take kind: Kind) -> ignorable Label {
  require not @fittings.has(spot)

  letter = letter_for(kind)
  @labels_used.increment(letter)
  label = "{letter}{@labels_used[letter]}"
  @fittings[spot] = Fitting { kind, label }
  label
}

pub fn Piping.remove_fitting(edit self, label: Str) { @fittings.swap_remove(@spot_of(label)) }

pub fn Piping.spot_of(self, label: Str) -> Spot {
  for spot, fitting in @fittings {
    if fitting.label == label { return spot }
  }

  panic("nothing is labeled {label}")
}

pub fn Piping.labeled(self, label: Str) -> read Fitting { @fittings[@spot_of(label)] }

pub fn Piping.hose_spot(self) -> Spot { @spot_of("{letter_for(:hose)}1") }
