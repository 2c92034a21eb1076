// Reads a picture of a plant as the trainee's eye would. It knows nothing of layouts or networks,
// and has only the characters to go by, and the label of any valve that the report says is worn.
import graph
import extra/tui { Frame }
import ./grid { Direction, Spot }
import ./picture { Scene, columns_per_spot, rows_per_spot }

// A length of line from a spot to its neighbor on the east or the south.
pub data Stroke { spot: Spot, direction: Direction }

// The position in `Tracing.lines` of some strokes that are joined with no valve between them.
pub type Line = Int

pub data Symbol {
  label: Text,
  glyph: Char,
  is_reversed: Bool,
  spot: Spot,
  sides: List<(Direction, Line)>,
}

pub fn Symbol.line(self) -> Line { @sides[0].1 }

fn Symbol.passes(self, from: Line, to: Line, is_worn: Bool) -> Bool {
  @sides.any(((exit, after)) => {
    after == to
      and (is_worn or lets_out(@glyph, exit))
      and @sides.any(((entry, before)) => before == from and entry != exit)
  })
}

table lets_out(glyph: Char, exit: Direction) -> Bool {
  '○' | _      => true
  '▲' | :north => true
  '►' | :east  => true
  '▼' | :south => true
  '◄' | :west  => true
  _   | _      => false
}

pub type Tracing {
  // Each cell's character, and whether it's in reverse video.
  cells: List<List<(Char, Bool)>>,
  pub readonly lines: List<Set<Stroke>> = [],
  pub readonly symbols: List<Symbol> = [],
  pub readonly worn: Text?,
}

pub fn Tracing.of(scene: Scene, take worn: Text? = none) -> Tracing {
  var frame = Frame.new(picture.size_of(scene.building))
  scene.draw(edit frame)
  cells = frame.runs().map(
    runs => runs.flat_map(run => run.text.char_list().map(glyph => (glyph, run.style.reverse)))
  )

  var tracing = Tracing { cells, worn }
  for spot in scene.building.spots() { tracing.look_at(spot) }
  tracing
}

fn Tracing.look_at(edit self, spot: Spot) {
  var sides = List<(Direction, Line)>()
  for direction in @arms(spot) {
    first = stroke_from(spot, direction)
    line = @lines.find_where(strokes => strokes.has(first)) else @lines.size
    if line == @lines.size {
      @lines.push(graph.reachable([first], stroke => @joined_to(stroke)))
    }

    sides.push((direction, line))
  }

  (glyph, is_reversed) = @cell(spot, 0, 0)
  if "○●▲►▼◄YØHMTPp■".contains("{glyph}") {
    label = [1, 2, 3].map(right => "{@cell(spot, right, -1).0}").join("").replace("▒", "")
    @symbols.push(Symbol { label: label.trim(), glyph, is_reversed, spot, sides })
  }
}

fn Tracing.cell(self, spot: Spot, right: Int, down: Int) -> (Char, Bool) {
  row = @cells.get(spot.y * rows_per_spot + down) else return (' ', false)
  row.get(spot.x * columns_per_spot + right) else (' ', false)
}

fn stroke_from(spot: Spot, direction: Direction) -> Stroke {
  if direction is :east | :south { return Stroke { spot, direction } }
  Stroke { spot: spot.step(direction), direction: direction.opposite() }
}

fn Tracing.middle_of(self, stroke: Stroke) -> Char {
  right = stroke.direction.dx * columns_per_spot / 2
  @cell(stroke.spot, right, stroke.direction.dy * rows_per_spot / 2).0
}

fn Tracing.arms(self, spot: Spot) -> List<Direction> {
  Direction.all.filter(
    direction => @middle_of(stroke_from(spot, direction)) is '─' | '━' | '═' | '│' | '┃' | '║'
  )
}

// A line stops at a valve, and goes straight on under one that it crosses.
fn Tracing.joined_to(self, stroke: Stroke) -> List<Stroke> {
  [stroke.spot, stroke.spot.step(stroke.direction)].flat_map(end => {
    onward: List<Direction> = match @cell(end, 0, 0).0 {
      '○' | '●' | '▲' | '►' | '▼' | '◄' => []
      '─' | '━' | '│' | '┃' => [stroke.direction, stroke.direction.opposite()]
      '├' | '┣' => [:north, :east, :south]
      '┤' | '┫' => [:north, :south, :west]
      '┴' | '┻' => [:north, :east, :west]
      '┬' | '┳' => [:east, :south, :west]
      '└' | '┗' => [:north, :east]
      '┘' | '┛' => [:north, :west]
      '┌' | '┏' => [:east, :south]
      '┐' | '┓' => [:south, :west]
      else => @arms(end)
    }

    onward.map(direction => stroke_from(end, direction))
  })
}

// The hose's own double line is never drawn heavy, so it counts as either.
pub fn Tracing.is_drawn_as(self, line: Line, is_heavy: Bool) -> Bool {
  @lines[line].all(stroke => {
    glyph = @middle_of(stroke)
    glyph is '═' | '║' or (glyph is '━' | '┃') == is_heavy
  })
}

pub fn Tracing.labeled(self, label: Str) -> Symbol {
  @symbols.first_where(symbol => symbol.label == label) else panic("{label} isn't in the picture")
}

pub fn Tracing.hose(self) -> Line { @labeled("H1").line() }

pub fn Tracing.running_sources(self) -> List<Symbol> {
  @symbols.filter(symbol => symbol.glyph is 'M' | 'T' | 'P')
}

pub fn Tracing.valves_passing(self, from: Line, to: Line) -> List<Symbol> {
  @symbols.filter(symbol => symbol.passes(from, to, @worn == symbol.label))
}

// For each line that water can get to from `starts`, the fewest valves that it has to pass.
pub fn Tracing.flood(
  self,
  starts: [Line],
  avoided: [Line] = [],
  trickles: Bool = true,
) -> Map<Line, Int> {
  var depths = Map.of(starts, line => (line, 0)), searched = 0
  while searched < depths.size {
    from = depths.key_at(searched)
    for symbol in @symbols {
      is_worn = trickles and @worn == symbol.label
      for (_, to) in symbol.sides {
        if depths.has(to) or avoided.has(to) { continue }
        if symbol.passes(from, to, is_worn) { depths[to] = depths[from] + 1 }
      }
    }

    searched += 1
  }

  depths
}

pub fn Tracing.fed(self) -> List<Line> {
  @flood(@running_sources().map(source => source.line())).keys()
}

// The lines that get more than a trickle.
pub fn Tracing.supplied(self) -> List<Line> {
  @flood(@running_sources().map(source => source.line()), trickles: false).keys()
}

pub fn Tracing.open_drains(self) -> List<Symbol> {
  @symbols.filter(symbol => symbol.glyph == 'Y' and symbol.is_reversed)
}

pub fn Tracing.gushing_drains(self) -> List<Symbol> {
  supplied = @supplied()
  @open_drains().filter(drain => supplied.has(drain.line()))
}

pub fn Tracing.trickling_drains(self) -> List<Symbol> {
  (fed, supplied) = (@fed(), @supplied())
  @open_drains().filter(drain => fed.has(drain.line()) and not supplied.has(drain.line()))
}

// The lines that have pressure now, if those in `held` had it before the last move.
pub fn Tracing.pressurized(self, held: [Line]) -> List<Line> {
  (supplied, drains) = (@supplied(), @open_drains())
  @flood(supplied + held).keys().filter(line => {
    ahead = @flood([line], avoided: supplied)
    supplied.has(line) or not drains.any(drain => ahead.has(drain.line()))
  })
}
