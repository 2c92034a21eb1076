// Draws a pump house from above, either as it is or as the drawing has it.
import extra/tui { Color, Frame, Style }
import ./building { Building, Room }
import ./grid { Direction, Spot }
import ./layout { Arm, Layout, pipe_name }
import ./network { Label, Lineup, Pipe }
import ./piping { Fitting, Kind }

// The gaps between spots leave room for a label above and to the right of each.
pub const columns_per_spot = 4
pub const rows_per_spot = 2

pub data Scene {
  building: read Building,
  layout: read Layout,
  open: read Lineup,
  tags: Set<Label> = Set(),
  // A room that's known but not lit is drawn dimly. Any other shows only its walls and its name.
  known_rooms: List<Room>,
  lit_rooms: List<Room>,
  // These pipes are named and drawn with heavy lines, so they stand out even without color.
  marked: Map<Pipe, Color> = Map(),
  ink: Color = :usual,
  trainee: Spot,
  cursor: Spot? = none,
}

pub fn size_of(building: Building) -> (Size, Size) {
  (column, row) = cell_of(building.far_corner)
  (column + 1, row + 1)
}

// Centers the picture, or if it's too large, scrolls it to show the cursor or the trainee.
pub fn Scene.draw(self, edit frame: Frame) {
  (columns, rows) = size_of(@building)
  (focus_column, focus_row) = cell_of(@cursor else @trainee)
  camera = Camera {
    left: offset(columns, frame.columns, focus_column),
    top: offset(rows, frame.rows, focus_row),
  }

  @draw_building(edit frame, camera)
  for spot, _ in @layout.piping.arms {
    if @is_known(spot) { @draw_pipes(edit frame, camera, spot) }
  }

  for pipe, _ in @marked { @draw_pipe_name(edit frame, camera, pipe) }
  for spot, fitting in @layout.piping.fittings {
    if @is_known(spot) { @draw_fitting(edit frame, camera, spot, fitting) }
  }

  if @cursor is some(spot) {
    camera.put(edit frame, spot, -1, 0, "[", marker_style)
    camera.put(edit frame, spot, 1, 0, "]", marker_style)
  }

  // She stands beside a spot, so as not to hide what's on it.
  beside = if @building.doors.has(@trainee) { 0 } else { -1 }
  camera.put(edit frame, @trainee, beside, 0, "@", marker_style)
}

const marker_style = Style { bold: true, reverse: true }
const wall_style = Style { dim: true }

type Camera { left: Int, top: Int }

fn Camera.put(self, edit frame: Frame, spot: Spot, dx: Int, dy: Int, text: Str, style: Style) {
  (column, row) = cell_of(spot)
  frame.put(@left + column + dx, @top + row + dy, text, style)
}

fn cell_of(spot: Spot) -> (Int, Int) { (spot.x * columns_per_spot, spot.y * rows_per_spot) }

fn offset(picture: Int, window: Int, focus: Int) -> Int {
  if picture <= window { return (window - picture) / 2 }
  (window / 2 - focus).clamp(window - picture, 0)
}

fn Scene.is_known(self, spot: Spot) -> Bool {
  @building.rooms_at(spot).any(room => @known_rooms.has(room))
}

fn Scene.is_lit(self, spot: Spot) -> Bool {
  @building.rooms_at(spot).any(room => @lit_rooms.has(room))
}

fn Scene.draw_building(self, edit frame: Frame, camera: Camera) {
  corner = @building.far_corner
  for spot in @building.spots() {
    if @building.can_stand(spot) { continue }

    camera.put(edit frame, spot, 0, 0, "▒", wall_style)
    for direction in Direction.all {
      next = spot.step(direction)
      if 0 <= next.x <= corner.x and 0 <= next.y <= corner.y and not @building.is_floor(next) {
        draw_arm(edit frame, camera, Arm { spot, direction }, "▒", wall_style)
      }
    }
  }

  for room, name in @building.names {
    if @known_rooms.has(room) { continue }
    camera.put(edit frame, @building.middle_of(room), -name.size / 2, 0, name, wall_style)
  }
}

fn draw_arm(edit frame: Frame, camera: Camera, arm: Arm, glyph: Str, style: Style) {
  length = if arm.direction.dx == 0 { rows_per_spot / 2 } else { columns_per_spot / 2 }
  for along in 1..=length {
    camera.put(
      edit frame,
      arm.spot,
      along * arm.direction.dx,
      along * arm.direction.dy,
      glyph,
      style,
    )
  }
}

fn Scene.draw_pipes(self, edit frame: Frame, camera: Camera, spot: Spot) {
  directions = @layout.piping.arms_at(spot)
  for direction in directions {
    arm = Arm { spot, direction }
    (glyph, style) = @pipe_look(arm, [direction, direction.opposite()])
    draw_arm(edit frame, camera, arm, glyph, style)
  }

  // At a crossing, the pipe that runs north and south is on top.
  on_top = directions.filter(direction => directions.size < 4 or direction.dx == 0)
  (glyph, style) = @pipe_look(Arm { spot, direction: on_top[0] }, on_top)
  camera.put(edit frame, spot, 0, 0, glyph, style)
}

fn Scene.pipe_look(self, arm: Arm, shape: [Direction]) -> (Text, Style) {
  (light, heavy) =
    line_glyphs(shape.has(:north), shape.has(:east), shape.has(:south), shape.has(:west))
  match @marked.get(@layout.pipes[arm]) {
    some(color) => (heavy, Style { color })
    none => (light, Style { color: @ink, dim: not @is_lit(arm.spot) })
  }
}

table line_glyphs(north: Bool, east: Bool, south: Bool, west: Bool) -> (Str, Str) {
  true | true  | true | _     => ("├", "┣")
  true | _     | true | true  => ("┤", "┫")
  true | true  | _    | true  => ("┴", "┻")
  _    | true  | true | true  => ("┬", "┳")
  true | true  | _    | _     => ("└", "┗")
  true | _     | _    | true  => ("┘", "┛")
  _    | true  | true | _     => ("┌", "┏")
  _    | _     | true | true  => ("┐", "┓")
  _    | false | _    | false => ("│", "┃")
  _    | _     | _    | _     => ("─", "━")
}

fn Scene.draw_pipe_name(self, edit frame: Frame, camera: Camera, pipe: Pipe) {
  places = @layout.spots_of(pipe).filter(spot => {
    is_free = @layout.pipes_at(spot) == [pipe] and not @layout.piping.fittings.has(spot)
    is_free and @building.is_floor(spot) and @is_known(spot)
  })

  spot = places.first() else return
  camera.put(edit frame, spot, 1, -1, pipe_name(pipe), Style { color: @marked[pipe], italic: true })
}

fn Scene.draw_fitting(self, edit frame: Frame, camera: Camera, spot: Spot, fitting: Fitting) {
  (glyph, look) = symbol(fitting.kind, @open.has(fitting.label))
  dim = not @is_lit(spot)
  camera.put(edit frame, spot, 0, 0, glyph, Style { ..look, dim })

  plain = Style { color: look.color, dim }
  camera.put(
    edit frame,
    spot,
    1,
    -1,
    fitting.label,
    if @tags.has(fitting.label) { tag_style } else { plain },
  )
  if fitting.kind is :hose {
    for direction in @layout.piping.arms_at(spot) {
      draw_arm(
        edit frame,
        camera,
        Arm { spot, direction },
        if direction.dx == 0 { "║" } else { "═" },
        plain,
      )
    }
  }
}

pub const tag_style = Style { color: :yellow, reverse: true }

pub table symbol(kind: Kind, is_open: Bool) -> (Text, Style) {
  :valve(_)        | true  => ("○", Style { color: :green })
  :valve(_)        | false => ("●", Style { color: :red })
  :one_way(:north) | _     => ("▲", Style { color: :yellow })
  :one_way(:east)  | _     => ("►", Style { color: :yellow })
  :one_way(:south) | _     => ("▼", Style { color: :yellow })
  :one_way(:west)  | _     => ("◄", Style { color: :yellow })
  :drain           | true  => ("Y", Style { color: :cyan, reverse: true })
  :drain           | false => ("Y", Style { color: :cyan })
  :gauge           | _     => ("Ø", Style { color: :cyan })
  :hose            | _     => ("H", Style { color: :magenta, reverse: true })
  :town_main       | _     => ("M", Style { color: :green, reverse: true })
  :roof_tank       | _     => ("T", Style { color: :green, reverse: true })
  :pump(_)         | true  => ("P", Style { color: :green, reverse: true })
  :pump(_)         | false => ("p", Style { color: :red })
  :machine(_)      | _     => ("■", Style {})
}
