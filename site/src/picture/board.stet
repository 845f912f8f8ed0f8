// Paints the pasture as slabs of snow, one for each patch.
import browser
import ../rules/clashes { Clashes }
import ../rules/game { Advice, Game }
import ../rules/grid { Cell, Line, Width }
import ../rules/median { Threshold }
import ../rules/notes { Note, tint }
import ../rules/puzzle { Patch }
import ../rules/tally { Tally, count_up }
import ../words
import ./colors
import ./layout { Frame, center, place_of_option, size_of_option, slab_inset, slab_radius }
import ./outline { Point, cell_size, corners, top_left }
import ./pen { Lettering, fill_oval, fill_with, fresh_pen, stroke_with, trace_rounded, write }

// A cloven hoof and its two dewclaws, as an SVG path in a square of 24.
pub const hoof_shape =
  "M10.9 1.5C5.5 2.5 2.6 8 3.2 13c.4 3.2 3 4.6 5.4 4.2 2.4-.5 2.2-3 1.6-5.4-.8-3.4 1.4-6.4.7-10.3z"
    + "M13.1 1.5c5.4 1 8.3 6.5 7.7 11.5-.4 3.2-3 4.6-5.4 4.2-2.4-.5-2.2-3-1.6-5.4.8-3.4-1.4-6.4-.7-10.3z"
    + "M4 19.3a1.9 1.9 0 1 0 .01 0zM20 19.3a1.9 1.9 0 1 0 .01 0z"

pub data Scene {
  game: Game,
  options: List<List<Int>>,
  clashes: Clashes,
  selected: Cell?,
  threshold: Threshold,
  advice: Advice?,
}

pub fn paint(canvas: HTMLCanvasElement, scene: Scene) {
  pen = fresh_pen(canvas, F64(scene.game.width()) * cell_size) else return
  patches = scene.game.pasture.puzzle.patches
  for patch in patches { paint_slab(pen, patch, scene) }
  if scene.selected is some(cell) { paint_selection(pen, cell, scene.game.width()) }
  if scene.advice is some(advice) { paint_advice(pen, advice, scene.game.width()) }
  for patch in patches { paint_hoofprint(pen, patch, scene) }
  for cell in 0..scene.options.size { paint_contents(pen, cell, scene) }
}

fn paint_slab(pen: CanvasRenderingContext2D, patch: Patch, scene: Scene) {
  width = scene.game.width()
  edge = corners(patch.cells, width, slab_inset)

  pen.save()
  trace_rounded(pen, edge, slab_radius)
  pen.clip()
  for cell in patch.cells {
    at = top_left(cell, width)
    pen.begin_path()
    pen.rect(at.x, at.y, cell_size, cell_size)
    fill_with(pen, ground_color(cell, scene))
    stroke_with(pen, "rgb(27 42 74 / 0.22)", 1.2)
  }

  pen.restore()
  trace_rounded(pen, edge, slab_radius)
  stroke_with(pen, "#3b4f7a", 2.2)
}

fn paint_selection(pen: CanvasRenderingContext2D, cell: Cell, width: Width) {
  trace_rounded(pen, corners([cell], width, slab_inset + 1.0), slab_radius - 1.0)
  stroke_with(pen, colors.selection, 5.0)
}

// Outlines the cells that a hint reasons about, and rings those that it would change.
fn paint_advice(pen: CanvasRenderingContext2D, advice: Advice, width: Width) {
  trace_rounded(pen, corners(advice.grounds(width), width, slab_inset), slab_radius)
  stroke_with(pen, if advice is :rub_out(_, _) { colors.clash } else { colors.hint }, 5.5)
  if advice is :rub_out(_, _) { return }
  if advice.crossing_line() is some(line) { paint_line(pen, line, width) }

  for cell in advice.cells() {
    trace_frame(pen, layout.ring, top_left(cell, width))
    stroke_with(pen, colors.hint, 2.5)
  }
}

// Traces a frame of the cell whose top left corner is `at`.
fn trace_frame(pen: CanvasRenderingContext2D, frame: Frame, at: Point) {
  (across, down) = (frame.right - frame.left, frame.bottom - frame.top)
  pen.begin_path()
  pen.round_rect(at.x + frame.left, at.y + frame.top, across, down, [layout.ring_radius])
}

// This is dashed, so that a patch's outline shows through where they run together.
fn paint_line(pen: CanvasRenderingContext2D, line: Line, width: Width) {
  pen.save()
  trace_rounded(pen, corners(line.cells(width), width, slab_inset), slab_radius)
  pen.set_line_dash([10.0, 15.0])
  stroke_with(pen, colors.line, 5.5)
  pen.restore()
}

// Nothing fits in a cell that's crossed or flagged. The large cross would hide struck numbers, so a
// cell that has any is flagged instead: it's washed red round them, and has a small cross.
type Look = written(Int) | open | crossed | flagged

fn Scene.look_of(self, cell: Cell) -> Look {
  note = @game.notes[cell]
  if note.written is some(number) { return :written(number) }
  if not @options[cell].is_empty() { return :open }
  if note.strikes(@game.width()).is_empty() { :crossed } else { :flagged }
}

// This goes on with the slab, since the outlines lie over it. The rest of a look goes on last.
fn ground_color(cell: Cell, scene: Scene) -> Str {
  if scene.look_of(cell) == :flagged { return colors.clash_wash }
  colors.tint(tint(scene.options[cell], scene.threshold))
}

fn paint_contents(pen: CanvasRenderingContext2D, cell: Cell, scene: Scene) {
  (note, width) = (scene.game.notes[cell], scene.game.width())
  at = top_left(cell, width)
  pen.save()
  pen.translate(at.x, at.y)
  match scene.look_of(cell) {
    :written(number) => paint_number(
      pen,
      number,
      is_given: scene.game.is_given(cell),
      is_repeated: scene.clashes.repeated.has(cell),
    )
    :open => {
      paint_strikes(pen, note.strikes(width), width)
      paint_options(pen, scene.options[cell], width)
      paint_marks(pen, note, layout.marks)
    }
    :crossed => {
      paint_large_cross(pen)
      paint_marks(pen, note, layout.marks)
    }
    :flagged => {
      paint_flag(pen)
      paint_strikes(pen, note.strikes(width), width)
      paint_marks(pen, note, layout.flag_marks)
    }
  }

  pen.restore()
}

fn paint_large_cross(pen: CanvasRenderingContext2D) {
  write(pen, "×", center, 54.0, Lettering { size: 44.0, weight: 500, color: colors.clash })
}

fn paint_flag(pen: CanvasRenderingContext2D) {
  trace_frame(pen, layout.flag_snow, Point { x: 0.0, y: 0.0 })
  fill_with(pen, colors.snow)

  cross = layout.flag_cross
  pen.begin_path()
  pen.move_to(cross.left, cross.top)
  pen.line_to(cross.right, cross.bottom)
  pen.move_to(cross.right, cross.top)
  pen.line_to(cross.left, cross.bottom)
  stroke_with(pen, colors.clash, 4.0)
}

fn paint_number(pen: CanvasRenderingContext2D, number: Int, is_given: Bool, is_repeated: Bool) {
  color = if is_repeated { colors.clash } else if is_given { colors.ink } else { colors.written }
  write(pen, "{number}", center, 56.0, Lettering {
    size: 44.0,
    weight: if is_given { 800 } else { 500 },
    color,
  })

  if is_repeated { pen.fill_rect(35, 78, 30, 4) }
}

fn paint_options(pen: CanvasRenderingContext2D, options: [Int], width: Width) {
  size = size_of_option(width)
  for option in options {
    at = place_of_option(option, width)
    write(pen, "{option}", at.x, at.y, Lettering { size, weight: 500, color: colors.pencil })
  }
}

// A struck number keeps its place. Its slash slants, so that it isn't taken for the bar of a 4.
fn paint_strikes(pen: CanvasRenderingContext2D, struck: [Int], width: Width) {
  size = size_of_option(width)
  for number in struck {
    at = place_of_option(number, width)
    write(pen, "{number}", at.x, at.y, Lettering { size, weight: 500, color: colors.struck })
    pen.begin_path()
    pen.move_to(at.x - size * 0.3, at.y + size * 0.3)
    pen.line_to(at.x + size * 0.3, at.y - size * 0.3)
    stroke_with(pen, colors.written, size * 0.09)
  }
}

fn paint_marks(pen: CanvasRenderingContext2D, note: Note, at: Point) {
  write(pen, words.marks(note), at.x, at.y, Lettering {
    size: 15.0,
    weight: 700,
    color: colors.written,
  })
}

// The hoofprint goes in the corner of the patch's first cell.
fn paint_hoofprint(pen: CanvasRenderingContext2D, patch: Patch, scene: Scene) {
  at = top_left(patch.cells[0], scene.game.width())
  pen.save()
  pen.translate(at.x + slab_inset, at.y + slab_inset)
  pen.begin_path()
  pen.round_rect(0, 0, 47, layout.hoofprint_height, [slab_radius, 0.0, slab_radius, 0.0])
  fill_with(pen, if scene.clashes.crowded.has(patch) { colors.clash } else { colors.ink })
  write(pen, "{patch.hoofprint}", 34.0, 14.0, Lettering {
    size: 22.0,
    weight: 700,
    color: colors.snow,
  })

  if not scene.game.is_won() {
    paint_room(pen, count_up(patch, scene.options, scene.threshold))
  }

  pen.fill_style = colors.snow
  pen.translate(7, 5.5)
  pen.scale(0.72, 0.72)
  pen.fill(Path2D(hoof_shape), :nonzero)
  pen.restore()
}

// There's a ring for each cell that may lie across the threshold from the hoofprint. It's filled in
// once a cell is known to.
fn paint_room(pen: CanvasRenderingContext2D, tally: Tally) {
  color = colors.deep_tint(tally.side.opposite())
  for place in 0..tally.room {
    fill_oval(
      pen,
      58.0 + F64(place) * 16.0,
      15.0,
      5.5,
      5.5,
      if place < tally.across.size { color } else { colors.snow },
    )
    stroke_with(pen, color, 2.2)
  }
}
