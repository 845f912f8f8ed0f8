// Paints the pasture as slabs of snow, one for each patch.
import browser
import ../rules/clashes { Clashes }
import ../rules/game { Advice, Game }
import ../rules/grid { Cell, Line, Width }
import ../rules/median { Threshold }
import ../rules/notes { Note, tint }
import ../rules/puzzle { Patch }
import ../rules/tally { Tally, count_up }
import ../words
import ./colors
import ./outline { Point, cell_size, corners, top_left }
import ./pen { Lettering, fill_oval, fill_with, fresh_pen, stroke_with, trace_rounded, write }

// A cloven hoof and its two dewclaws, as an SVG path in a square of 24.
pub const hoof_shape =
  "M10.9 1.5C5.5 2.5 2.6 8 3.2 13c.4 3.2 3 4.6 5.4 4.2 2.4-.5 2.2-3 1.6-5.4-.8-3.4 1.4-6.4.7-10.3z"
    + "M13.1 1.5c5.4 1 8.3 6.5 7.7 11.5-.4 3.2-3 4.6-5.4 4.2-2.4-.5-2.2-3-1.6-5.4.8-3.4-1.4-6.4-.7-10.3z"
    + "M4 19.3a1.9 1.9 0 1 0 .01 0zM20 19.3a1.9 1.9 0 1 0 .01 0z"

const slab_inset = 3.5
const slab_radius = 13.0

pub data Scene {
  game: Game,
  options: List<List<Int>>,
  clashes: Clashes,
  selected: Cell?,
  threshold: Threshold,
  advice: Advice?,
}

// A large cross would hide this cell's struck numbers, so it's washed red and has a small one.
fn Scene.is_stuck_with_strikes(self, cell: Cell) -> Bool {
  @options[cell].is_empty() and not @game.notes[cell].strikes(@game.width()).is_empty()
}

pub fn paint(canvas: HTMLCanvasElement, scene: Scene) {
  pen = fresh_pen(canvas, F64(scene.game.width()) * cell_size) else return
  patches = scene.game.pasture.puzzle.patches
  for patch in patches { paint_slab(pen, patch, scene) }
  if scene.selected is some(cell) { paint_selection(pen, cell, scene.game.width()) }
  if scene.advice is some(advice) { paint_advice(pen, advice, scene.game.width()) }
  for patch in patches { paint_hoofprint(pen, patch, scene) }
  for cell in 0..scene.options.size { paint_contents(pen, cell, scene) }
}

fn paint_slab(pen: CanvasRenderingContext2D, patch: Patch, scene: Scene) {
  width = scene.game.width()
  edge = corners(patch.cells, width, slab_inset)

  pen.save()
  trace_rounded(pen, edge, slab_radius)
  pen.clip()
  for cell in patch.cells {
    at = top_left(cell, width)
    pen.begin_path()
    pen.rect(at.x, at.y, cell_size, cell_size)
    side = tint(scene.options[cell], scene.threshold)
    fill_with(
      pen,
      if scene.is_stuck_with_strikes(cell) { colors.clash_wash } else { colors.tint(side) },
    )
    stroke_with(pen, "rgb(27 42 74 / 0.22)", 1.2)
  }

  pen.restore()
  trace_rounded(pen, edge, slab_radius)
  stroke_with(pen, "#3b4f7a", 2.2)
}

fn paint_selection(pen: CanvasRenderingContext2D, cell: Cell, width: Width) {
  trace_rounded(pen, corners([cell], width, slab_inset + 1.0), slab_radius - 1.0)
  stroke_with(pen, colors.selection, 5.0)
}

// Outlines the cells that a hint reasons about, and rings those that it would change.
fn paint_advice(pen: CanvasRenderingContext2D, advice: Advice, width: Width) {
  trace_rounded(pen, corners(advice.grounds(width), width, slab_inset), slab_radius)
  stroke_with(pen, if advice is :rub_out(_, _) { colors.clash } else { colors.hint }, 5.5)
  if advice is :rub_out(_, _) { return }
  if advice.crossing_line() is some(line) { paint_line(pen, line, width) }

  for cell in advice.cells() {
    at = top_left(cell, width)
    pen.begin_path()
    pen.round_rect(at.x + 8.0, at.y + 33.0, 84, 45, [6.0])
    stroke_with(pen, colors.hint, 2.5)
  }
}

// This is dashed, so that a patch's outline shows through where they run together.
fn paint_line(pen: CanvasRenderingContext2D, line: Line, width: Width) {
  pen.save()
  trace_rounded(pen, corners(line.cells(width), width, slab_inset), slab_radius)
  pen.set_line_dash([10.0, 15.0])
  stroke_with(pen, colors.line, 5.5)
  pen.restore()
}

fn paint_contents(pen: CanvasRenderingContext2D, cell: Cell, scene: Scene) {
  (note, width) = (scene.game.notes[cell], scene.game.width())
  at = top_left(cell, width)
  pen.save()
  pen.translate(at.x, at.y)
  if note.written is some(number) {
    paint_number(
      pen,
      number,
      is_given: scene.game.is_given(cell),
      is_repeated: scene.clashes.repeated.has(cell),
    )
  } else if scene.is_stuck_with_strikes(cell) {
    paint_flag(pen)
    paint_strikes(pen, note.strikes(width), width)
    paint_marks(pen, note, 43.0)
  } else {
    paint_strikes(pen, note.strikes(width), width)
    paint_options(pen, scene.options[cell], width)
    paint_marks(pen, note, 50.0)
  }

  pen.restore()
}

fn paint_number(pen: CanvasRenderingContext2D, number: Int, is_given: Bool, is_repeated: Bool) {
  color = if is_repeated { colors.clash } else if is_given { colors.ink } else { colors.written }
  write(pen, "{number}", 50.0, 56.0, Lettering {
    size: 44.0,
    weight: if is_given { 800 } else { 500 },
    color,
  })

  if is_repeated { pen.fill_rect(35, 78, 30, 4) }
}

// Each option has its own place, from thin to thick in reading order. More than four take two rows,
// which just fit in a hint's ring, between the hoofprint and the marks.
fn paint_options(pen: CanvasRenderingContext2D, options: [Int], width: Width) {
  if options.is_empty() {
    write(pen, "×", 50.0, 54.0, Lettering { size: 44.0, weight: 500, color: colors.clash })
  }

  size = size_of_option(width)
  for option in options {
    at = place_of_option(option, width)
    write(pen, "{option}", at.x, at.y, Lettering { size, weight: 500, color: colors.pencil })
  }
}

// A struck number keeps its place. Its slash slants, so that it isn't taken for the bar of a 4.
fn paint_strikes(pen: CanvasRenderingContext2D, struck: [Int], width: Width) {
  size = size_of_option(width)
  for number in struck {
    at = place_of_option(number, width)
    write(pen, "{number}", at.x, at.y, Lettering { size, weight: 500, color: colors.struck })
    pen.begin_path()
    pen.move_to(at.x - size * 0.3, at.y + size * 0.3)
    pen.line_to(at.x + size * 0.3, at.y - size * 0.3)
    stroke_with(pen, colors.written, size * 0.09)
  }
}

// Leaves clear snow behind the small numbers, and puts the cross below them, beside the marks.
fn paint_flag(pen: CanvasRenderingContext2D) {
  pen.begin_path()
  pen.round_rect(9, 34, 82, 42, [6.0])
  fill_with(pen, colors.snow)
  pen.begin_path()
  pen.move_to(80, 79)
  pen.line_to(90, 89)
  pen.move_to(90, 79)
  pen.line_to(80, 89)
  stroke_with(pen, colors.clash, 4.0)
}

fn paint_marks(pen: CanvasRenderingContext2D, note: Note, x: F64) {
  write(pen, words.marks(note), x, 86.0, Lettering {
    size: 15.0,
    weight: 700,
    color: colors.written,
  })
}

// A small phone's board is 340 px wide, where this comes to over 11 px however many cells it has.
fn size_of_option(width: Width) -> F64 { max(17.5, 3.3 * F64(width)) }

fn place_of_option(option: Int, width: Width) -> Point {
  in_top_row = (width + 1) / 2
  (first, last, y) = if width == 4 {
    (1, 4, 56.0)
  } else if option <= in_top_row {
    (1, in_top_row, 45.5)
  } else {
    (in_top_row + 1, Int(width), 65.5)
  }

  Point { x: 50.0 + (F64(option) - F64(first + last) / 2.0) * 19.5, y }
}

// The hoofprint goes in the corner of the patch's first cell.
fn paint_hoofprint(pen: CanvasRenderingContext2D, patch: Patch, scene: Scene) {
  at = top_left(patch.cells[0], scene.game.width())
  pen.save()
  pen.translate(at.x + slab_inset, at.y + slab_inset)
  pen.begin_path()
  pen.round_rect(0, 0, 47, 28, [slab_radius, 0.0, slab_radius, 0.0])
  fill_with(pen, if scene.clashes.crowded.has(patch) { colors.clash } else { colors.ink })
  write(pen, "{patch.hoofprint}", 34.0, 14.0, Lettering {
    size: 22.0,
    weight: 700,
    color: colors.snow,
  })

  if not scene.game.is_won() {
    paint_room(pen, count_up(patch, scene.options, scene.threshold))
  }

  pen.fill_style = colors.snow
  pen.translate(7, 5.5)
  pen.scale(0.72, 0.72)
  pen.fill(Path2D(hoof_shape), :nonzero)
  pen.restore()
}

// There's a ring for each cell that may lie across the threshold from the hoofprint. It's filled in
// once a cell is known to.
fn paint_room(pen: CanvasRenderingContext2D, tally: Tally) {
  color = colors.deep_tint(tally.side.opposite())
  for place in 0..tally.room {
    fill_oval(
      pen,
      58.0 + F64(place) * 16.0,
      15.0,
      5.5,
      5.5,
      if place < tally.across.size { color } else { colors.snow },
    )
    stroke_with(pen, color, 2.2)
  }
}
