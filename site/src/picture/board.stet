// Paints the pasture as slabs of snow, one for each patch.
import browser
import ../rules/game { Game }
import ../rules/grid { Cell, Width }
import ../rules/puzzle { Patch }
import ./outline { cell_size, corners, top_left }
import ./pen { Lettering, fill_with, fresh_pen, stroke_with, trace_rounded, write }

// A cloven hoof and its two dewclaws, as an SVG path in a square of 24.
pub const hoof_shape =
  "M10.9 1.5C5.5 2.5 2.6 8 3.2 13c.4 3.2 3 4.6 5.4 4.2 2.4-.5 2.2-3 1.6-5.4-.8-3.4 1.4-6.4.7-10.3z"
    + "M13.1 1.5c5.4 1 8.3 6.5 7.7 11.5-.4 3.2-3 4.6-5.4 4.2-2.4-.5-2.2-3-1.6-5.4.8-3.4-1.4-6.4-.7-10.3z"
    + "M4 19.3a1.9 1.9 0 1 0 .01 0zM20 19.3a1.9 1.9 0 1 0 .01 0z"

const ink = "#1b2a4a"
const snow = "#fbfdff"
const slab_inset = 3.5
const slab_radius = 13.0

pub data Scene { game: Game }

pub fn paint(canvas: HTMLCanvasElement, scene: Scene) {
  pen = fresh_pen(canvas, F64(scene.game.width()) * cell_size) else return
  for patch in scene.game.pasture.puzzle.patches {
    paint_slab(pen, patch, scene)
    for cell in patch.cells { paint_contents(pen, cell, scene) }
    paint_hoofprint(pen, patch, scene)
  }
}

fn paint_slab(pen: CanvasRenderingContext2D, patch: Patch, scene: Scene) {
  width = scene.game.width()
  edge = corners(patch.cells, width, slab_inset)

  pen.save()
  trace_rounded(pen, edge, slab_radius)
  pen.clip()
  for cell in patch.cells {
    at = top_left(cell, width)
    pen.begin_path()
    pen.rect(at.x, at.y, cell_size, cell_size)
    fill_with(pen, snow)
    stroke_with(pen, "rgb(27 42 74 / 0.22)", 1.2)
  }

  pen.restore()
  trace_rounded(pen, edge, slab_radius)
  stroke_with(pen, "#3b4f7a", 2.2)
}

fn paint_contents(pen: CanvasRenderingContext2D, cell: Cell, scene: Scene) {
  at = top_left(cell, scene.game.width())
  number = scene.game.notes[cell].written else return
  write(pen, "{number}", at.x + 50.0, at.y + 57.0, Lettering {
    size: 46.0,
    weight: 700,
    color: ink,
  })
}

// The hoofprint goes in the corner of the patch's first cell.
fn paint_hoofprint(pen: CanvasRenderingContext2D, patch: Patch, scene: Scene) {
  at = top_left(patch.cells[0], scene.game.width())
  pen.save()
  pen.translate(at.x + slab_inset, at.y + slab_inset)
  pen.begin_path()
  pen.round_rect(0, 0, 47, 28, [slab_radius, 0.0, slab_radius, 0.0])
  fill_with(pen, ink)
  write(pen, "{patch.hoofprint}", 34.0, 14.0, Lettering { size: 22.0, weight: 700, color: snow })
  pen.translate(7, 5.5)
  pen.scale(0.72, 0.72)
  pen.fill(Path2D(hoof_shape), :nonzero)
  pen.restore()
}
