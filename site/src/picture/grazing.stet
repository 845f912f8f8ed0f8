// Paints the herd, and the holes that it digs, on a clear canvas over the board.
import browser
import math { tau }
import ./herd { Herd, Hole, board_size }
import ./pen { fill_oval, fresh_pen }
import ./reindeer

// How far the canvas reaches above the board. herd.css has this as a percentage.
const headroom = 120.0

const lichen_greens = ["#93b87e", "#bcd6a0", "#dcebc0"]
const sprig_shape = "M0 0V-4L-4-7L-7-8M-4-7L-4-11M0-4L3-8L6-9M3-8L2-12"

pub fn paint(canvas: HTMLCanvasElement, herd: Herd) {
  pen = fresh_pen(canvas, board_size) else return
  pen.translate(0, headroom)
  for hole in herd.holes { paint_hole(pen, hole) }
  for deer in herd.deer {
    pen.save()
    pen.translate(deer.at.x, deer.at.y)
    pen.scale(deer.facing * deer.scale, deer.scale)
    reindeer.paint(pen, deer.pose, deer.number)
    pen.restore()
  }

  for hole in herd.holes {
    if hole.is_being_dug { paint_flying_snow(pen, hole) }
  }
}

fn paint_hole(pen: CanvasRenderingContext2D, hole: Hole) {
  if hole.depth == 0.0 { return }
  pen.save()
  pen.translate(hole.at.x, hole.at.y)
  pen.scale(hole.radius * hole.depth / 50.0, hole.radius * hole.depth / 50.0)
  paint_rim(pen)
  paint_lichen(pen)
  pen.restore()
}

fn paint_rim(pen: CanvasRenderingContext2D) {
  fill_oval(pen, 0.0, 0.0, 48.0, 33.0, "#4d4438")
  for lump in 0..19 {
    angle = F64(lump) / 19.0 * tau
    (x, y, size) = (47.0 * angle.cos(), 31.0 * angle.sin(), 8.5 + 2.5 * (F64(lump) * 2.1).sin())
    fill_oval(pen, x, y + 2.0, size, size * 0.75, "#a9bcdd")
    fill_oval(pen, x, y, size, size * 0.75, "#ffffff")
  }
}

// The sprigs spiral out from the middle, as a sunflower's seeds do.
fn paint_lichen(pen: CanvasRenderingContext2D) {
  pen.line_width = 1.7
  for sprig in 0..26 {
    (angle, distance) = (F64(sprig) * 2.4, (F64(sprig) / 26.0).sqrt())
    pen.save()
    pen.translate(34.0 * distance * angle.cos(), 19.0 * distance * angle.sin() + 5.0)
    pen.rotate(0.4 * angle.sin())
    pen.stroke_style = lichen_greens[sprig % lichen_greens.size]
    pen.stroke(Path2D(sprig_shape))
    pen.restore()
  }
}

fn paint_flying_snow(pen: CanvasRenderingContext2D, hole: Hole) {
  for flake in 0..16 {
    phase = hole.depth * 4.0 + F64(flake) * 0.37
    flown = phase - phase.floor()
    x = hole.at.x + (F64(flake) * 2.4).sin() * flown * hole.radius * 1.5
    y = hole.at.y - 4.0 * flown * (1.0 - flown) * hole.radius * (0.6 + F64(flake % 4) * 0.2)
    fill_oval(pen, x, y + 1.0, 3.0, 3.0, "#9db3d9")
    fill_oval(pen, x, y, 2.7, 2.7, "#ffffff")
  }
}
