// Paints the herd, and the holes that it digs, on a clear canvas over the board.
import browser
import math { tau }
import ./herd { Herd, Hole, board_size }
import ./pen { fill_oval, fresh_pen }
import ./reindeer

// How far the canvas reaches above the board. herd.css has this as a percentage.
const headroom = 120.0

const lichen_greens = ["#8fb573", "#c5dba2", "#e3edc6"]

pub fn paint(canvas: HTMLCanvasElement, herd: Herd) {
  pen = fresh_pen(canvas, board_size) else return
  pen.translate(0, headroom)
  for hole in herd.holes { paint_hole(pen, hole) }
  for deer in herd.deer {
    pen.save()
    pen.translate(deer.at.x, deer.at.y)
    pen.scale(deer.facing * deer.scale, deer.scale)
    reindeer.paint(pen, deer.pose, deer.number)
    pen.restore()
  }

  for hole in herd.holes {
    if hole.is_being_dug { paint_flying_snow(pen, hole) }
  }
}

fn paint_hole(pen: CanvasRenderingContext2D, hole: Hole) {
  if hole.depth == 0.0 { return }
  pen.save()
  pen.translate(hole.at.x, hole.at.y)
  pen.scale(hole.radius * hole.depth / 50.0, hole.radius * hole.depth / 50.0)
  for lump in 0..14 {
    angle = F64(lump) / 14.0 * tau
    fill_oval(pen, 44.0 * angle.cos(), 29.0 * angle.sin() + 2.0, 11.0, 8.0, "#b9c9e4")
    fill_oval(pen, 44.0 * angle.cos(), 29.0 * angle.sin(), 11.0, 7.5, "#ffffff")
  }

  fill_oval(pen, 0.0, 0.0, 43.0, 28.0, "#3f5a3c")

  // The tufts spiral out from the middle, as a sunflower's seeds do.
  for tuft in 0..60 {
    (angle, distance) = (F64(tuft) * 2.4, (F64(tuft) / 60.0).sqrt())
    color = if tuft % 17 == 9 { "#c8374a" } else { lichen_greens[tuft % 3] }
    fill_oval(pen, 37.0 * distance * angle.cos(), 23.0 * distance * angle.sin(), 3.8, 3.2, color)
  }

  pen.restore()
}

fn paint_flying_snow(pen: CanvasRenderingContext2D, hole: Hole) {
  for flake in 0..16 {
    phase = hole.depth * 4.0 + F64(flake) * 0.37
    flown = phase - phase.floor()
    x = hole.at.x + (F64(flake) * 2.4).sin() * flown * hole.radius * 1.5
    y = hole.at.y - 4.0 * flown * (1.0 - flown) * hole.radius * (0.6 + F64(flake % 4) * 0.2)
    fill_oval(pen, x, y + 1.0, 3.0, 3.0, "#9db3d9")
    fill_oval(pen, x, y, 2.7, 2.7, "#ffffff")
  }
}
