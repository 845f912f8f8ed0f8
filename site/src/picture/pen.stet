// Small things that all of the drawings do with a canvas.
import browser
import math { tau }
import ./outline { Point }

const typeface = `ui-rounded, "Segoe UI", system-ui, sans-serif`

// Clears a canvas and gives it a pixel for each of the screen's. The pen is scaled so that the
// canvas is `units_across` wide.
pub fn fresh_pen(canvas: HTMLCanvasElement, units_across: F64) -> CanvasRenderingContext2D? {
  width = to_pixels(canvas.client_width)
  height = to_pixels(canvas.client_height)
  if canvas.width != width or canvas.height != height {
    canvas.width = width
    canvas.height = height
  }

  pen = try canvas.get_context("2d")
  pen.reset_transform()
  pen.clear_rect(0, 0, width, height)
  pen.scale(F64(width) / units_across, F64(width) / units_across)
  pen.line_cap = :round
  pen.line_join = :round
  pen
}

fn to_pixels(length: Int) -> Int {
  (F64(length) * window.device_pixel_ratio).round().to_int_clamped(1, 8192)
}

pub fn trace_rounded(pen: CanvasRenderingContext2D, corners: [Point], radius: F64) {
  last = corners.last() else return
  pen.begin_path()
  pen.move_to((last.x + corners[0].x) / 2.0, (last.y + corners[0].y) / 2.0)
  for index, corner in corners {
    next = corners[(index + 1) % corners.size]
    pen.arc_to(corner.x, corner.y, next.x, next.y, radius)
  }

  pen.close_path()
}

pub fn stroke_with(pen: CanvasRenderingContext2D, color: Str, thickness: F64) {
  pen.stroke_style = color
  pen.line_width = thickness
  pen.stroke()
}

pub fn fill_with(pen: CanvasRenderingContext2D, color: Str) {
  pen.fill_style = color
  pen.fill()
}

pub fn fill_oval(
  pen: CanvasRenderingContext2D,
  x: F64,
  y: F64,
  radius_x: F64,
  radius_y: F64,
  color: Str,
) {
  pen.begin_path()
  pen.ellipse(x, y, radius_x, radius_y, 0, 0, tau)
  fill_with(pen, color)
}

pub data Lettering { size: F64, weight: Int, color: Str }

// Centers digits on a point. Browsers disagree about a font's middle, so this goes by the baseline.
pub fn write(pen: CanvasRenderingContext2D, text: Str, x: F64, y: F64, lettering: Lettering) {
  pen.font = "{lettering.weight} {lettering.size}px {typeface}"
  pen.text_align = :center
  pen.fill_style = lettering.color
  pen.fill_text(text, x, y + lettering.size * 0.36)
}
