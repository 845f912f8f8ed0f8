// The polar night behind the herd. The picture is 200 high, and as wide as the window makes it.
import browser
import random
import ./pen { fill_oval, fill_with, fresh_pen }

const height = 200.0

// This matches the page's background, so that the snow runs on below the canvas.
const snowfield = "#d3e0f3"

pub fn paint(canvas: HTMLCanvasElement, seconds: F64) {
  width = height * F64(canvas.client_width) / F64(max(canvas.client_height, 1))
  pen = fresh_pen(canvas, width) else return
  pen.fill_style = fade(pen, 0.0, 160.0, ["#0a1230", "#14265a", "#35508f", "#d9a5b0"])
  pen.fill_rect(0, 0, width, height)

  paint_stars(pen, width, seconds)
  paint_aurora(pen, width, seconds, hem: 84.0)
  paint_aurora(pen, width, seconds + 40.0, hem: 58.0)
  paint_ridge(pen, width, Ridge { level: 134.0, rise: 15.0, span: 95.0 }, ["#8fa3d6", "#586fae"])
  paint_ridge(pen, width, Ridge { level: 150.0, rise: 8.0, span: 150.0 }, ["#b2c3e8", "#8ca3d4"])
  paint_spruces(pen, width)
  paint_ridge(pen, width, Ridge { level: 167.0, rise: 2.5, span: 120.0 }, ["#eef4fd", snowfield])
}

fn fade(pen: CanvasRenderingContext2D, top: F64, bottom: F64, colors: [Str]) -> CanvasGradient {
  gradient = pen.create_linear_gradient(0, top, 0, bottom)
  for index, color in colors {
    gradient.add_color_stop(F64(index) / F64(colors.size - 1), color)
  }

  gradient
}

// A wave that stays near -1 to 1, and doesn't visibly repeat.
fn ripple(at: F64) -> F64 {
  0.6 * at.sin() + 0.3 * (at * 2.3 + 1.0).sin() + 0.12 * (at * 5.1).sin()
}

fn paint_stars(pen: CanvasRenderingContext2D, width: F64, seconds: F64) {
  var rng = random.new(1), x = 0.0
  while x < width {
    x += rng.float() * 22.0
    (y, radius) = (rng.float() * 115.0, 0.4 + rng.float() * 0.7)
    fill_oval(pen, x, y, radius, radius, "rgb(255 255 255 / {0.6 + 0.3 * (seconds + x).sin()})")
  }
}

// A curtain of thin rays, which all stretch the same gradient.
fn paint_aurora(pen: CanvasRenderingContext2D, width: F64, seconds: F64, hem: F64) {
  pen.save()
  pen.global_composite_operation = :lighter
  pen.fill_style =
    fade(pen, -1.0, 0.0, ["#8a4be000", "#6a6be030", "#2fc9b050", "#3df0a0a0", "#3df0a000"])
  var x = 0.0
  while x < width {
    strength = 0.5 + 0.45 * ripple(x / 210.0 - seconds * 0.11)
    pen.save()
    pen.global_alpha = strength * (0.2 + 0.05 * ripple(x / 11.0 + seconds * 0.6))
    pen.translate(x, hem + 24.0 * ripple(x / 170.0 + seconds * 0.07))
    pen.scale(1, 45.0 + 45.0 * strength)
    pen.fill_rect(-6, -1, 12, 1)
    pen.restore()
    x += 4.0
  }

  pen.restore()
}

data Ridge { level: F64, rise: F64, span: F64 }

fn paint_ridge(pen: CanvasRenderingContext2D, width: F64, ridge: Ridge, colors: [Str]) {
  pen.begin_path()
  pen.move_to(0, height + 1.0)
  var x = 0.0
  while x < width + 6.0 {
    pen.line_to(x, ridge.level - ridge.rise * ripple(x / ridge.span + ridge.level))
    x += 6.0
  }

  pen.line_to(x, height + 1.0)
  pen.fill_style = fade(pen, ridge.level - ridge.rise, ridge.level + 28.0, colors)
  pen.fill()
}

// They grow in stands, with open snow between.
fn paint_spruces(pen: CanvasRenderingContext2D, width: F64) {
  var rng = random.new(2), x = 0.0
  pen.begin_path()
  while x < width {
    x += 5.0 + rng.float() * 11.0
    tall = (10.0 + rng.float() * 12.0) * (0.7 + ripple(x / 70.0))
    if tall < 12.0 { continue }
    for tier in [0.0, 0.25, 0.5] {
      (base, reach) = (169.0 - tall * tier, tall * (0.22 - tier * 0.18))
      pen.move_to(x - reach, base)
      pen.line_to(x, base - tall * 0.55)
      pen.line_to(x + reach, base)
    }
  }

  fill_with(pen, "#41588f")
}
