// Paints one reindeer from the side. It faces right, and stands on the origin.
import browser
import ./pen { fill_oval }

// `stride` is how far through a step the legs are, in radians. The others run from 0 to 1.
pub data Pose { stride: F64 = 0.0, pace: F64 = 0.0, stoop: F64 = 0.0, pawing: F64 = 0.0 }

// How far in front of the origin the muzzle meets the ground when it stoops.
pub const reach = 36.0

data Coat { body: Str, shade: Str, mane: Str }

const coats = [
  Coat { body: "#7d5f49", shade: "#54402f", mane: "#eadfcd" },
  Coat { body: "#5f4b3f", shade: "#3f3028", mane: "#d6c7b2" },
  Coat { body: "#9c8268", shade: "#6d5742", mane: "#f4ecdd" },
]

const body_shape = "M-31-42C-31-52-18-53-6-51C4-50 10-57 20-53C29-50 29-37 24-30C19-24 8-25-2-25C-12-25-16-28-22-27C-29-27-32-35-31-42Z"

const neck_shape =
  "M-9-9C0-10 9-16 14-21L25-10C22-2 20 8 13 14L11 10L7 15L5 11L0 14C-8 10-12 0-9-9Z"

const head_shape = "M-6-3C-4-8 4-8 9-5L19-2C23 0 22 6 18 6.5C10 7 3 8-2 7C-6 5-7 1-6-3ZM-3-4C-8-5-12-8-13-11C-8-11-3-9-1-6Z"
const antler_shape = "M1-6C-4-13-12-18-10-27C-9-33-3-37 3-38M0-8C4-12 8-13 12-13M8-13L10-17M-5-14C-2-19 2-21 5-24M-10-24L-15-27M-8-32L-8-38M-3-36L-1-42"

pub fn paint(pen: CanvasRenderingContext2D, pose: Pose, number: Int) {
  coat = coats[number % coats.size]
  swing = 0.5 * pose.pace * pose.stride.sin()
  fill_oval(pen, 0.0, 0.0, 32.0, 4.0, "rgb(27 42 74 / 0.2)")

  paint_leg(pen, -17.0, swing, 0.0, coat.shade)
  paint_leg(pen, 12.0, -swing, 0.0, coat.shade)
  paint_leg(pen, -23.0, -swing, 0.0, coat.body)
  paint_leg(pen, 17.0, swing - 1.1 * pose.pawing, 1.2 * pose.pawing, coat.body)
  fill_oval(pen, -31.0, -46.0, 4.5, 3.5, coat.mane)
  fill_shape(pen, body_shape, coat.body)
  paint_neck_and_head(pen, pose.stoop, coat)
}

fn paint_leg(pen: CanvasRenderingContext2D, x: F64, angle: F64, bend: F64, color: Str) {
  pen.save()
  pen.translate(x, -33)
  pen.rotate(angle)
  fill_shape(pen, "M-6-4H6L2.5 18H-2.5Z", color)
  pen.translate(0, 17)
  pen.rotate(bend + angle.abs() * 0.4)
  fill_shape(pen, "M-2.5-1H2.5L1.8 14H-1.8Z", color)
  fill_shape(pen, "M-2 12.5H2L4.5 16.5H-2.5Z", "#2b211c")
  pen.restore()
}

fn paint_neck_and_head(pen: CanvasRenderingContext2D, stoop: F64, coat: Coat) {
  pen.save()
  pen.translate(18, -43)
  pen.rotate(1.6 * stoop)
  fill_shape(pen, neck_shape, coat.mane)
  pen.translate(20, -15)
  pen.rotate(0.1 - 0.55 * stoop)

  pen.line_width = 2.2
  for (offset, color) in [(4.0, "#a88f69"), (-4.0, "#cdb387")] {
    pen.translate(offset, 0)
    pen.stroke_style = color
    pen.stroke(Path2D(antler_shape))
  }

  fill_shape(pen, head_shape, coat.body)
  fill_oval(pen, 19.0, 2.5, 3.4, 4.0, coat.shade)
  fill_oval(pen, 6.0, -1.5, 1.3, 1.3, "#17110d")
  pen.restore()
}

fn fill_shape(pen: CanvasRenderingContext2D, shape: Str, color: Str) {
  pen.fill_style = color
  pen.fill(Path2D(shape), :nonzero)
}
