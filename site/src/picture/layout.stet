// How the things in a cell fit together. Lengths are in hundredths of the cell, from its top left
// corner. From top to bottom there's the hoofprint, the small numbers in a hint's ring, and the
// marks.
import ../rules/grid { Width }
import ./outline { Point, cell_size }

pub data Frame { left: F64, top: F64, right: F64, bottom: F64 }

pub const center = cell_size / 2.0
pub const slab_inset = 3.5
pub const slab_radius = 13.0
pub const hoofprint_height = 28.0

pub const ring = Frame {
  left: 8.0,
  top: slab_inset + hoofprint_height + 1.5,
  right: cell_size - 8.0,
  bottom: 78.0,
}

pub const ring_radius = 6.0

pub const marks = Point { x: center, y: ring.bottom + 8.0 }

// A flagged cell keeps clear snow inside the ring, for its small numbers. Its small cross goes
// under the ring's right end, and its marks move left to make way.
pub const flag_snow = Frame {
  left: ring.left + 1.0,
  top: ring.top + 1.0,
  right: ring.right - 1.0,
  bottom: ring.bottom - 2.0,
}

pub const flag_cross = Frame {
  left: ring.right - 12.0,
  top: ring.bottom + 1.0,
  right: ring.right - 2.0,
  bottom: ring.bottom + 11.0,
}

pub const flag_marks = Point { ..marks, x: center - 7.0 }

// A small phone's board is 340 px wide, where this comes to over 11 px however many cells it has.
pub fn size_of_option(width: Width) -> F64 { max(17.5, 3.3 * F64(width)) }

// Each option has its own place, from thin to thick in reading order. More than four take two rows,
// which just fit in the ring.
pub fn place_of_option(option: Int, width: Width) -> Point {
  in_top_row = (width + 1) / 2
  middle = (ring.top + ring.bottom) / 2.0
  (first, last, y) = if width == 4 {
    (1, 4, middle + 0.5)
  } else if option <= in_top_row {
    (1, in_top_row, middle - 10.0)
  } else {
    (in_top_row + 1, Int(width), middle + 10.0)
  }

  Point { x: center + (F64(option) - F64(first + last) / 2.0) * 19.5, y }
}
