// Where each reindeer is, and what it's doing. Here the board is always 600 across, and the herd
// waits above its top edge.
import math
import ../rules/grid { Cell, Width }
import ./outline { Point }
import ./reindeer { Pose }

pub const board_size = 600.0

// These are in seconds.
const turn_gap = 0.3
const walk_time = 2.4
const dig_time = 2.0

// `facing` is 1 for right and -1 for left.
pub data Deer { number: Int, at: Point, facing: F64, scale: F64, pose: Pose }

// `depth` runs from 0 to 1.
pub data Hole { at: Point, radius: F64, depth: F64, is_being_dug: Bool }

pub data Herd { deer: List<Deer>, holes: List<Hole> = [] }

// There's one reindeer for each column.
pub fn waiting(width: Width, clock: F64) -> Herd {
  Herd { deer: List.filled_by(width, number => at_home(number, width, clock)) }
}

// The herd so many seconds after it set off for `spots`, which are in different columns.
pub fn digging(spots: [Cell], width: Width, seconds: F64) -> Herd {
  var herd = Herd { deer: [] }
  for turn, spot in spots {
    // Each comes from half a board away, so that it's seen to walk, and ends up facing outward.
    home = at_home((spot + width / 2) % width, width, 0.0)
    elapsed = seconds - F64(turn) * turn_gap
    hole = hole_at(spot, width, elapsed)
    herd.deer.push(heading_for(hole, home, elapsed))
    herd.holes.push(hole)
  }

  herd.deer.sort_with((a, b) => a.at.y < b.at.y)
  herd
}

// How long it takes until the last reindeer is eating.
pub fn time_to_settle(width: Width) -> F64 { F64(width) * turn_gap + walk_time + dig_time }

fn at_home(number: Int, width: Width, clock: F64) -> Deer {
  x = (F64(number) + 0.5) * board_size / F64(width)

  // Now and then it noses at the snow, finds nothing, and looks up again.
  stoop = eased((clock * 0.45 + F64(number) * 2.4).sin() * 5.0 - 3.2)
  Deer {
    number,
    at: Point { x, y: if number % 2 == 0 { -9.0 } else { -15.0 } },
    facing: if number < (width + 1) / 2 { 1.0 } else { -1.0 },
    scale: if width < 6 { 0.95 } else { 0.8 },
    pose: Pose { stoop },
  }
}

fn hole_at(spot: Cell, width: Width, elapsed: F64) -> Hole {
  cell = board_size / F64(width)
  Hole {
    at: Point { x: (F64(spot % width) + 0.5) * cell, y: (F64(spot / width) + 0.66) * cell },
    radius: cell * 0.38,
    depth: eased((elapsed - walk_time) / dig_time),
    is_being_dug: walk_time < elapsed < walk_time + dig_time,
  }
}

fn heading_for(hole: Hole, home: Deer, elapsed: F64) -> Deer {
  facing = if hole.at.x > home.at.x { 1.0 } else { -1.0 }
  scale = 0.35 + hole.radius / 60.0
  stand = Point {
    x: hole.at.x - facing * (reindeer.reach * scale + hole.radius * 0.3),
    y: hole.at.y + 4.0,
  }

  gone = eased(elapsed / walk_time)
  Deer {
    number: home.number,
    at: Point { x: between(home.at.x, stand.x, gone), y: between(home.at.y, stand.y, gone) },
    facing,
    scale: between(home.scale, scale, gone),
    pose: pose_after(elapsed),
  }
}

fn pose_after(elapsed: F64) -> Pose {
  if elapsed < walk_time {
    return Pose { stride: elapsed * 13.0, pace: eased(min(elapsed, walk_time - elapsed) * 3.0) }
  }

  dug = elapsed - walk_time
  if dug < dig_time {
    return Pose {
      stoop: 0.6 * eased(dug * 2.0),
      pawing: (dug / dig_time * 5.0 * math.pi).sin().abs(),
    }
  }

  eaten = dug - dig_time
  Pose { stoop: between(0.6, 0.96 + 0.04 * (eaten * 5.0).sin(), eased(eaten * 2.0)) }
}

fn between(from: F64, to: F64, part: F64) -> F64 { from + (to - from) * part }

// Goes smoothly from 0 to 1, and stays there.
fn eased(progress: F64) -> F64 {
  part = progress.clamp(0.0, 1.0)
  part * part * (3.0 - 2.0 * part)
}
