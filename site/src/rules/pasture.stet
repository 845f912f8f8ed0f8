// Makes the pastures. The same width, number and level always give the same one.
import random { Rng }
import ./grid { Cell, Width, all_cells }
import ./level { Level }
import ./median { median }
import ./notes { first_notes }
import ./proofs/gentle_falls_short { gentle_hints_never_finish }
import ./proofs/never_stuck { hints_never_run_out }
import ./puzzle { Patch, Puzzle }
import ./solver { follow_hints, has_only_answer, needs_hard_step, solve }
import ./terrain { random_crust, random_outlines }

const drafts_per_pasture = 6

// Added to the width, this gives a hard pasture other snow than the gentle one of its number.
const hard_seed = 100

pub type Pasture {
  pub readonly puzzle: Puzzle,
  pub readonly answer: List<Int>,
  pub readonly level: Level,
}
  claim has_only_answer(@puzzle, @answer)
  claim hints_never_run_out(@puzzle, @answer, @level)
  claim if @level == :hard { gentle_hints_never_finish(@puzzle) }

// Returns none unless this level's hints can solve the puzzle, and a gentler level's can't.
pub fn Pasture.of(take puzzle: Puzzle, level: Level) -> Pasture? {
  answer = try solve(puzzle, level)
  if level == :hard {
    if not needs_hard_step(puzzle) { return none }
    proof gentle_falls_short.one_dead_end_stops_every_run(puzzle, answer)
  }

  Pasture { puzzle, answer, level }
}

pub fn numbered(width: Width, number: Int, level: Level = :gentle) -> Pasture {
  claim result.level == level

  // This repeats `fewest_hard_steps` on purpose, so that a slip in that table can't change both.
  claim if level == :hard { hard_steps(result.puzzle) >= [1, 2, 3, 3][width - 4] }

  puzzle = if level == :hard { hard_puzzle(width, number) } else { gentle_puzzle(width, number) }
  Pasture.of(puzzle, level) else panic("a draft can be solved")
}

fn gentle_puzzle(width: Width, number: Int) -> Puzzle {
  var rng = random.stream(width, number)
  drafts = List.filled_by(drafts_per_pasture, _ => draft(width, :gentle, edit rng))
  copy drafts.max_by(interest) else panic("there are drafts")
}

// In every size, about one draft in three is hard enough, or more.
fn hard_puzzle(width: Width, number: Int) -> Puzzle {
  var rng = random.stream(hard_seed + width, number)
  loop {
    puzzle = draft(width, :hard, edit rng)
    if hard_steps(puzzle) >= fewest_hard_steps(width) { return puzzle }
  }
}

table fewest_hard_steps(width: Int) -> Int {
  4    => 1
  5    => 2
  else => 3
}

// How many hard steps a player meets by following the hints from the givens, in their usual order.
pub fn hard_steps(puzzle: Puzzle) -> Int {
  var notes = first_notes(puzzle)
  follow_hints(puzzle, edit notes, :hard).count(hint => hint.level() == :hard)
}

// The best puzzles give little away, and often have the player count across a threshold.
fn interest(puzzle: Puzzle) -> Int {
  var notes = first_notes(puzzle)
  forcings = follow_hints(puzzle, edit notes, :gentle).count(hint => hint is :force(_))
  forcings - puzzle.givens.count(given => given is not none)
}

fn draft(width: Width, level: Level, edit rng: Rng) -> Puzzle {
  crust = random_crust(width, edit rng)
  patches = random_outlines(width, edit rng)
    .map(cells => Patch { cells, hoofprint: median(cells.map(cell => crust[cell])) })
  blank = Puzzle { width, patches, givens: List.filled(crust.size, none) }

  var order = all_cells(width)
  rng.shuffle(edit order)
  var given = enough_givens(blank, crust, order, level)

  // A later given often makes an earlier one needless.
  for cell in copy given {
    others = given.filter(other => other != cell)
    if solve(showing(blank, crust, others), level) is not none { given = others }
  }

  showing(blank, crust, given)
}

// Follows the hints, and gives away the next empty cell in `order` whenever they run out.
fn enough_givens(blank: Puzzle, crust: [Int], order: [Cell], level: Level) -> List<Cell> {
  var notes = first_notes(blank), given = List<Cell>()
  for cell in order {
    if notes[cell].written is not none { continue }
    given.push(cell)
    notes[cell].written = crust[cell]
    follow_hints(blank, edit notes, level)
  }

  given
}

fn showing(blank: Puzzle, crust: [Int], given: [Cell]) -> Puzzle {
  Puzzle {
    ..blank,
    givens: List.filled_by(crust.size, cell => if given.has(cell) { crust[cell] } else { none }),
  }
}
