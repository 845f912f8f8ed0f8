// What the player has put down in each cell, and which thicknesses that leaves open.
import json { Json }
import ./grid { Cell, Line, Width, column_of, row_of, share_a_line, thicknesses }
import ./median { Side, Threshold, side_of }
import ./puzzle { Puzzle, never_repeats }

const thinnest = 1
const thickest = 7

// Marking a cell thinner lowers `most`, and marking it thicker raises `least`. A written number
// hides the marks and the strikes, which count again if it's erased.
pub data Note {
  written: Int? = none,
  least: Int = thinnest,
  most: Int = thickest,
  struck: List<Int> = [],
}

// Most notes have no strikes, and an empty list in each could overfill the browser's storage.
Note is Json { omits_defaults = true }

pub fn Note.allows(self, thickness: Int) -> Bool {
  if @written is some(number) { return thickness == number }
  @least <= thickness <= @most and not @struck.has(thickness)
}

pub spec fn Note.marks_allow(self, thickness: Int) -> Bool { @least <= thickness <= @most }

spec fn Note.leaves_some(self, side: Side, threshold: Threshold) -> Bool {
  any thickness in thinnest..=thickest {
    side_of(thickness, threshold) == side and @marks_allow(thickness)
  }
}

// A tighter mark on the same side stays. A mark on the other side goes if the two contradict.
pub fn Note.marked(self, side: Side, threshold: Threshold) -> Note {
  claim result.written == @written and result.struck == @struck
  claim every thickness in thinnest..=thickest {
    if side_of(thickness, threshold) == side {
      not @marks_allow(thickness) or result.marks_allow(thickness)
    } else {
      not result.marks_allow(thickness)
    }
  }

  // Nothing that was ruled out comes back, unless the marks left nothing on this side.
  claim if @leaves_some(side, threshold) {
    every thickness in thinnest..=thickest {
      if result.marks_allow(thickness) { @marks_allow(thickness) }
    }
  }

  match side {
    :thinner => Note {
      ..self,
      least: if @least > threshold { thinnest } else { @least },
      most: min(@most, threshold),
    }
    :thicker => Note {
      ..self,
      least: max(@least, threshold + 1),
      most: if @most <= threshold { thickest } else { @most },
    }
  }
}

pub fn Note.has_mark(self, side: Side, threshold: Threshold) -> Bool {
  if side == :thinner { @most == threshold } else { @least == threshold + 1 }
}

// Making the same mark twice takes it off again.
pub fn Note.toggled(self, side: Side, threshold: Threshold) -> Note {
  claim result.written == @written and result.struck == @struck
  claim if not @has_mark(side, threshold) { result == @marked(side, threshold) }
  claim if Note {}.marked(side, threshold) == self { result == Note {} }

  // Taking a mark off leaves the one on the other side.
  claim if @has_mark(side, threshold) {
    every other: Threshold {
      not result.has_mark(side, other)
        and result.has_mark(side.opposite(), other) == @has_mark(side.opposite(), other)
    }
  }

  if @has_mark(side, threshold) { @unmarked(side) } else { @marked(side, threshold) }
}

fn Note.unmarked(self, side: Side) -> Note {
  if side == :thinner { Note { ..self, most: thickest } } else { Note { ..self, least: thinnest } }
}

// The struck numbers, from thin to thick.
pub fn Note.strikes(self, width: Width) -> List<Int> {
  thicknesses(width).filter(number => @struck.has(number))
}

// Strikes a number out, or restores it.
pub fn Note.with_strike(self, number: Int, is_struck: Bool) -> Note {
  claim never panics
  claim result == Note { ..self, struck: result.struck }
  claim every other in thinnest..=thickest {
    result.struck.has(other) == if other == number { is_struck } else { @struck.has(other) }
  }

  if @struck.has(number) == is_struck { return self }
  struck = thicknesses(thickest)
    .filter(other => if other == number { is_struck } else { @struck.has(other) })
  Note { ..self, struck }
}

// The part of a note that's wrong.
pub type Mistake = number(Int) | mark(Side) | strike(Int)

pub fn Note.mistake(self, truth: Int) -> Mistake? {
  claim (result is none) == @allows(truth)
  claim if result is some(:number(number)) { @written == number }
  claim if result is some(:mark(side)) {
    @written is none and every threshold: Threshold {
      if @has_mark(side, threshold) { side_of(truth, threshold) != side }
    }
  }

  // A wrong number comes first, and then a wrong mark.
  claim if result is some(:strike(number)) {
    @written is none and @marks_allow(truth) and number == truth and @struck.has(truth)
  }

  if @allows(truth) { return none }
  if @written is some(number) { return :number(number) }
  if @least <= truth <= @most { return :strike(truth) }
  :mark(if truth < @least { :thicker } else { :thinner })
}

pub fn Note.without(self, mistake: Mistake) -> Note {
  claim result.written == if mistake is :number(_) { none } else { @written }
  claim every side: Side {
    every threshold: Threshold {
      result.has_mark(side, threshold) == (@has_mark(side, threshold) and mistake != :mark(side))
    }
  }

  claim every number in thinnest..=thickest {
    result.struck.has(number) == (@struck.has(number) and mistake != :strike(number))
  }

  match mistake {
    :number(_) => Note { ..self, written: none }
    :mark(side) => @unmarked(side)
    :strike(number) => @with_strike(number, false)
  }
}

pub fn first_notes(puzzle: Puzzle) -> List<Note> {
  puzzle.givens.map(given => Note { written: given })
}

pub fn keeps_givens(notes: [Note], puzzle: Puzzle) -> Bool {
  notes.size == puzzle.givens.size
    and grid.all_cells(puzzle.width)
      .all(cell => puzzle.givens[cell] is none or notes[cell].written == puzzle.givens[cell])
}

// The thicknesses that a cell could still have, going by its own note and by the numbers in its row
// and column. The hoofprints are left for the player to reason about.
pub fn options_at(cell: Cell, notes: [Note], width: Width) -> List<Int> {
  require notes.size == width * width, 0 <= cell < notes.size
  claim never panics
  claim every thickness: Int {
    result.has(thickness) == could_be(thickness, cell, notes, width)
  }

  claim every at in 1..result.size { result[at - 1] < result[at] }

  note = notes[cell]
  if note.written is some(number) { return [number] }

  row = row_of(cell, width).cells(width)
  column = column_of(cell, width).cells(width)
  proof grid.lines_hold_their_cells(cell, width)
  prove every thickness in 1..=width { thicknesses(width)[thickness - 1] == thickness }
  thicknesses(width).filter(thickness => {
    note.allows(thickness)
      and not is_written(thickness, row, notes)
      and not is_written(thickness, column, notes)
  })
}

pub spec fn could_be(thickness: Int, cell: Cell, notes: [Note], width: Width) -> Bool {
  if notes[cell].written is some(number) { return thickness == number }
  if notes[cell].struck.has(thickness) { return false }
  1 <= thickness <= width and notes[cell].marks_allow(thickness) and every other in 0..notes.size {
    if share_a_line(cell, other, width) { notes[other].written != thickness }
  }
}

fn is_written(thickness: Int, cells: [Cell], notes: [Note]) -> Bool {
  cells.any(cell => notes[cell].written == thickness)
}

pub fn all_options(notes: [Note], width: Width) -> List<List<Int>> {
  require notes.size == width * width
  claim never panics

  List.filled_by(notes.size, cell => options_at(cell, notes, width))
}

// The side of the threshold that all of a cell's options are on, or none if it's undecided.
pub fn tint(options: [Int], threshold: Threshold) -> Side? {
  claim every side: Side {
    (result == side)
      == (options.size > 0 and every option in options { side_of(option, threshold) == side })
  }

  side = side_of(try options.first(), threshold)
  if options.all(option => side_of(option, threshold) == side) { side } else { none }
}

// Whether none of the notes is wrong about `crust`.
pub spec fn agree_with(notes: [Note], crust: [Int]) -> Bool {
  notes.size == crust.size and every cell in 0..crust.size { notes[cell].allows(crust[cell]) }
}

pub spec fn is_true_to(notes: [Note], puzzle: Puzzle, crust: [Int]) -> Bool {
  puzzle.is_solved_by(crust) and agree_with(notes, crust)
}

// Unless the player has made a mistake, a cell's real thickness is among its options, and so its
// tint never misleads.
pub proof fn options_hold_the_truth(puzzle: Puzzle, notes: [Note], crust: [Int], cell: Cell) {
  require is_true_to(notes, puzzle, crust), 0 <= cell < notes.size
  claim options_at(cell, notes, puzzle.width).has(crust[cell])
  claim every threshold: Threshold {
    tint(options_at(cell, notes, puzzle.width), threshold)
      != side_of(crust[cell], threshold).opposite()
  }

  width = puzzle.width
  grid.lines_cross_at(cell, width)
  if notes[cell].written is none {
    is_not_written_elsewhere(puzzle, notes, crust, row_of(cell, width), cell)

    // The same goes for the column.
    is_not_written_elsewhere(puzzle, notes, crust, column_of(cell, width), cell)
    prove thicknesses(width)[crust[cell] - 1] == crust[cell]
  }
}

proof fn is_not_written_elsewhere(
  puzzle: Puzzle,
  notes: [Note],
  crust: [Int],
  line: Line,
  cell: Cell,
) {
  require is_true_to(notes, puzzle, crust), grid.all_lines(puzzle.width).has(line)
  require line.cells(puzzle.width).has(cell), 0 <= cell < notes.size, notes[cell].written is none
  claim not is_written(crust[cell], line.cells(puzzle.width), notes)

  never_repeats(puzzle, crust, line, cell)
}
