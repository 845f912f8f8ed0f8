// The steps of reasoning that the page can offer, and what following one does.
import ./grid { Cell, Line, Width, all_lines }
import ./level { Level }
import ./median { Side, Threshold, side_of }
import ./notes { Note, agree_with, all_options }
import ./puzzle { Patch, Puzzle }
import ./tally { count_up }

part hint_conditions

// Why a number has to go in a cell.
pub type Reason = last_option | only_place_in(Line) | only_place_for_hoofprint(Patch)

pub data Placing { cell: Cell, thickness: Int, reason: Reason }

// A line has to have this thickness in one of `places`.
pub data Need { line: Line, thickness: Int, places: List<Cell> }

// `cells` are in the patch, and have to be on its hoofprint's side of the threshold.
pub data Forcing { patch: Patch, threshold: Threshold, side: Side, cells: List<Cell> }

// The patch can only have its hoofprint's value in `line`, so that's struck from `cells`, which are
// in the line and outside the patch.
pub data Confining { patch: Patch, line: Line, cells: List<Cell> }

pub type Hint =
  | place(Placing)
  // The patch has no room left on the other side of the threshold.
  | force(Forcing)
  | confine(Confining)
  // The patch has room for one more on the other side, and a line needs it.
  | spoken_for(Forcing, Need)

// The cells that following the hint would change.
pub fn Hint.cells(self) -> List<Cell> {
  match self {
    :place(placing) => [placing.cell]
    :force(forcing) | :spoken_for(forcing, _) => forcing.cells
    :confine(confining) => confining.cells
  }
}

// The marks that following the hint would make, if it makes any.
pub fn Hint.forcing(self) -> Forcing? {
  if self is :force(forcing) | :spoken_for(forcing, _) { forcing } else { none }
}

// The level of pasture that may call for this kind of step.
pub fn Hint.level(self) -> Level {
  match self {
    :place(_) | :force(_) => :gentle
    :confine(_) | :spoken_for(_, _) => :hard
  }
}

pub fn Hint.apply(self, edit notes: [Note]) {
  claim every crust: List<Int> {
    if agree_with(old notes, crust) and @is_true_of(crust) { agree_with(notes, crust) }
  }

  claim every cell in 0..notes.size { notes[cell] == @effect_on(cell, old notes[cell]) }

  match self {
    :place(placing) => notes[placing.cell].written = placing.thickness
    :force(forcing) | :spoken_for(forcing, _) => {
      for done, cell in forcing.cells {
        invariant every other in 0..notes.size {
          notes[other]
            == if forcing.cells[..done].has(other) {
              (old notes)[other].marked(forcing.side, forcing.threshold)
            } else {
              (old notes)[other]
            }
        }

        notes[cell] = notes[cell].marked(forcing.side, forcing.threshold)
      }
    }
    :confine(confining) => {
      for done, cell in confining.cells {
        invariant every other in 0..notes.size {
          notes[other]
            == if confining.cells[..done].has(other) {
              (old notes)[other].with_strike(confining.patch.hoofprint, true)
            } else {
              (old notes)[other]
            }
        }

        notes[cell] = notes[cell].with_strike(confining.patch.hoofprint, true)
      }
    }
  }
}

// What a cell's note is to be once the hint has been followed.
pub spec fn Hint.effect_on(self, cell: Cell, note: Note) -> Note {
  match self {
    :place(placing) if cell == placing.cell => Note { ..note, written: placing.thickness }
    :force(forcing) | :spoken_for(forcing, _) if forcing.cells.has(cell) =>
      note.marked(forcing.side, forcing.threshold)
    :confine(confining) if confining.cells.has(cell) =>
      note.with_strike(confining.patch.hoofprint, true)
    else => note
  }
}

pub spec fn Hint.is_true_of(self, crust: [Int]) -> Bool {
  match self {
    :place(placing) => 0 <= placing.cell < crust.size and crust[placing.cell] == placing.thickness
    :force(forcing) | :spoken_for(forcing, _) => every cell in forcing.cells {
      0 <= cell < crust.size and side_of(crust[cell], forcing.threshold) == forcing.side
    }
    :confine(confining) => every cell in confining.cells {
      0 <= cell < crust.size and crust[cell] != confining.patch.hoofprint
    }
  }
}

// Where to look for a gentle step. It's enough that the step changes one cell there.
pub type Area = anywhere | among(List<Cell>)

pub fn Area.has(self, cell: Cell) -> Bool {
  match self {
    :anywhere => true
    :among(cells) => cells.has(cell)
  }
}

pub fn Area.has_any(self, cells: [Cell]) -> Bool { cells.any(cell => @has(cell)) }

pub spec fn Hint.reaches(self, area: Area) -> Bool {
  match self {
    :place(placing) => area.has(placing.cell)
    :force(forcing) | :spoken_for(forcing, _) => area.has_any(forcing.cells)
    :confine(confining) => area.has_any(confining.cells)
  }
}
