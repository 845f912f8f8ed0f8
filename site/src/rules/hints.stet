// The steps of reasoning that the page can offer. None of them looks at the answer.
import ./grid { Cell, Line, Width, all_cells, all_lines, thicknesses }
import ./level { Level }
import ./median { Side, Threshold, side_of }
import ./notes { Note, agree_with, all_options }
import ./puzzle { Patch, Puzzle }
import ./tally { Tally, count_up }

// Why a number has to go in a cell.
pub type Reason = last_option | only_place_in(Line) | only_place_for_hoofprint(Patch)

pub data Placing { cell: Cell, thickness: Int, reason: Reason }

// A line has to have this thickness in one of `places`.
pub data Need { line: Line, thickness: Int, places: List<Cell> }

// `cells` are in the patch, and have to be on its hoofprint's side of the threshold.
pub data Forcing { patch: Patch, threshold: Threshold, side: Side, cells: List<Cell> }

// The patch can only have its hoofprint's value in `line`, so that's struck from `cells`, which are
// in the line and outside the patch.
pub data Confining { patch: Patch, line: Line, cells: List<Cell> }

pub type Hint =
  | place(Placing)
  // The patch has no room left on the other side of the threshold.
  | force(Forcing)
  | confine(Confining)
  // The patch has room for one more on the other side, and a line needs it.
  | spoken_for(Forcing, Need)

// The cells that following the hint would change.
pub fn Hint.cells(self) -> List<Cell> {
  match self {
    :place(placing) => [placing.cell]
    :force(forcing) | :spoken_for(forcing, _) => forcing.cells
    :confine(confining) => confining.cells
  }
}

// The marks that following the hint would make, if it makes any.
pub fn Hint.forcing(self) -> Forcing? {
  if self is :force(forcing) | :spoken_for(forcing, _) { forcing } else { none }
}

// The level of pasture that may call for this kind of step.
pub fn Hint.level(self) -> Level {
  match self {
    :place(_) | :force(_) => :gentle
    :confine(_) | :spoken_for(_, _) => :hard
  }
}

// Where to look for a gentle step. It's enough that the step changes one cell there.
pub type Area = anywhere | among(List<Cell>)

pub fn Area.has(self, cell: Cell) -> Bool {
  match self {
    :anywhere => true
    :among(cells) => cells.has(cell)
  }
}

pub fn Area.has_any(self, cells: [Cell]) -> Bool { cells.any(cell => @has(cell)) }

// Finds the simplest step that follows from the notes, and that's no harder than `level`.
pub fn next_hint(puzzle: Puzzle, notes: [Note], level: Level) -> Hint? {
  require notes.size == puzzle.givens.size
  claim if result is some(hint) {
    hint.is_offered(puzzle, notes, level) and hint.is_in_turn(puzzle, notes)
  }

  claim if result is none { leaves_no_hint(puzzle, notes, level) }

  options = all_options(notes, puzzle.width)
  if find_gentle_hint(puzzle, notes, options, :anywhere) is some(hint) { return hint }
  if level == :gentle { return none }
  if find_confined(puzzle, options) is some(confining) { return :confine(confining) }
  (forcing, need) = try find_spoken_for(puzzle, options)
  :spoken_for(forcing, need)
}

// Finds the first gentle step that changes a cell of the area.
pub fn gentle_hint_in(area: Area, puzzle: Puzzle, notes: [Note]) -> Hint? {
  require notes.size == puzzle.givens.size
  claim if result is some(hint) {
    hint.is_offered(puzzle, notes, :gentle) and hint.reaches(area)
  }

  claim if result is none {
    every hint: Hint {
      if hint.is_offered(puzzle, notes, :gentle) { not hint.reaches(area) }
    }
  }

  find_gentle_hint(puzzle, notes, all_options(notes, puzzle.width), area)
}

fn find_gentle_hint(puzzle: Puzzle, notes: [Note], options: [List<Int>], area: Area) -> Hint? {
  require notes.size == puzzle.givens.size, options.size == notes.size
  claim if result is some(hint) {
    hint.level() == :gentle
      and hint.is_justified(puzzle, options)
      and hint.is_new(notes)
      and hint.reaches(area)
  }

  claim if result is none {
    every hint: Hint {
      if hint.level() == :gentle and hint.is_justified(puzzle, options) {
        not (hint.is_new(notes) and hint.reaches(area))
      }
    }
  }

  if find_last_option(puzzle, notes, options, area) is some(placing) { return :place(placing) }
  if find_full_patch(puzzle, options, area) is some(forcing) { return :force(forcing) }
  if find_place_for_hoofprint(puzzle, notes, options, area) is some(placing) {
    return :place(placing)
  }

  if find_place_in_line(puzzle, notes, options, area) is some(placing) { return :place(placing) }

  prove every hint: Hint {
    if hint.level() == :gentle and hint.is_justified(puzzle, options) {
      not (hint.is_new(notes) and hint.reaches(area))
    }
  } by {
    match hint {
      :confine(_) | :spoken_for(_, _) => {}
      :force(forcing) => {
        if forcing.cells.first_where(it => area.has(it)) is some(cell) {
          prove count_up(forcing.patch, options, forcing.threshold).undecided.has(cell)
        }
      }
      :place(placing) => match placing.reason {
        :last_option => {}
        :only_place_in(line) => {
          prove has_nothing_to_place(
            placing.thickness,
            line.cells(puzzle.width),
            notes,
            options,
            area,
          )
        }
        :only_place_for_hoofprint(patch) => {
          prove has_nothing_to_place(patch.hoofprint, patch.cells, notes, options, area)
        }
      }
    }
  }

  none
}

fn find_last_option(puzzle: Puzzle, notes: [Note], options: [List<Int>], area: Area) -> Placing? {
  claim if result is some(placing) {
    placing.is_justified(puzzle, options) and placing.is_new(notes) and area.has(placing.cell)
  }

  claim if result is none {
    every cell in 0..puzzle.givens.size {
      notes[cell].written is not none or options[cell].size != 1 or not area.has(cell)
    }
  }

  for cell in 0..puzzle.givens.size {
    if notes[cell].written is none and options[cell] is [thickness] and area.has(cell) {
      return Placing { cell, thickness, reason: :last_option }
    }
  }

  none
}

fn find_full_patch(puzzle: Puzzle, options: [List<Int>], area: Area) -> Forcing? {
  require options.size == puzzle.givens.size
  claim if result is some(forcing) {
    forcing.is_justified(puzzle, options) and area.has_any(forcing.cells)
  }

  claim if result is none {
    every patch in puzzle.patches {
      every threshold in patch.telling_thresholds() {
        not is_full_and_undecided(patch, options, threshold, area)
      }
    }
  }

  for patch in puzzle.patches {
    for threshold in patch.telling_thresholds() {
      tally = count_up(patch, options, threshold)
      if tally.room_left() == 0 and area.has_any(tally.undecided) {
        return Forcing { patch, threshold, side: tally.side, cells: tally.undecided }
      }
    }
  }

  none
}

fn find_place_for_hoofprint(
  puzzle: Puzzle,
  notes: [Note],
  options: [List<Int>],
  area: Area,
) -> Placing? {
  claim if result is some(placing) {
    placing.is_justified(puzzle, options) and placing.is_new(notes) and area.has(placing.cell)
  }

  claim if result is none {
    every patch in puzzle.patches {
      has_nothing_to_place(patch.hoofprint, patch.cells, notes, options, area)
    }
  }

  for patch in puzzle.patches {
    cell = only_place(patch.hoofprint, patch.cells, options) else continue
    if notes[cell].written is none and area.has(cell) {
      return Placing { cell, thickness: patch.hoofprint, reason: :only_place_for_hoofprint(patch) }
    }
  }

  none
}

fn find_place_in_line(puzzle: Puzzle, notes: [Note], options: [List<Int>], area: Area) -> Placing? {
  claim if result is some(placing) {
    placing.is_justified(puzzle, options) and placing.is_new(notes) and area.has(placing.cell)
  }

  claim if result is none {
    every line in all_lines(puzzle.width) {
      every thickness in 1..=puzzle.width {
        has_nothing_to_place(thickness, line.cells(puzzle.width), notes, options, area)
      }
    }
  }

  for line in all_lines(puzzle.width) {
    cells = line.cells(puzzle.width)
    for thickness in 1..=puzzle.width {
      cell = only_place(thickness, cells, options) else continue
      if notes[cell].written is none and area.has(cell) {
        return Placing { cell, thickness, reason: :only_place_in(line) }
      }
    }
  }

  none
}

fn only_place(thickness: Int, cells: [Cell], options: [List<Int>]) -> Cell? {
  claim every cell: Cell {
    (result == cell) == is_only_place(thickness, cell, cells, options)
  }

  cell = try cells.first_where(other => options[other].has(thickness))
  if cells.all(other => other == cell or not options[other].has(thickness)) { cell } else { none }
}

fn find_confined(puzzle: Puzzle, options: [List<Int>]) -> Confining? {
  require options.size == puzzle.givens.size
  claim if result is some(confining) {
    confining.is_justified(puzzle, options) and confining.cells.size > 0
  }

  claim if result is none {
    every confining: Confining {
      if confining.is_justified(puzzle, options) { confining.cells.size == 0 }
    }
  }

  for done, patch in puzzle.patches {
    invariant every earlier in puzzle.patches[..done] {
      every line in all_lines(puzzle.width) {
        shut_out(earlier, line.cells(puzzle.width), options).size == 0
      }
    }

    for line in all_lines(puzzle.width) {
      cells = shut_out(patch, line.cells(puzzle.width), options)
      if not cells.is_empty() { return Confining { patch, line, cells } }
    }
  }

  prove every confining: Confining {
    if confining.is_justified(puzzle, options) { confining.cells.size == 0 }
  } by {
    if confining.cells.size > 0 {
      spec cells = shut_out(confining.patch, confining.line.cells(puzzle.width), options)
      prove cells.has(confining.cells[0])
    }
  }

  none
}

// The cells along a line that lose the hoofprint's value, if the patch can only have it there.
fn shut_out(patch: Patch, along: [Cell], options: [List<Int>]) -> List<Cell> {
  require every cell in patch.cells { 0 <= cell < options.size }
  require every cell in along { 0 <= cell < options.size }
  claim never panics

  if patch.cells.any(cell => options[cell].has(patch.hoofprint) and not along.has(cell)) {
    return []
  }

  along.filter(cell => options[cell].has(patch.hoofprint) and not patch.cells.has(cell))
}

fn find_spoken_for(puzzle: Puzzle, options: [List<Int>]) -> (Forcing, Need)? {
  require options.size == puzzle.givens.size
  claim if result is some((forcing, need)) {
    forcing.is_justified_by(need, puzzle, options) and forcing.cells.size > 0
  }

  claim if result is none {
    every forcing: Forcing {
      every need: Need {
        if forcing.is_justified_by(need, puzzle, options) { forcing.cells.size == 0 }
      }
    }
  }

  needs = all_needs(puzzle.width, options)
  for done, patch in puzzle.patches {
    invariant every earlier in puzzle.patches[..done] {
      every threshold in earlier.telling_thresholds() {
        is_not_spoken_for(count_up(earlier, options, threshold), threshold, needs)
      }
    }

    for threshold in patch.telling_thresholds() {
      tally = count_up(patch, options, threshold)
      if tally.room_left() != 1 { continue }
      need = needs.first_where(it => it.takes_room_from_some(tally, threshold)) else continue
      cells = tally.undecided.filter(cell => not need.places.has(cell))
      return (Forcing { patch, threshold, side: tally.side, cells }, need)
    }
  }

  prove every forcing: Forcing {
    every need: Need {
      if forcing.is_justified_by(need, puzzle, options) { forcing.cells.size == 0 }
    }
  } by {
    if forcing.cells.size > 0 {
      spec tally = count_up(forcing.patch, options, forcing.threshold)
      room_is_counted(forcing, 1, puzzle, options)
      prove tally.undecided.has(forcing.cells[0])
      prove thicknesses(puzzle.width)[need.thickness - 1] == need.thickness
      prove need == need_for(need.line, need.thickness, puzzle.width, options)
      prove needs.has(need)
      prove need.takes_room_from_some(tally, forcing.threshold)
      prove is_not_spoken_for(tally, forcing.threshold, needs)
    }
  }

  none
}

fn all_needs(width: Width, options: [List<Int>]) -> List<Need> {
  require options.size == width * width
  claim every need in result { need.is_real(width, options) }
  claim every line in all_lines(width) {
    every thickness in thicknesses(width) { result.has(need_for(line, thickness, width, options)) }
  }

  all_lines(width).flat_map(line => {
    thicknesses(width).map(thickness => { need_for(line, thickness, width, options) })
  })
}

pub fn need_for(line: Line, thickness: Int, width: Width, options: [List<Int>]) -> Need {
  require options.size == width * width, 0 <= line.index < width
  claim never panics

  Need { line, thickness, places: line.cells(width).filter(cell => options[cell].has(thickness)) }
}

// Whether this has to be met across the threshold by an undecided cell, and there are others that
// can't meet it.
fn Need.takes_room_from_some(self, tally: Tally, threshold: Threshold) -> Bool {
  side_of(@thickness, threshold) != tally.side
    and @places.all(cell => tally.undecided.has(cell))
    and tally.undecided.any(cell => not @places.has(cell))
}

pub fn Hint.apply(self, edit notes: [Note]) {
  claim every crust: List<Int> {
    if agree_with(old notes, crust) and @is_true_of(crust) { agree_with(notes, crust) }
  }

  claim every cell in 0..notes.size { notes[cell] == @effect_on(cell, old notes[cell]) }

  match self {
    :place(placing) => notes[placing.cell].written = placing.thickness
    :force(forcing) | :spoken_for(forcing, _) => {
      for done, cell in forcing.cells {
        invariant every other in 0..notes.size {
          notes[other]
            == if forcing.cells[..done].has(other) {
              (old notes)[other].marked(forcing.side, forcing.threshold)
            } else {
              (old notes)[other]
            }
        }

        notes[cell] = notes[cell].marked(forcing.side, forcing.threshold)
      }
    }
    :confine(confining) => {
      for done, cell in confining.cells {
        invariant every other in 0..notes.size {
          notes[other]
            == if confining.cells[..done].has(other) {
              (old notes)[other].with_strike(confining.patch.hoofprint, true)
            } else {
              (old notes)[other]
            }
        }

        notes[cell] = notes[cell].with_strike(confining.patch.hoofprint, true)
      }
    }
  }
}

// What a cell's note is to be once the hint has been followed.
pub spec fn Hint.effect_on(self, cell: Cell, note: Note) -> Note {
  match self {
    :place(placing) if cell == placing.cell => Note { ..note, written: placing.thickness }
    :force(forcing) | :spoken_for(forcing, _) if forcing.cells.has(cell) =>
      note.marked(forcing.side, forcing.threshold)
    :confine(confining) if confining.cells.has(cell) =>
      note.with_strike(confining.patch.hoofprint, true)
    else => note
  }
}

pub spec fn Hint.is_true_of(self, crust: [Int]) -> Bool {
  match self {
    :place(placing) => 0 <= placing.cell < crust.size and crust[placing.cell] == placing.thickness
    :force(forcing) | :spoken_for(forcing, _) => every cell in forcing.cells {
      0 <= cell < crust.size and side_of(crust[cell], forcing.threshold) == forcing.side
    }
    :confine(confining) => every cell in confining.cells {
      0 <= cell < crust.size and crust[cell] != confining.patch.hoofprint
    }
  }
}

// What follows says when a hint may be given. It only speaks of what the player can see.

pub spec fn Hint.is_offered(self, puzzle: Puzzle, notes: [Note], level: Level) -> Bool {
  (level == :hard or @level() == :gentle)
    and @is_justified(puzzle, all_options(notes, puzzle.width))
    and @is_new(notes)
}

// A hard step waits until there's no gentle one, and Spoken for until there's no Confined.
pub spec fn Hint.is_in_turn(self, puzzle: Puzzle, notes: [Note]) -> Bool {
  (@level() == :gentle or leaves_no_hint(puzzle, notes, :gentle))
    and if self is :spoken_for(_, _) {
      every confining: Confining { not Hint.confine(confining).is_offered(puzzle, notes, :hard) }
    }
}

pub spec fn Hint.reaches(self, area: Area) -> Bool {
  match self {
    :place(placing) => area.has(placing.cell)
    :force(forcing) | :spoken_for(forcing, _) => area.has_any(forcing.cells)
    :confine(confining) => area.has_any(confining.cells)
  }
}

// A hint has to tell the player something. A justified forcing or confining only names cells that
// would lose an option, so it's enough that it names one.
pub spec fn Hint.is_new(self, notes: [Note]) -> Bool {
  match self {
    :place(placing) => placing.is_new(notes)
    :force(forcing) | :spoken_for(forcing, _) => forcing.cells.size > 0
    :confine(confining) => confining.cells.size > 0
  }
}

spec fn Placing.is_new(self, notes: [Note]) -> Bool {
  0 <= @cell < notes.size and notes[@cell].written is none
}

pub spec fn Hint.is_justified(self, puzzle: Puzzle, options: [List<Int>]) -> Bool {
  match self {
    :place(placing) => placing.is_justified(puzzle, options)
    :force(forcing) => forcing.is_justified(puzzle, options)
    :confine(confining) => confining.is_justified(puzzle, options)
    :spoken_for(forcing, need) => forcing.is_justified_by(need, puzzle, options)
  }
}

pub spec fn Placing.is_justified(self, puzzle: Puzzle, options: [List<Int>]) -> Bool {
  0 <= @cell < options.size and match @reason {
    :last_option => options[@cell] == [@thickness]
    :only_place_in(line) => all_lines(puzzle.width).has(line)
      and 1 <= @thickness <= puzzle.width
      and is_only_place(@thickness, @cell, line.cells(puzzle.width), options)
    :only_place_for_hoofprint(patch) => puzzle.patches.has(patch)
      and @thickness == patch.hoofprint
      and is_only_place(@thickness, @cell, patch.cells, options)
  }
}

pub spec fn is_only_place(thickness: Int, cell: Cell, cells: [Cell], options: [List<Int>]) -> Bool {
  cells.has(cell) and every other in cells {
    0 <= other < options.size and options[other].has(thickness) == (other == cell)
  }
}

// Cells are forced to the hoofprint's side when their patch has no room left on the other.
pub spec fn Forcing.is_justified(self, puzzle: Puzzle, options: [List<Int>]) -> Bool {
  @leaves_room_for(0, puzzle, options)
}

// Or else when it has room for just one more, which a line needs for some other cell.
pub spec fn Forcing.is_justified_by(
  self,
  need: Need,
  puzzle: Puzzle,
  options: [List<Int>],
) -> Bool {
  @leaves_room_for(1, puzzle, options)
    and need.is_real(puzzle.width, options)
    and side_of(need.thickness, @threshold) != @side
    and @are_undecided(need.places, options)
    and every cell in @cells { not need.places.has(cell) }
}

// Whether the cells are undecided, and those known to be on the other side are `spare` short of
// half of the patch, rounded down.
pub spec fn Forcing.leaves_room_for(
  self,
  spare: Int,
  puzzle: Puzzle,
  options: [List<Int>],
) -> Bool {
  puzzle.patches.has(@patch)
    and @patch.telling_thresholds().has(@threshold)
    and @side == side_of(@patch.hoofprint, @threshold)
    and @patch.cells.count(cell => notes.tint(options[cell], @threshold) == @side.opposite())
      == @patch.cells.size / 2 - spare
    and @are_undecided(@cells, options)
}

pub proof fn room_is_counted(forcing: Forcing, spare: Int, puzzle: Puzzle, options: [List<Int>]) {
  require options.size == puzzle.givens.size, forcing.leaves_room_for(spare, puzzle, options)
  claim count_up(forcing.patch, options, forcing.threshold).room_left() == spare
}

spec fn Forcing.are_undecided(self, cells: [Cell], options: [List<Int>]) -> Bool {
  every cell in cells {
    @patch.cells.has(cell) and notes.tint(options[cell], @threshold) is none
  }
}

pub spec fn Need.is_real(self, width: Width, options: [List<Int>]) -> Bool {
  all_lines(width).has(@line)
    and 1 <= @thickness <= width
    and @places == @line.cells(width).filter(cell => options[cell].has(@thickness))
}

pub spec fn Confining.is_justified(self, puzzle: Puzzle, options: [List<Int>]) -> Bool {
  if not puzzle.patches.has(@patch) or not all_lines(puzzle.width).has(@line) { return false }
  along = @line.cells(puzzle.width)
  lies_within(@patch.hoofprint, @patch.cells, along, options) and every cell in @cells {
    along.has(cell) and not @patch.cells.has(cell) and options[cell].has(@patch.hoofprint)
  }
}

// Whether all of `cells` that could have this thickness are among `others`.
spec fn lies_within(thickness: Int, cells: [Cell], others: [Cell], options: [List<Int>]) -> Bool {
  every cell in cells {
    if options[cell].has(thickness) { others.has(cell) }
  }
}

// Whether there's no hint up to this level that's both justified and new.
pub spec fn leaves_no_hint(puzzle: Puzzle, notes: [Note], level: Level) -> Bool {
  every hint: Hint { not hint.is_offered(puzzle, notes, level) }
}

spec fn is_full_and_undecided(
  patch: Patch,
  options: [List<Int>],
  threshold: Threshold,
  area: Area,
) -> Bool {
  tally = count_up(patch, options, threshold)
  tally.room_left() == 0 and area.has_any(tally.undecided)
}

spec fn is_not_spoken_for(tally: Tally, threshold: Threshold, needs: [Need]) -> Bool {
  tally.room_left() != 1 or every need in needs { not need.takes_room_from_some(tally, threshold) }
}

spec fn has_nothing_to_place(
  thickness: Int,
  cells: [Cell],
  notes: [Note],
  options: [List<Int>],
  area: Area,
) -> Bool {
  every cell in cells {
    if is_only_place(thickness, cell, cells, options) and area.has(cell) {
      0 <= cell < notes.size and notes[cell].written is not none
    }
  }
}
