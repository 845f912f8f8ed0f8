// When a hint may be given. This only speaks of what the player can see, and the searches are
// proved against it.
part of hints

pub spec fn Hint.is_offered(self, puzzle: Puzzle, notes: [Note], level: Level) -> Bool {
  (level == :hard or @level() == :gentle)
    and @is_justified(puzzle, all_options(notes, puzzle.width))
    and @is_new(notes)
}

// A hard step waits until there's no gentle one, and Spoken for until there's no Confined.
pub spec fn Hint.is_in_turn(self, puzzle: Puzzle, notes: [Note]) -> Bool {
  (@level() == :gentle or leaves_no_hint(puzzle, notes, :gentle))
    and if self is :spoken_for(_, _) {
      every confining: Confining { not Hint.confine(confining).is_offered(puzzle, notes, :hard) }
    }
}

// A hint has to tell the player something. A justified forcing or confining only names cells that
// would lose an option, so it's enough that it names one.
pub spec fn Hint.is_new(self, notes: [Note]) -> Bool {
  match self {
    :place(placing) => placing.is_new(notes)
    :force(forcing) | :spoken_for(forcing, _) => forcing.cells.size > 0
    :confine(confining) => confining.cells.size > 0
  }
}

pub spec fn Placing.is_new(self, notes: [Note]) -> Bool {
  0 <= @cell < notes.size and notes[@cell].written is none
}

pub spec fn Hint.is_justified(self, puzzle: Puzzle, options: [List<Int>]) -> Bool {
  match self {
    :place(placing) => placing.is_justified(puzzle, options)
    :force(forcing) => forcing.is_justified(puzzle, options)
    :confine(confining) => confining.is_justified(puzzle, options)
    :spoken_for(forcing, need) => forcing.is_justified_by(need, puzzle, options)
  }
}

pub spec fn Placing.is_justified(self, puzzle: Puzzle, options: [List<Int>]) -> Bool {
  0 <= @cell < options.size and match @reason {
    :last_option => options[@cell] == [@thickness]
    :only_place_in(line) => all_lines(puzzle.width).has(line)
      and 1 <= @thickness <= puzzle.width
      and is_only_place(@thickness, @cell, line.cells(puzzle.width), options)
    :only_place_for_hoofprint(patch) => puzzle.patches.has(patch)
      and @thickness == patch.hoofprint
      and is_only_place(@thickness, @cell, patch.cells, options)
  }
}

pub spec fn is_only_place(thickness: Int, cell: Cell, cells: [Cell], options: [List<Int>]) -> Bool {
  cells.has(cell) and every other in cells {
    0 <= other < options.size and options[other].has(thickness) == (other == cell)
  }
}

// Cells are forced to the hoofprint's side when their patch has no room left on the other.
pub spec fn Forcing.is_justified(self, puzzle: Puzzle, options: [List<Int>]) -> Bool {
  @leaves_room_for(0, puzzle, options)
}

// Or else when it has room for just one more, which a line needs for some other cell.
pub spec fn Forcing.is_justified_by(
  self,
  need: Need,
  puzzle: Puzzle,
  options: [List<Int>],
) -> Bool {
  @leaves_room_for(1, puzzle, options)
    and need.is_real(puzzle.width, options)
    and side_of(need.thickness, @threshold) != @side
    and @are_undecided(need.places, options)
    and every cell in @cells { not need.places.has(cell) }
}

// Whether the cells are undecided, and those known to be on the other side are `spare` short of
// half of the patch, rounded down.
pub spec fn Forcing.leaves_room_for(
  self,
  spare: Int,
  puzzle: Puzzle,
  options: [List<Int>],
) -> Bool {
  puzzle.patches.has(@patch)
    and @patch.telling_thresholds().has(@threshold)
    and @side == side_of(@patch.hoofprint, @threshold)
    and @patch.cells.count(cell => notes.tint(options[cell], @threshold) == @side.opposite())
      == @patch.cells.size / 2 - spare
    and @are_undecided(@cells, options)
}

pub proof fn room_is_counted(forcing: Forcing, spare: Int, puzzle: Puzzle, options: [List<Int>]) {
  require options.size == puzzle.givens.size, forcing.leaves_room_for(spare, puzzle, options)
  claim count_up(forcing.patch, options, forcing.threshold).room_left() == spare
}

spec fn Forcing.are_undecided(self, cells: [Cell], options: [List<Int>]) -> Bool {
  every cell in cells {
    @patch.cells.has(cell) and notes.tint(options[cell], @threshold) is none
  }
}

pub spec fn Need.is_real(self, width: Width, options: [List<Int>]) -> Bool {
  all_lines(width).has(@line)
    and 1 <= @thickness <= width
    and @places == @line.cells(width).filter(cell => options[cell].has(@thickness))
}

pub spec fn Confining.is_justified(self, puzzle: Puzzle, options: [List<Int>]) -> Bool {
  if not puzzle.patches.has(@patch) or not all_lines(puzzle.width).has(@line) { return false }
  along = @line.cells(puzzle.width)
  lies_within(@patch.hoofprint, @patch.cells, along, options) and every cell in @cells {
    along.has(cell) and not @patch.cells.has(cell) and options[cell].has(@patch.hoofprint)
  }
}

// Whether all of `cells` that could have this thickness are among `others`.
spec fn lies_within(thickness: Int, cells: [Cell], others: [Cell], options: [List<Int>]) -> Bool {
  every cell in cells {
    if options[cell].has(thickness) { others.has(cell) }
  }
}

// Whether there's no hint up to this level that's both justified and new.
pub spec fn leaves_no_hint(puzzle: Puzzle, notes: [Note], level: Level) -> Bool {
  every hint: Hint { not hint.is_offered(puzzle, notes, level) }
}
