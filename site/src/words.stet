// How the page puts things into words.
import ./rules/clashes { Clashes }
import ./rules/grid { Cell, Width }
import ./rules/median { Side, Threshold }
import ./rules/notes { Note }
import ./rules/puzzle { Patch }
import ./rules/tally { Tally }

pub fn cell_name(cell: Cell, width: Width) -> Text {
  "row {cell / width + 1}, column {cell % width + 1}"
}

pub fn options(numbers: [Int]) -> Text {
  if numbers.is_empty() { return "nothing fits" }
  "could be {numbers.map(number => "{number}").join(" ")}"
}

pub fn half(threshold: Int) -> Text { "{threshold}½" }

pub fn beyond(side: Side, threshold: Threshold) -> Text { "{side.name} than {half(threshold)}" }

// A cell's marks, short enough to fit in it.
pub fn marks(note: Note) -> Text {
  match (note.least > Note {}.least, note.most < Note {}.most) {
    (true, true) => "{half(note.least - 1)} – {half(note.most)}"
    (true, false) => "> {half(note.least - 1)}"
    (false, true) => "< {half(note.most)}"
    (false, false) => ""
  }
}

// What a hoofprint says about one threshold.
pub fn limit(patch: Patch, threshold: Threshold) -> Text {
  side = median.side_of(patch.hoofprint, threshold)
  "The middle value, {patch.hoofprint}, is {beyond(side, threshold)}. "
    + "So at most {patch.room()} of these {patch.cells.size} cells can be {side.opposite().name}."
}

pub fn standing(tally: Tally) -> Text {
  left = tally.room_left()
  if left < 0 { return "There are {tally.across.size}, which is too many." }
  if tally.undecided.is_empty() { return "They're all decided at this threshold." }
  if left == 0 {
    return "There's no room left, so the rest must be {tally.side.name}."
  }

  "There's still room for {left}."
}

pub fn warning(clashes: Clashes) -> Text? {
  if not clashes.repeated.is_empty() { return "A number is repeated in a row or column." }
  if not clashes.crowded.is_empty() {
    return "The red hoofprint can't be the middle value of its patch any more."
  }

  if not clashes.stuck.is_empty() { return "No number fits in the cell with the red cross." }
  none
}

expect marks(Note {}) == ""
expect marks(Note {}.marked(:thinner, 3)) == "< 3½"
expect marks(Note {}.marked(:thicker, 1)) == "> 1½"
expect marks(Note {}.marked(:thicker, 1).marked(:thinner, 3)) == "1½ – 3½"
