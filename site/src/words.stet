// How the page puts things into words.
import ./rules/grid { Cell, Width }
import ./rules/median { Side, Threshold }
import ./rules/notes { Note }

pub fn cell_name(cell: Cell, width: Width) -> Text {
  "row {cell / width + 1}, column {cell % width + 1}"
}

pub fn options(numbers: [Int]) -> Text {
  if numbers.is_empty() { return "nothing fits" }
  "could be {numbers.map(number => "{number}").join(" ")}"
}

pub fn half(threshold: Int) -> Text { "{threshold}½" }

pub fn beyond(side: Side, threshold: Threshold) -> Text { "{side.name} than {half(threshold)}" }

// A cell's marks, short enough to fit in it.
pub fn marks(note: Note) -> Text {
  match (note.least > Note {}.least, note.most < Note {}.most) {
    (true, true) => "{half(note.least - 1)} – {half(note.most)}"
    (true, false) => "> {half(note.least - 1)}"
    (false, true) => "< {half(note.most)}"
    (false, false) => ""
  }
}

expect marks(Note {}) == ""
expect marks(Note {}.marked(:thinner, 3)) == "< 3½"
expect marks(Note {}.marked(:thicker, 1)) == "> 1½"
expect marks(Note {}.marked(:thicker, 1).marked(:thinner, 3)) == "1½ – 3½"
