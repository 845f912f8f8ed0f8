// How the page puts things into words.
import ./rules/clashes { Clashes }
import ./rules/game { Advice, Game }
import ./rules/grid { Cell, Line, Width }
import ./rules/hints { Confining, Forcing, Need, Placing }
import ./rules/median { Side, Threshold }
import ./rules/notes { Note }
import ./rules/puzzle { Patch }
import ./rules/tally { Tally }

pub fn cell_name(cell: Cell, width: Width) -> Text {
  "row {cell / width + 1}, column {cell % width + 1}"
}

fn line_name(line: Line) -> Text { "{line.direction.name} {line.index + 1}" }

pub fn options(numbers: [Int]) -> Text {
  if numbers.is_empty() { return "nothing fits" }
  "could be {numbers.map(number => "{number}").join(" ")}"
}

pub fn strikes(numbers: [Int]) -> Text {
  "struck out {numbers.map(number => "{number}").join(" ")}"
}

pub fn half(threshold: Int) -> Text { "{threshold}½" }

pub fn beyond(side: Side, threshold: Threshold) -> Text { "{side.name} than {half(threshold)}" }

// A cell's marks, short enough to fit in it.
pub fn marks(note: Note) -> Text {
  match (note.least > Note {}.least, note.most < Note {}.most) {
    (true, true) => "{half(note.least - 1)} – {half(note.most)}"
    (true, false) => "> {half(note.least - 1)}"
    (false, true) => "< {half(note.most)}"
    (false, false) => ""
  }
}

// What a hoofprint says about one threshold.
pub fn limit(patch: Patch, threshold: Threshold) -> Text {
  side = median.side_of(patch.hoofprint, threshold)
  "The middle value, {patch.hoofprint}, is {beyond(side, threshold)}. "
    + "So at most {patch.room()} of these {patch.cells.size} cells can be {side.opposite().name}."
}

pub fn standing(tally: Tally) -> Text {
  left = tally.room_left()
  if left < 0 { return "There are {tally.across.size}, which is too many." }
  if tally.undecided.is_empty() { return "They're all decided at this threshold." }
  if left == 0 {
    return "There's no room left, so the rest must be {tally.side.name}."
  }

  "There's still room for {left}."
}

pub fn warning(clashes: Clashes) -> Text? {
  if not clashes.repeated.is_empty() { return "A number is repeated in a row or column." }
  if not clashes.crowded.is_empty() {
    return "The red hoofprint can't be the middle value of its patch any more."
  }

  if not clashes.stuck.is_empty() { return "No number fits in the cell with the red cross." }
  none
}

pub fn explain(advice: Advice, game: Game) -> Text {
  match advice {
    :rub_out(cell, mistake) => {
      what = match mistake {
        :number(number) | :strike(number) => "The {number}"
        :mark(:thinner) => "The mark “thinner than {half(game.notes[cell].most)}”"
        :mark(:thicker) => "The mark “thicker than {half(game.notes[cell].least - 1)}”"
      }

      fault = if mistake is :strike(_) { "shouldn't be struck out" } else { "is wrong" }
      "{what} in {cell_name(cell, game.width())} {fault}."
    }
    :deduce(:place(placing)) => explain_placing(placing, game.width())
    :deduce(:force(forcing)) => explain_forcing(forcing)
    :deduce(:confine(confining)) => explain_confining(confining)
    :deduce(:spoken_for(forcing, need)) => explain_spoken_for(forcing, need, game.width())
  }
}

fn explain_placing(placing: Placing, width: Width) -> Text {
  (number, place) = (placing.thickness, cell_name(placing.cell, width))
  match placing.reason {
    :last_option => "Everything but {number} has been ruled out in {place}."
    :only_place_in(line) => "Every {line.direction.name} needs a {number}. In {line_name(line)}, only the ringed cell can take it."
    :only_place_for_hoofprint(_) =>
      "A patch always holds its own middle value. Here, only {place} can be the {number}."
  }
}

fn explain_forcing(forcing: Forcing) -> Text {
  taken = if forcing.patch.room() == 1 {
    "One already is"
  } else {
    "{forcing.patch.room()} already are"
  }

  "{limit(forcing.patch, forcing.threshold)} {taken}, so {ringed(forcing.cells)} must be {forcing.side.name}."
}

fn explain_spoken_for(forcing: Forcing, need: Need, width: Width) -> Text {
  (line, crossing) = match need.line.direction {
    :row => ("Row", "column")
    :column => ("Column", "row")
  }

  steps = need.places.map(cell => {
    "{(if need.line.direction == :row { cell % width } else { cell / width }) + 1}"
  })

  room = if forcing.patch.room() == 1 { "only" } else { "last" }
  across = if forcing.side == :thinner { "above" } else { "below" }
  "{line} {need.line.index + 1}'s {need.thickness} must be in {crossing} {one_of(steps)}, "
    + "and takes this patch's {room} room {across} {half(forcing.threshold)}. "
    + "So {ringed(forcing.cells)} must be {forcing.side.name}."
}

fn one_of(choices: [Text]) -> Text {
  last = choices.size - 1
  if last <= 0 { choices.join("") } else { "{choices[..last].join(", ")} or {choices[last]}" }
}

fn explain_confining(confining: Confining) -> Text {
  number = confining.patch.hoofprint
  "A patch always holds its own middle value. The outlined patch's {number} must be in {line_name(confining.line)}, "
    + "so {ringed(confining.cells)} can't be {number}."
}

fn ringed(cells: [Cell]) -> Text {
  if cells.size == 1 { "the ringed cell" } else { "the ringed cells" }
}

// What the button that follows the advice says.
pub fn offer(advice: Advice) -> Text {
  match advice {
    :rub_out(_, :strike(_)) => "Restore it"
    :rub_out(_, _) => "Erase it"
    :deduce(:place(placing)) => "Write the {placing.thickness}"
    :deduce(:force(forcing) | :spoken_for(forcing, _)) =>
      "Mark {if forcing.cells.size == 1 { "it" } else { "them" }} {forcing.side.name}"
    :deduce(:confine(confining)) => "Strike out the {confining.patch.hoofprint}"
  }
}
