import ./rules/sketch { pinned, pinned_number, sketch_of }

test "a pasture's code reads back" (id: PastureId) { expect PastureId.parse(id.code()) == id }

test "a code that names no pasture is refused" {
  expect PastureId.parse(each("", "5", "3-1", "8-1", "5-0", "5--1", "5-100000", "5-1-2", "five-1"))
    is none
  expect PastureId.parse(
    each(
      "4-1-harder",
      "4-0-hard",
      "4-100000-hard",
      "9-1-hard",
      "4-1-",
      "4-1-gentle",
      "4-hard",
      "4-1-hard-hard",
    )
  ) is none
}

test "a game comes back as it was left" {
  id = PastureId { width: 5, number: 2, level: each(Level.gentle, Level.hard) }
  var game = Entry {}.resume(id)
  for _ in 0..each(0, 3, 99) {
    if game.advice() is some(advice) { game.follow(advice) }
  }

  expect Entry.of(game, HintCount(0)).resume(id).options() == game.options()
}

test "a code opens the pasture of that size and number" {
  width: Width = each(4, 5, 6, 7)
  id = PastureId.parse("{width}-{pinned_number(width)}") else panic("it's a code")
  expect sketch_of(Entry {}.resume(id).pasture) == pinned(width)
}

test "a saved count of hints is read however large it is, and so is the rest of its entry" {
  (saved, expected) = each(
    ("-99999999999999999999", 0),
    ("-9223372036854775808", 0),
    ("-1", 0),
    ("0", 0),
    ("1", 1),
    ("9999", 9999),
    ("10000", 9999),
    ("9223372036854775807", 9999),
    ("9223372036854775808", 9999),
    ("1e+21", 9999),
  )
  entry = json.decode<Entry>(`{"is_solved":true,"hints_used":` + saved + "}")
  expect json.encode(entry) == `{"notes":[],"is_solved":true,"hints_used":` + "{expected}}"
}

test "every count that the page can reach reads back, and a missing one is 0" {
  for number in 0..=9_999 { expect json.decode<HintCount>("{number}").number == number }
  expect json.decode<Entry>(`{}`).hints_used.number == 0
}

test "a note is saved with its strikes, and takes no room for them if it has none" {
  notes: List<Note> = [Note { least: 2, struck: [3, 2] }, Note { written: 4 }, Note {}]
  expect json.encode(notes) == `[{"least":2,"struck":[3,2]},{"written":4},{}]`
  expect json.decode<List<Note>>(json.encode(notes)) == notes
}
