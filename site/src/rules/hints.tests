test "a forcing marks its cells, and leaves the rest alone" {
  var notes = List.filled(3, Note { most: 3 })
  patch = Patch { cells: [0, 1, 2], hoofprint: 2 }
  Hint.force(Forcing { patch, threshold: 1, side: :thicker, cells: [0, 2] }).apply(edit notes)
  expect notes == [Note { least: 2, most: 3 }, Note { most: 3 }, Note { least: 2, most: 3 }]
}
