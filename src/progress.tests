import ./samples { far_pad }

test "there's room for twelve levels, and then for a replacement" {
  var progress = Progress.new()
  for _ in 0..12 { progress.add(far_pad()) }
  expect progress.add(far_pad()) fails NoRoom {}
  progress.replace(far_pad("Last"))
  expect progress.level_count() == 26 and progress.level(25).title == "Last"
}

test "a win outlasts a new title, but not a new puzzle, even if the old one comes back" {
  var progress = Progress.new()
  progress.add(far_pad())
  progress.record_win(2)
  progress.replace(far_pad("Renamed"))
  expect progress.bests[14] == 2
  progress.replace(far_pad(column: 1))
  progress.replace(far_pad())
  expect progress.bests[14] is none
}

test "deleting a level opens the one that moves up, or else the one before" {
  var progress = Progress.new()
  for title in ["One", "Two", "Three"] { progress.add(far_pad(title)) }
  progress.record_win(3)
  progress.open(15)
  progress.delete()
  expect progress.current().title == "Three" and progress.bests[14..] == [none, 3]
  progress.delete()
  expect progress.current().title == "One" and progress.bests[14..] == [none]
  progress.delete()
  expect progress.level_index == 13
}
