import ./testing/samples { far_pad }

test "there's room for twelve levels, and then for a replacement" {
  var progress = Progress.new()
  for _ in 0..12 { progress.add(far_pad()) }
  expect progress.add(far_pad()) fails NoRoom {}
  progress.replace(far_pad("Last"))
  expect progress.level_count() == built_in_count + 12
  expect progress.level(built_in_count + 11).title == "Last"
}

test "a win outlasts a new title, but not a new puzzle, even if the old one comes back" {
  var progress = Progress.new()
  progress.add(far_pad())
  progress.record_win(progress.level_index, 2)
  progress.replace(far_pad("Renamed"))
  expect progress.bests[built_in_count] == 2
  progress.replace(far_pad(column: 1))
  progress.replace(far_pad())
  expect progress.bests[built_in_count] is none
}

test "deleting a level opens the one that moves up, or else the one before" {
  var progress = Progress.new()
  for title in ["One", "Two", "Three"] { progress.add(far_pad(title)) }
  progress.record_win(progress.level_index, 3)
  progress.open(built_in_count + 1)
  progress.delete()
  expect progress.current().title == "Three" and progress.bests[built_in_count..] == [none, 3]
  progress.delete()
  expect progress.current().title == "One" and progress.bests[built_in_count..] == [none]
  progress.delete()
  expect progress.level_index == built_in_count - 1
}

test "a better win is unsaved, and so is a win of a level that's just like a saved one" {
  var saved = Progress.new()
  for _ in 0..2 { saved.add(far_pad()) }
  saved.record_win(saved.level_index, 3)
  var later = copy saved
  later.record_win(later.level_index, 3)
  expect later.unsaved([saved]) == Unsaved {}
  (index, rubs) = each((built_in_count + 1, 2), (built_in_count, 3))
  later.record_win(index, rubs)
  expect later.unsaved([saved]) == Unsaved { has_wins: true }
}

test "a level with a new title or new rubs is unsaved, but a deletion leaves nothing unsaved" {
  var saved = Progress.new()
  saved.add(far_pad())
  var later = copy saved
  changed = each(far_pad("Renamed"), far_pad(rubs: 5))
  later.replace(changed)
  expect later.unsaved([saved]) == Unsaved { levels: [changed] }
  later.delete()
  expect later.unsaved([saved]) == Unsaved {}
}
