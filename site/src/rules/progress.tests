test "with no mistakes the landforms take turns, the shading fades, and 16 maps finish the course" {
  var progress = Progress { seed: 1 }, seen = List<(Landform, Int)>()
  while not progress.has_graduated() {
    seen.push((progress.focus, progress.shading(progress.focus)))
    progress.record_right()
  }

  expect seen.map(map => map.0)[..5] == [:hill, :valley, :ridge, :saddle, :hill]
  expect seen.map(map => map.1) == [100, 100, 100, 100, 60, 60, 60, 60, 30, 30, 30, 30, 0, 0, 0, 0]
}

test "a misread landform grows, and if no other is owed, stays in focus until it's made good" {
  var progress = Progress { seed: 1, saddle: Skill { level: 3 } }
  expect progress.extra(:saddle) == 0
  progress.record_misread(:saddle)
  expect progress.extra(:saddle) == 4 and progress.shading(:saddle) == 30
  progress.record_misread(:saddle)
  expect progress.extra(:saddle) == 6 and progress.shading(:saddle) == 60
  progress.record_right()
  expect progress.extra(:saddle) == 4 and progress.focus == :saddle
  progress.record_right()
  expect progress.extra(:saddle) == 0 and progress.focus == :hill
  expect progress.saddle == Skill { level: 3, times_misread: 2 }
}

test "after a right answer, the landform that's owed most comes next, whatever its level" {
  var progress = Progress {
    seed: 1,
    valley: Skill { trouble: 1 },
    saddle: Skill { level: 2, trouble: 2 },
  }

  progress.record_right()
  expect progress.focus == :saddle
}

test "after she misreads a valley and two ridges, a right answer leads back to valleys" {
  var progress = Progress { seed: 1 }
  for landform in [Landform.valley, :ridge, :ridge] { progress.record_misread(landform) }
  progress.record_right()
  expect progress.focus == :valley
}

test "of landforms that are owed the same, a lower level comes first, and the rest take turns" {
  owed = Skill { level: 1, trouble: 1 }
  var progress = Progress { seed: 1, valley: owed, ridge: Skill { trouble: 1 }, saddle: owed }
  for next in [Landform.ridge, :saddle, :valley] {
    progress.record_right()
    expect progress.focus == next
  }
}

test "a right answer to an easier task is counted, but earns no level and pays off nothing" {
  start = Progress { seed: 1, focus: :ridge, ridge: Skill { level: 1, trouble: 1 } }
  var progress = copy start
  progress.record(start, :right_but_easier)
  expect progress == Progress { ..start, answered: 1, right: 1 }
}
