test "with no mistakes the landforms take turns, the shading fades, and 16 maps finish the course" {
  var progress = Progress { seed: 1 }, seen = List<(Landform, Int)>()
  while not progress.has_graduated() {
    seen.push((progress.focus, progress.shading(progress.focus)))
    progress.record_right()
  }

  expect seen.map(map => map.0)[..5] == [:hill, :valley, :ridge, :saddle, :hill]
  expect seen.map(map => map.1) == [100, 100, 100, 100, 60, 60, 60, 60, 30, 30, 30, 30, 0, 0, 0, 0]
}

test "a misread landform grows, and stays in focus until each misreading is made good" {
  var progress = Progress { seed: 1, saddle: Skill { level: 3 } }
  expect progress.extra(:saddle) == 0
  progress.record_misread(:saddle)
  expect progress.extra(:saddle) == 4 and progress.shading(:saddle) == 30
  progress.record_misread(:saddle)
  expect progress.extra(:saddle) == 6 and progress.shading(:saddle) == 60
  progress.record_right()
  expect progress.extra(:saddle) == 4 and progress.focus == :saddle
  progress.record_right()
  expect progress.extra(:saddle) == 0 and progress.focus == :hill
  expect progress.saddle == Skill { level: 3, times_misread: 2 }
}
