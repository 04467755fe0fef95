import ./samples { roof }

test "rain meets a stream further down it than it fell, or leaves the map first" {
  land = roof()

  // It runs 185 m east to the bank, and so 92 m south.
  meeting = meeting_from(land, Point(700, 300)) else panic("it meets a stream")
  expect meeting.stream == :birch and meeting.place(land).distance(Point(900, 392)) < 6.0
  expect meeting_from(land, Point(600, 950)) is none
  expect Drainage(land).meeting(70, 30) == meeting
}

test "a site gathers the rain that meets its own stream at it or above it" {
  site = Site { stream: :birch, at: 9 }
  expect site.gathers(site) and site.gathers(Site { ..site, at: 0 })
  expect not site.gathers(Site { ..site, at: 10 })
  expect not site.gathers(Site { stream: :alder, at: 0 }) and not site.gathers(none)
}
