import ./samples { roof }

test "each side of a divide is one stream's catchment, and no drop is lost" {
  catchments = catchments_of(roof())
  expect catchments.size == 3 and catchments.sum(catchment => catchment.trickles.size) == 21 * 21
  for catchment in catchments {
    for trickle in catchment.trickles {
      (start, end) = (trickle[0], trickle[trickle.size - 1])
      match catchment.stream {
        some(:alder) => { expect start.x < 500.0 and end.x.is_near(100.0, 15.0) }
        some(_) => { expect start.x > 500.0 and end.x.is_near(900.0, 15.0) }
        none => { expect end.y >= 1000.0 }
      }
    }
  }
}
