import ./samples { roof }

test "each label gives the height of the ground under it, upright and clear of the marker" {
  (land, marker) = (roof(), Point(600, 300))
  labels = height_labels(land, marker)
  expect labels.size >= 6
  for label in labels {
    expect land.ground.height_at(label.place).is_near(F64(label.level), 0.001)
    expect label.degrees.abs() <= 90.0 and label.place.distance(marker) > 85.0
  }
}
