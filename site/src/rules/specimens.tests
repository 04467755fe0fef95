import ./landforms { followed, saddles_of, summits_of }

test "each specimen is what the judge would call it" {
  (middle, south) = (specimen_size / 2.0, Point(0, 1))
  expect summits_of(ground_of(:hill)) == [middle]
  expect followed(ground_of(:valley), middle, south) == :valley
  expect followed(ground_of(:ridge), middle, south) == :ridge
  expect saddles_of(ground_of(:saddle)).map(saddle => saddle.place) == [middle]
}
