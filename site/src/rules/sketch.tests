import ./samples { roof }

test "a line stops at the first stream that it touches, and can't be drawn on from there" {
  land = roof()
  var sketch = Sketch(Point(600, 300))
  sketch.draw_to(land, Point(1000, 300))
  sketch.draw_to(land, Point(0, 300))
  expect sketch.reached == :birch and sketch.tip().distance(Point(885, 300)) <= 5.0
}

test "a line stays on the map" {
  var sketch = Sketch(Point(600, 300))
  sketch.draw_to(roof(), Point(600, -900))
  expect sketch.tip() == Point(600, 0) and sketch.reached is none
}

test "undo takes back one whole stroke at a time, and ignores a press that drew nothing" {
  land = roof()
  var sketch = Sketch(Point(600, 300))
  sketch.draw_to(land, Point(700, 300))
  sketch.lift()
  sketch.draw_to(land, Point(800, 300))
  sketch.draw_to(land, Point(900, 300))
  sketch.lift()
  sketch.draw_to(land, Point(500, 500))
  sketch.undo()
  expect sketch.tip() == Point(700, 300) and sketch.reached is none
  sketch.undo()
  sketch.undo()
  expect sketch.line == [Point(600, 300)]
}
