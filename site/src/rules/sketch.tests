import ./question { ask }
import ./samples { alder_culvert, outline_through, roof }

fn blank() -> Sketch {
  Sketch(:drop(ask(roof(), Point(600, 300)) else panic("the drop is fair")))
}

test "a line stops at the first stream that it touches, and can't be drawn on from there" {
  var sketch = blank()
  sketch.draw_to(Point(1000, 300))
  sketch.draw_to(Point(0, 300))
  expect sketch.reached() == :birch and sketch.tip().distance(Point(885, 300)) <= 5.0
}

test "a line stays on the map" {
  var sketch = blank()
  sketch.draw_to(Point(600, -900))
  expect sketch.tip() == Point(600, 0) and sketch.reached() is none
}

test "undo takes back one whole stroke at a time, and ignores a press that drew nothing" {
  var sketch = blank()
  sketch.draw_to(Point(700, 300))
  sketch.lift()
  sketch.draw_to(Point(800, 300))
  sketch.draw_to(Point(900, 300))
  sketch.lift()
  sketch.draw_to(Point(500, 500))
  sketch.undo()
  expect sketch.tip() == Point(700, 300) and sketch.reached() is none
  sketch.undo()
  sketch.undo()
  expect sketch.line == [Point(600, 300)]
}

test "the pen draws once it has moved 5 m, and never to a place that isn't a number" {
  var sketch = blank()
  for target in [Point(604.9, 300), Point(F64.nan(), 300)] { sketch.draw_to(target) }
  expect sketch.is_blank()
  sketch.draw_to(Point(605, 300))
  expect sketch.line == [Point(600, 300), Point(605, 300)]
}

test "a quick stroke can't jump a stream, at any angle" {
  start = blank()
  for south in 0..700 {
    var sketch = copy start
    sketch.draw_to(Point(0, 300.0 + F64(south)))
    expect sketch.reached() == :alder and 109.0 < sketch.tip().x < 115.0
  }
}

type Gesture = move(east: i8, south: i8) | lift | undo

test "undo agrees with keeping a copy of the line from before each stroke" (
  gestures: List<Gesture>,
) {
  set_time_limit(2m)
  var sketch = blank(), copies = List<List<Point>>(), has_drawn = false
  for gesture in gestures {
    before = copy sketch.line
    match gesture {
      :move(east, south) => {
        sketch.draw_to(sketch.tip() + Point(F64(east), F64(south)) * 3.0)
        if sketch.line != before and not has_drawn {
          copies.push(before)
          has_drawn = true
        }
      }
      :lift => {
        sketch.lift()
        has_drawn = false
        expect sketch.line == before
      }
      :undo => {
        sketch.undo()
        has_drawn = false
        expect sketch.line == (copies.pop() else [Point(600, 300)])
      }
    }
  }
}

test "an outline crosses streams, closes once it has been out and come back, and can be reopened" {
  set_time_limit(2m)
  culvert = alder_culvert()
  expect not outline_through(culvert, [Point(550, 800)]).is_finished

  var sketch = outline_through(culvert, [Point(687, 803), Point(500, 740)])
  expect sketch.is_finished and sketch.reached() is none
  expect Point(500, 740).distance_to_any(sketch.line) == 0.0
  expect 45.0 < sketch.tip().distance(culvert.place()) <= 50.0
  closed = sketch.shown()
  expect closed.last() == culvert.place()

  sketch.lift()
  sketch.draw_to(Point(900, 900))
  expect sketch.shown() == closed
  sketch.undo()
  expect not sketch.is_finished and sketch.shown() == [culvert.place()]
}
