// Chooses where the map's numbers and names go, so that they don't cover each other or the marker
// of the drop or the culvert.
import ./contours { Contour }
import ./geometry { Point }
import ./ground { Ground }
import ./land { Course, Land }

pub data HeightLabel { level: Int, place: Point, degrees: F64 }

// A stream is named as far downstream as its name will fit, where fewest paths arrive.
pub fn name_place(ground: Ground, course: Course) -> Point {
  course.path.last_where(point => ground.depth_inside(point) > 135.0) else course.path[0]
}

pub fn marked_summits(land: Land, marker: Point) -> List<Point> {
  land.summits.filter(top => land.ground.depth_inside(top) > 45.0 and top.distance(marker) > 55.0)
}

// Index contours are numbered first, and the others fill the gaps.
pub fn height_labels(land: Land, marker: Point) -> List<HeightLabel> {
  names = land.courses.map(course => name_place(land.ground, course))
  marks = marked_summits(land, marker) + [marker]
  water = land.courses.flat_map(course => course.path)
  var labels = List<HeightLabel>()
  for contour in land.contours.sorted_by(contour => not contour.is_index()) {
    spacing = if contour.is_index() { 290.0 } else { 190.0 }
    for label in straight_stretches(contour) {
      place = label.place
      has_room = land.ground.depth_inside(place) > 50.0
        and labels.all(other => other.place.distance(place) > spacing)
        and place.distance_to_any(names) > 150.0
        and place.distance_to_any(marks) > 85.0
        and place.distance_to_any(water) > 50.0
      if has_room { labels.push(label) }
    }
  }

  labels
}

fn straight_stretches(contour: Contour) -> List<HeightLabel> {
  var found = List<HeightLabel>()
  for ring in contour.rings {
    for i in 4..ring.size - 4 by 4 {
      (before, after) = (ring[i] - ring[i - 4], ring[i + 4] - ring[i])
      if before.unit().dot(after.unit()) < 0.985 { continue }
      upright = ((before + after).angle().to_degrees() + 90.0).floor_mod(180.0) - 90.0
      found.push(HeightLabel { level: contour.level, place: ring[i], degrees: upright })
    }
  }

  found
}
