// The printed map: everything on it that doesn't change while a question is answered.
import ../rules/contours { Contour }
import ../rules/geometry { Point }
import ../rules/land { Course, Land, bank_width }
import ../rules/lettering
import ../rules/terrain { map_size }
import ./svg

// The children are further sheets, which lie over the ground but under its names and heights.
pub view Topo(land: Land, marker: Point, children: view()) {
  <svg class="topo" viewBox="0 0 {map_size.x} {map_size.y}" aria-hidden="true">
    <Contours contours={land.contours}/>
    for course in land.courses { <Stream course={course}/> }
  </svg>
  children()
  <svg class="lettering" viewBox="0 0 {map_size.x} {map_size.y}" aria-hidden="true">
    for i, label in lettering.height_labels(land, marker) key i {
      <text class="height" transform="{svg.moved_to(label.place)} rotate({label.degrees})">
        {label.level}
      </text>
    }
    for i, top in lettering.marked_summits(land, marker) key i {
      <Summit place={top} height={land.ground.height_at(top)}/>
    }
    for course in land.courses {
      <Name course={course} place={lettering.name_place(land.ground, course)}/>
    }
  </svg>
}

pub view Contours(contours: [Contour]) {
  for contour in contours {
    <path class="contour" class.index={contour.is_index()} d={svg.outline(contour.rings)}/>
  }
}

// The height is rounded down, so that it never names a contour that the summit doesn't reach.
view Summit(place: Point, height: F64) {
  <g class="summit" transform={svg.moved_to(place)}>
    <path d="M0,-8L8,6H-8Z"/>
    <text y="-1em">{height.floor().to_fixed(0)}</text>
  </g>
}

view Stream(course: Course) {
  <polyline class="banks" points={svg.points(course.path)} stroke-width={2.0 * bank_width}/>
  <polyline class="stream" points={svg.points(course.path)}/>
}

view Name(course: Course, place: Point) {
  <g class="name" transform={svg.moved_to(place)}>
    <circle r="23"/>
    <text class="letter">{course.stream.letter}</text>
    <text class="title" y="-1.45em">{course.stream.title}</text>
  </g>
}
