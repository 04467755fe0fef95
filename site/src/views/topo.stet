// The printed map: everything on it that doesn't change while a question is answered.
import ../rules/contours { Contour }
import ../rules/land { Course, bank_width }
import ../rules/question { Question }
import ../rules/terrain { map_size }
import ./svg

pub view Topo(question: Question) {
  <svg class="topo" viewBox="0 0 {map_size.x} {map_size.y}" aria-hidden="true">
    <Contours contours={question.land.contours}/>
    for course in question.land.courses { <Stream course={course}/> }
  </svg>
}

pub view Contours(contours: [Contour]) {
  for contour in contours {
    <path class="contour" class.index={contour.is_index()} d={svg.outline(contour.rings)}/>
  }
}

view Stream(course: Course) {
  <polyline class="banks" points={svg.points(course.path)} stroke-width={2.0 * bank_width}/>
  <polyline class="stream" points={svg.points(course.path)}/>
}
