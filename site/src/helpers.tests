// Steps that the page tests share. A test deals the page's map for itself, to know the answers.
import json
import test_tabs { BrowserTab, css, open_blank_tab }
import ./rules/culvert { Culvert }
import ./rules/geometry { Point }
import ./rules/progress { Progress }
import ./rules/question { Question }
import ./rules/round { deal }
import ./rules/samples { culvert_of, question_of }

pub const novice = Progress { seed: 3 }

pub const fifth_map = Progress { ..novice, answered: 4 }

pub fn map() -> Text { css("#map") }

pub fn open_with(progress: Progress, has_touch_screen: Bool = false) -> BrowserTab {
  tab = open_blank_tab()
  if has_touch_screen { tab.add_touch_screen() }
  tab.store(:local, "progress", json.encode(progress))
  tab.visit("/")
  tab
}

pub fn open_drill(progress: Progress) -> (BrowserTab, Question) {
  (open_with(progress), question_of(deal(progress)))
}

pub fn open_culvert(progress: Progress) -> (BrowserTab, Culvert) {
  (open_with(progress), culvert_of(deal(progress)))
}

pub type Pointer = mouse | finger

pub fn Pointer.land(self, tab: BrowserTab, place: Point) {
  if self == :finger { return tab.finger_down(map(), place.x, place.y) }
  tab.point_at(map(), place.x, place.y)
  tab.pointer_down()
}

pub fn Pointer.move(self, tab: BrowserTab, place: Point) {
  match self {
    :mouse => tab.point_at(map(), place.x, place.y)
    :finger => tab.finger_move(map(), place.x, place.y)
  }
}

pub fn Pointer.lift(self, tab: BrowserTab) {
  match self {
    :mouse => tab.pointer_up()
    :finger => tab.finger_up()
  }
}

// One whole stroke, which is a press or a tap if there's only one point.
pub fn drag_through(tab: BrowserTab, points: [Point], pointer: Pointer = :mouse) {
  pointer.land(tab, points[0])
  for point in points[1..] { pointer.move(tab, point) }
  pointer.lift(tab)
}

// A point every 30 m along the water's own path, and one a little way into the stream.
pub fn along_water(question: Question) -> List<Point> {
  path = question.path
  beyond = path[path.size - 2].toward(path[path.size - 1], 3.0)
  List.filled_by(path.size.ceil_div(6), i => path[i * 6]) + [beyond]
}

pub fn trace_water(tab: BrowserTab, question: Question) { drag_through(tab, along_water(question)) }

// Seed 3's first map, once she has traced its water rightly.
pub fn open_answered() -> BrowserTab {
  (tab, question) = open_drill(novice)
  trace_water(tab, question)
  tab.click("Let it rain")
  tab
}

// The same map on a laptop, once she has picked Alder Brook for it.
pub fn open_wrongly_picked() -> BrowserTab {
  tab = open_with(novice)
  tab.resize(1280, 800)
  tab.click("Pick the stream instead")
  tab.click("Alder Brook")
  tab
}

pub fn practice_at(tab: BrowserTab, place: Point, pointer: Pointer = :mouse) {
  tab.click("Try another drop")
  drag_through(tab, [place], pointer: pointer)
}

// Drags 60 m straight uphill, and from there to the water's stream.
pub fn trace_uphill(tab: BrowserTab, question: Question) {
  uphill = question.drop - question.land.ground.fall_at(question.drop).unit() * 60.0
  drag_through(tab, [question.drop, uphill, question.land.courses[Int(question.stream)].path[9]])
}

// A point about every 60 m along the divide, from the culvert and back to it.
pub fn along_divide(culvert: Culvert) -> List<Point> {
  List.filled_by(culvert.divide.size.ceil_div(14), i => culvert.divide[i * 14]) + [culvert.place()]
}

pub fn parse_points(text: Str) -> List<Point> {
  text.words().list().map(pair => {
    (x, some(y)) = pair.cut(',') else panic("a point has a comma")
    Point(x.to_float() else panic("x is a number"), y.to_float() else panic("y is a number"))
  })
}

// The points of the polyline that the selector matches.
pub fn drawn(tab: BrowserTab, selector: Str) -> List<Point> {
  parse_points(tab.attribute(css(selector), "points") else panic("it's a polyline"))
}

pub fn place_in(transform: Text?) -> Point {
  inside = (transform else panic("it has a transform")).cut(')').0.strip_prefix("translate(")
  parse_points(inside else panic("it's a translation"))[0]
}

// Where the marker that the selector matches has been put.
pub fn marked(tab: BrowserTab, selector: Str) -> Point {
  place_in(tab.attribute(css(selector), "transform"))
}

pub fn shading_of(tab: BrowserTab) -> Text? { tab.attribute(css(".board .shading"), "style") }

pub fn pen_tip(tab: BrowserTab) -> Point {
  drawn(tab, ".pen-line").last() else panic("it has a point")
}
