// What a pointer does to her line, from when it's pressed until it's lifted.
import ./geometry { Point }
import ./sketch { Sketch }

const finger_reach_pixels = 24.0
const mouse_reach_pixels = 14.0

// The marker grows with the map, so this much of the map counts as the marker at any size.
const marker_reach = 30.0

// The ground around the end of the line on which a press picks that end up.
data Reach { middle: Point, radius: F64 }

fn Reach.covers(self, place: Point) -> Bool { place.distance(@middle) <= @radius }

// A line that's picked up waits, or else a finger that landed a little uphill of the drop would be
// blamed for climbing.
pub type Pen =
  // The pointer landed in or across a stream, and may come back through that to the line.
  | waiting_off_bank(Reach)
  // It's on the line's own bank, so a stream that it goes on to is one that she means.
  | waiting_on_bank(Reach, last_place: Point)
  // The line runs to the pointer, and stays under it for the rest of the stroke.
  | drawing

pub fn Pen.pressed_at(sketch: Sketch, place: Point, is_finger: Bool, meters_per_pixel: F64) -> Pen {
  pixels = if is_finger { finger_reach_pixels } else { mouse_reach_pixels }
  pointer_reach = meters_per_pixel * pixels
  radius = if sketch.is_blank() { max(pointer_reach, marker_reach) } else { pointer_reach }
  land_on(sketch, Reach { middle: sketch.tip(), radius }, place)
}

pub fn Pen.moved_to(self, sketch: Sketch, place: Point) -> Pen {
  match self {
    :waiting_off_bank(reach) => land_on(sketch, reach, place)
    :waiting_on_bank(reach, last_place) => {
      is_setting_out = not reach.covers(place) or sketch.meets_stream(last_place, place)
      if is_setting_out { :drawing } else { :waiting_on_bank(reach, place) }
    }
    :drawing => :drawing
  }
}

// The pen at a place, if the pointer hasn't been on the line's own bank before.
fn land_on(sketch: Sketch, reach: Reach, place: Point) -> Pen {
  if not reach.covers(place) { return :drawing }
  if sketch.meets_stream(sketch.tip(), place) { return :waiting_off_bank(reach) }
  :waiting_on_bank(reach, place)
}

// Lifting while the line waits is a tap, which is its next point unless it only picked up the
// marker. A tap on a stream is always meant for the stream.
pub fn Pen.draws_if_lifted_at(self, sketch: Sketch, place: Point) -> Bool {
  match self {
    :waiting_off_bank(reach) | :waiting_on_bank(reach, _) => {
      is_on_marker = sketch.is_blank() and reach.covers(place)
      not is_on_marker or sketch.stream_at(place) is not none
    }
    :drawing => false
  }
}
