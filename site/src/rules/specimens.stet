// A small, textbook example of each landform. Its contours and runoff come from the same code as a
// map's do.
import ./contours { Contour, contours_of }
import ./geometry { Point }
import ./ground { Ground }
import ./landforms { Landform }
import ./runoff { path_from }

pub const specimen_size = Point(320, 240)

pub data Specimen { contours: List<Contour>, trickles: List<List<Point>> }

pub fn specimen_of(landform: Landform) -> Specimen {
  ground = ground_of(landform)
  trickles = drops_on(landform).map(drop => {
    path_from(ground, specimen_size / 2.0 + drop).filter(point => ground.depth_inside(point) > 14.0)
  })

  Specimen { contours: contours_of(ground), trickles }
}

fn ground_of(landform: Landform) -> Ground {
  Ground(33, 25, point => height_of(landform, point - specimen_size / 2.0))
}

fn height_of(landform: Landform, from_middle: Point) -> F64 {
  match landform {
    :hill => knoll(from_middle, 120)
    :valley => 0.3 * from_middle.x.hypot(14) - 0.2 * from_middle.y
    :ridge => -0.36 * from_middle.x.hypot(35) - 0.2 * from_middle.y
    :saddle => knoll(from_middle - Point(95, 0), 70) + knoll(from_middle + Point(95, 0), 70)
  }
}

fn knoll(from_top: Point, width: F64) -> F64 {
  86.0 / (1.0 + from_top.dot(from_top) / (width * width))
}

fn drops_on(landform: Landform) -> List<Point> {
  match landform {
    :hill => [Point(20, -10), Point(-20, -10), Point(0, 20)]
    :valley => [Point(-110, -90), Point(120, -50)]
    :ridge => [Point(-12, -90), Point(12, -50)]
    :saddle => [Point(-50, 12), Point(50, -12)]
  }
}
