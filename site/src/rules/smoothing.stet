// A divide is traced between posts, so it's a staircase. This smooths it, only to be looked at.
import ./geometry { Point }

// Each pass blends every point with its neighbors. This many spread a step over 20 m each way.
const passes = 50

// A point is held within some meters of where it was traced, which leaves a kink at a sharp corner.
// So the last few passes give it more room, to round that off.
table tether(passes_left: Int) -> F64 {
  1..=5 => 9.5
  else  => 6.0
}

pub fn smoothed(line: [Point]) -> List<Point> {
  claim keeps_to(result, line)

  var smooth = line.list()
  for pass in 0..passes {
    smooth = List.filled_by(line.size, at => {
      blended = blend_at(smooth, at)
      if blended.distance(line[at]) <= tether(passes - pass) { blended } else { smooth[at] }
    })
  }

  smooth
}

// It has the same ends, and each of its points is within 10 m of the one that it stands for.
spec fn keeps_to(smooth: [Point], line: [Point]) -> Bool {
  smooth.size == line.size and every at in 0..line.size {
    identical(smooth[at], line[at])
      or (0 < at < line.size - 1 and smooth[at].distance(line[at]) <= 10.0)
  }
}

fn blend_at(line: [Point], at: Int) -> Point {
  if at == 0 or at == line.size - 1 { return line[at] }
  line[at].toward(line[at - 1].toward(line[at + 1], 0.5), 0.5)
}
