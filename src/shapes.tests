// Paths for the tests to share.

import ./pieces
import ./plane { Point, point }
import ./segments { Segment }

pub fn through(corners: [(Int, Int)]) -> List<Point> {
  corners.map(((x, y)) => point(F64(x), F64(y)))
}

// Three copies of a path, each 2 higher than the last.
pub fn three_abreast(corners: [(Int, Int)]) -> List<List<Point>> {
  List.filled_by(3, i => through(corners).map(spot => spot + point(0.0, 2.0 * F64(i))))
}

// Goes counterclockwise around the origin, from the positive x axis.
pub fn arc(radius: F64, degrees: Size) -> List<Point> {
  List.filled_by(degrees + 1, i => {
    angle = F64(i).to_radians()
    point(angle.cos(), angle.sin()) * radius
  })
}

// Cuts the paths into pieces that suit a radius of 10.
pub fn segments_of(paths: [List<Point>]) -> List<Segment> {
  var segments = List<Segment>()
  for number, path in paths {
    cut = pieces.cut(path, 2.5, 20.0, 100_000) else panic("there's room")
    for index, piece in cut {
      segments.push(Segment(number, index, piece.start, piece.end))
    }
  }

  segments
}

pub fn rounded(line: [Point]) -> List<(F64, F64)> {
  line.map(spot => (spot.x.round_to(6), spot.y.round_to(6)))
}

pub fn distance_to_line(spot: Point, line: [Point]) -> F64 {
  var least = F64.infinity()
  for i in 1..line.size {
    step = line[i] - line[i - 1]
    share = if step.length() == 0.0 { 0.0 } else { (spot - line[i - 1]).dot(step) / step.dot(step) }
    least = min(least, (line[i - 1].mix(line[i], share.clamp(0.0, 1.0)) - spot).length())
  }

  least
}

// The place that a position such as 2.5 names.
pub fn spot_at(path: [Point], position: F64) -> Point {
  step = min(position.floor().to_int() else panic("it's finite"), path.size - 2)
  path[step].mix(path[step + 1], position - F64(step))
}
