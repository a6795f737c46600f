import /tests/helpers { by_steps, spot_at }
import ./plane { point }

fn pieces_of(path: [Point], tolerance: F64, longest: F64) -> List<Piece> {
  cut(path, tolerance, longest, 100_000) else panic("there's room")
}

test "a path of fewer than two points has no pieces" {
  expect pieces_of([], 1.0, 10.0).is_empty()
  expect pieces_of([point(1.0, 2.0)], 1.0, 10.0).is_empty()
}

test "a path that stands still is one piece of no length" {
  here = point(1.0, 2.0)
  expect pieces_of([here, here, here], 1.0, 10.0)
    == [Piece { from: 0.0, to: 2.0, start: here, end: here }]
}

test "a long run is cut evenly, however unevenly it was sampled" {
  pieces =
    pieces_of([point(0.0, 0.0), point(5.0, 0.0), point(10.0, 0.0), point(40.0, 0.0)], 1.0, 10.0)
  expect pieces.map(piece => piece.end.x) == [10.0, 20.0, 30.0, 40.0]
  expect pieces.map(piece => piece.to.round_to(2)) == [2.0, 2.33, 2.67, 3.0]
}

test "too many pieces are refused before they're made" {
  expect cut([point(0.0, 0.0), point(30.0, 0.0)], 1.0, 10.0, 3) is not none
  expect cut([point(0.0, 0.0), point(30.0, 0.0)], 1.0, 10.0, 2) is none
  expect cut([point(0.0, 0.0), point(1e90, 0.0)], 1.0, 10.0, 1000) is none
}

test "each piece is short, and ends near the position it gives" (
  steps: List<(i8, i8)>,
  quarters: u8,
) {
  path = by_steps(steps)
  tolerance = F64(quarters) / 4.0

  for piece in pieces_of(path, tolerance, 7.0) {
    expect piece.length() <= 7.0 + 1e-9
    expect plane.distance(spot_at(path, piece.to), piece.end) <= tolerance + 1e-9
  }
}
