import /tests/helpers { close }
import ./plane { point }
import ./segments { Segment }

// One path along the x axis.
fn walk(stops: [F64], path: Size = 0) -> List<Segment> {
  List.filled_by(stops.size - 1, i => Segment(path, point(stops[i], 0.0), point(stops[i + 1], 0.0)))
}

fn among(segments: [Segment], min_paths: Int = 1) -> Context {
  Context { segments, closeness: close, min_paths }
}

fn strand(length: F64, take members: List<Size> = []) -> Strand {
  Strand {
    axis: point(1.0, 0.0),
    members,
    center_line: [point(0.0, 0.0), point(length, 0.0)],
    width: 1.0,
    max_width: 1.0,
  }
}

fn closed(segments: [Segment], take labels: List<Size?>, is_busy: Bool) -> List<Size?> {
  is_each_busy = List.filled(segments.size, is_busy)
  close_gaps(among(segments), edit labels, copy labels, is_each_busy, [strand(50.0), strand(50.0)])
  labels
}

test "a short strand is dropped only if it adjoins a long one" {
  segments = walk([0.0, 20.0, 30.0]) + walk([0.0, 10.0], 1)
  strands = [strand(20.0, [0]), strand(10.0, [1]), strand(10.0, [2])]
  expect label(among(segments), [true, true, true], strands) == [0, 0, 2]
}

test "a short strand stays if enough of its paths would be solo without it" {
  segments = walk([0.0, 20.0, 30.0]) + walk([20.0, 30.0], 1) + walk([20.0, 30.0], 2)
  (strands, is_busy) = ([strand(20.0, [0]), strand(10.0, [1, 2, 3])], [true; 4])
  expect label(among(segments, min_paths: 2), is_busy, strands) == [0, 1, 1, 1]
  expect label(among(segments, min_paths: 3), is_busy, strands) == [0, 0, none, none]
}

test "a busy gap is shared between its two sides, unless it's long" {
  expect closed(walk([0.0, 20.0, 40.0, 60.0, 80.0]), [0, none, none, 1], true) == [0, 0, 1, 1]
  expect closed(walk([0.0, 20.0, 51.0, 81.0, 99.0]), [0, none, none, 1], true) == [0, none, none, 1]
}

test "a path that's alone for more than the radius stays solo" {
  expect closed(walk([0.0, 20.0, 30.0, 50.0]), [0, none, 0], false) == [0, 0, 0]
  expect closed(walk([0.0, 20.0, 31.0, 50.0]), [0, none, 0], false) == [0, none, 0]
}

test "a step backward stays solo" {
  expect closed(walk([0.0, 20.0, 15.0, 30.0]), [0, none, 0], true) == [0, none, 0]
}

test "a wobble in a gap isn't told as a trip back" {
  segments = walk([0.0, 20.0]) + through_gap() + walk([20.0, 40.0])
  (east, north) = (strand(50.0), Strand { ..strand(50.0), axis: point(0.0, 1.0) })
  var labels: List<Size?> = [0, none, none, 1]
  close_gaps(among(segments), edit labels, copy labels, [true; 4], [east, north])
  expect labels == [0, 1, none, 1]
}

// A step north, and then one east.
fn through_gap() -> List<Segment> {
  [Segment(0, point(20.0, 0.0), point(20.0, 5.0)), Segment(0, point(20.0, 5.0), point(25.0, 5.0))]
}

test "a small strand between two others is dropped if a path goes straight on without it" {
  segments = walk([0.0, 20.0, 40.0, 60.0]) + walk([10.0, 30.0, 50.0], 1)
  (is_busy, between) = ([true; 5], strand(30.0, [1]))
  expect label(among(segments), is_busy, [strand(99.0, [0, 3]), between, strand(99.0, [2, 4])])
    == [0, 0, 2, 0, 2]
  expect label(among(segments[..3]), is_busy[..3], [strand(99.0, [0]), between, strand(99.0, [2])])
    == [0, 1, 2]
}

test "a gap never takes a label from another path" {
  segments = walk([0.0, 5.0]) + walk([5.0, 10.0], 1) + walk([10.0, 15.0], 2)
  expect closed(segments, [0, none, 1], true) == [0, none, 1]
}
