import /tests/helpers { close }
import ./plane { point }

// Its widest angle is about 37 degrees.
const limits = Closeness { ..close, cosine: 0.8 }

fn line(x1: F64, y1: F64, x2: F64, y2: F64) -> Segment { Segment(0, point(x1, y1), point(x2, y2)) }

fn east() -> Segment { line(0.0, 0.0, 20.0, 0.0) }

test "neighbors are close sideways" {
  expect limits.are_neighbors(east(), line(0.0, 10.0, 20.0, 10.0))
  expect not limits.are_neighbors(east(), line(0.0, -10.1, 20.0, -10.1))
}

test "neighbors are close lengthwise" {
  expect limits.are_neighbors(east(), line(25.0, 0.0, 35.0, 0.0))
  expect not limits.are_neighbors(east(), line(25.1, 0.0, 35.0, 0.0))
  expect not limits.are_neighbors(east(), line(-9.0, 0.0, -5.1, 0.0))
}

test "neighbors are close in angle" {
  expect limits.are_neighbors(east(), line(0.0, -7.0, 20.0, 7.0))
  expect not limits.are_neighbors(east(), line(0.0, -8.0, 20.0, 8.0))
}

test "opposite directions are neighbors only if direction is ignored" {
  west = line(20.0, 1.0, 0.0, 1.0)
  either_way = Closeness { ..limits, ignore_direction: true }
  expect not limits.are_neighbors(east(), west)
  expect either_way.are_neighbors(east(), west)
  expect not either_way.are_neighbors(east(), line(10.0, -10.0, 10.0, 10.0))
}

test "a segment of no length has no neighbors" {
  expect not limits.are_neighbors(east(), line(10.0, 0.0, 10.0, 0.0))
}

test "a neighbor that only meets a segment's end doesn't accompany it" {
  next = line(20.0, 0.0, 40.0, 0.0)
  expect limits.are_neighbors(next, east()) and not limits.accompanies(next, east())
  expect limits.accompanies(line(15.0, 3.0, 35.0, 3.0), east())
}

fn small_line(ends: [i8; 4]) -> Segment {
  line(F64(ends[0] % 16), F64(ends[1] % 16), F64(ends[2] % 16), F64(ends[3] % 16))
}

test "the order of the two doesn't matter" (a: [i8; 4], b: [i8; 4]) {
  expect limits.are_neighbors(small_line(a), small_line(b))
    == limits.are_neighbors(small_line(b), small_line(a))
}
