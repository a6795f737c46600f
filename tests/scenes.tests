// Drawn traffic for the tests of links, routes and stages, which suits a radius of 10.

import corridors { Findings, Options, Point }
import /src/shapes { through }

pub const usual = Options { radius: 10.0 }
pub const either_way = Options { radius: 10.0, ignore_direction: true }

pub type Paths = List<List<Point>>

pub fn compass(found: Findings, corridor: Size) -> Str {
  way = found.corridors[corridor].direction
  if way.x.abs() > way.y.abs() {
    if way.x > 0.0 { "east" } else { "west" }
  } else {
    if way.y > 0.0 { "north" } else { "south" }
  }
}

pub fn copies(count: Size, corners: [(Int, Int)]) -> Paths { List.filled(count, through(corners)) }

pub fn corner(count: Size = 3) -> Paths { copies(count, [(0, 0), (300, 0), (300, 300)]) }

pub fn road() -> Paths { copies(3, [(0, 0), (600, 0)]) }

pub fn corner_both_ways() -> Paths { corner(2) + copies(2, [(300, 300), (300, 0), (0, 0)]) }

pub fn fork() -> Paths { corner() + copies(3, [(0, 0), (300, 0), (300, -300)]) }

pub fn out_and_back() -> Paths { copies(3, [(0, 0), (300, 0), (0, 0)]) }

// Paths 3 and 4 step off the road and come back. One goes just four radii, and the other farther.
pub fn road_with_rests() -> Paths {
  road() + [40, -41].map(y => through([(0, 0), (300, 0), (300, y), (300, 0), (600, 0)]))
}

// The four corners of a square, again and again.
fn laps(count: Size) -> List<(Int, Int)> {
  List.filled_by(4 * count, i => [(0, 0), (300, 0), (300, 300), (0, 300)][i % 4])
}

pub fn square(lap_count: Size) -> Paths { copies(3, laps(lap_count) + [(0, 0)]) }

// Only path 6 goes from one of the two roads to the other.
pub fn two_roads_and_a_patrol() -> Paths {
  copies(3, [(0, 0), (300, 0)]) + copies(3, [(300, 0), (300, 300)]) + copies(1, laps(5))
}

pub fn going_nowhere() -> Paths {
  [[], through([(5, 5)]), through([(5, 5), (5, 5)]), through([(0, 0), (9, 0)])]
}
