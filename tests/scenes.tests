import ./helpers { Paths, copies, through }

// Small scenes, drawn by hand, that the tests of links, routes and stages each look at.

pub fn corner(count: Size = 3) -> Paths { copies(count, [(0, 0), (300, 0), (300, 300)]) }

pub fn road() -> Paths { copies(3, [(0, 0), (600, 0)]) }

pub fn corner_both_ways() -> Paths { corner(2) + copies(2, [(300, 300), (300, 0), (0, 0)]) }

pub fn fork() -> Paths { corner() + copies(3, [(0, 0), (300, 0), (300, -300)]) }

pub fn out_and_back() -> Paths { copies(3, [(0, 0), (300, 0), (0, 0)]) }

// Paths 3 and 4 step off the road and come back. One goes just four radii, and the other farther.
pub fn road_with_rests() -> Paths {
  road() + [40, -41].map(y => through([(0, 0), (300, 0), (300, y), (300, 0), (600, 0)]))
}

// The four corners of a square, again and again.
fn laps(count: Size) -> List<(Int, Int)> {
  List.filled_by(4 * count, i => [(0, 0), (300, 0), (300, 300), (0, 300)][i % 4])
}

pub fn square(lap_count: Size) -> Paths { copies(3, laps(lap_count) + [(0, 0)]) }

// Only path 6 goes from one of the two roads to the other.
pub fn two_roads_and_a_patrol() -> Paths {
  copies(3, [(0, 0), (300, 0)]) + copies(3, [(300, 0), (300, 300)]) + copies(1, laps(5))
}

pub fn going_nowhere() -> Paths {
  [[], through([(5, 5)]), through([(5, 5), (5, 5)]), through([(0, 0), (9, 0)])]
}
