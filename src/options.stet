// The user's choices, and the checks on them and on the paths.

import ./plane { Point }
import ./segments { Closeness }

// Distances are squared along the way, and these keep the squares inside an F64's range.
const largest_distance = 1e100
const smallest_radius = 1e-100

// This far from the origin, floats are a fiftieth of a radius apart. Much farther, and cutting a
// straight run gives a staircase, whose steps head every which way.
const most_radii = 1e14

// In degrees. A corridor's direction is one piece's heading, and `plane.joining_cosine` keeps out
// any piece that's farther than this from it, so a wider angle couldn't be honored.
const widest_angle = 60.0

// Rounding can leave the cosine between a heading and itself this far under 1.
const greatest_cosine = 1.0 - 1e-15

// Distances are in the same units as the points.
pub data Options {
  // How far apart two paths may be sideways, and still be traveling together.
  radius: F64,
  // How many different paths a corridor needs.
  min_paths: Int = 3,
  // How far apart two pieces' headings may be, in degrees, up to 60.
  max_angle: F64 = 30.0,
  // How far simplifying may move a path. If it's none, that's half the radius.
  tolerance: F64? = none,
  // Whether paths that go opposite ways can share a corridor.
  ignore_direction: Bool = false,
  // How far a pause may stray, and how far apart two corridors' ends may be joined. If it's none,
  // that's four radii.
  slack: F64? = none,
  // A route that's shorter than this is left out, along with its corridors.
  min_length: F64 = 0.0,
  // Keeps a stray point, or a radius in the wrong units, from filling the memory.
  max_pieces: Size = 10_000_000,
}

pub type Problem =
  | bad_radius
  | bad_min_paths
  | bad_max_angle
  | bad_tolerance
  | bad_slack
  | bad_min_length
  | bad_point(Location)
  | too_many_pieces(Size)
  | too_far_out(Location)

pub data Location { path: Size, index: Size }

pub Problem is Shown {
  fn text(self) -> Text {
    match self {
      :bad_radius => "radius has to be from 1e-100 to 1e100"
      :bad_min_paths => "min_paths has to be at least 2"
      :bad_max_angle => "max_angle has to be over 0 and at most 60 degrees"
      :bad_tolerance => "tolerance has to be from 0 to 1e100"
      :bad_slack => "slack has to be from 0 to 1e100"
      :bad_min_length => "min_length has to be from 0 to 1e100"
      :bad_point(at) => "point {at.index} of path {at.path} needs coordinates from -1e100 to 1e100"
      :too_many_pieces(path) => "path {path} takes the number of pieces over max_pieces: look for a stray point, or raise radius or max_pieces"
      :too_far_out(at) => "point {at.index} of path {at.path} has a coordinate over 1e14 times the radius, where floats are too coarse: look for a stray point, raise radius or move the origin"
    }
  }
}

// Each test is written so that a NaN fails it.
pub fn check(options: Options, paths: [List<Point>]) fails Problem {
  if not (smallest_radius <= options.radius <= largest_distance) { fail :bad_radius }
  if options.min_paths < 2 { fail :bad_min_paths }
  if not (0.0 < options.max_angle <= widest_angle) { fail :bad_max_angle }
  if not (0.0 <= turn_tolerance(options) <= largest_distance) { fail :bad_tolerance }

  // The default isn't tested, since the largest radius takes it over the limit.
  if options.slack is some(given) and not (0.0 <= given <= largest_distance) { fail :bad_slack }
  if not (0.0 <= options.min_length <= largest_distance) { fail :bad_min_length }

  for path, points in paths {
    if points.find_where(spot => not is_within(spot, largest_distance)) is some(index) {
      fail :bad_point(Location { path, index })
    }

    farthest = most_radii * options.radius
    if points.find_where(spot => not is_within(spot, farthest)) is some(index) {
      fail :too_far_out(Location { path, index })
    }
  }
}

fn is_within(spot: Point, limit: F64) -> Bool { spot.x.abs() <= limit and spot.y.abs() <= limit }

pub fn turn_tolerance(options: Options) -> F64 { options.tolerance else (options.radius / 2.0) }

pub fn slack(options: Options) -> F64 { options.slack else (4.0 * options.radius) }

// This is also how finely a journey is told, since a piece is never partly in a corridor.
pub fn longest_piece(options: Options) -> F64 { 2.0 * options.radius }

pub fn closeness(options: Options) -> Closeness {
  Closeness {
    radius: options.radius,
    lengthwise: options.radius / 2.0,
    cosine: min(options.max_angle.to_radians().cos(), greatest_cosine),
    ignore_direction: options.ignore_direction,
  }
}
