// Times large inputs of the shapes that are likeliest to be slow. The argument scales their sizes.

import corridors { Options, Point }
import random

fn main() {
  scale = if Env.args() is [word] { word.to_int() else panic("expected a number") } else { 1 }
  var rng = random.new(1)

  time("one crowded two-way road", List.filled_by(10_000 * scale, i => {
    List.filled_by(100, k => Point {
      x: 10.0 * F64(if i % 2 == 0 { k } else { 99 - k }) + rng.normal(),
      y: F64(i % 7) + rng.normal(),
    })
  }))

  time("two crowded lanes", List.filled_by(10_000 * scale, i => {
    List.filled_by(100, k => Point {
      x: 7.0 * F64(k) + rng.float(),
      y: 7.0 * F64(k) + 18.0 * F64(i % 2) + rng.float(),
    })
  }))

  time("a crowded road that bends", List.filled_by(50_000 * scale, _ => {
    corners = [(0.0, 0.0), (200.0, 0.0), (231.0, 25.0), (245.0, 62.0)]
    corners.map(((x, y)) => Point { x: x + rng.normal(), y: y + rng.normal() })
  }))

  time("a street grid", List.filled_by(10_000 * scale, _ => {
    var spot = Point { x: 200.0 * F64(rng.below(30)), y: 200.0 * F64(rng.below(30)) }
    var step = Point { x: 20.0, y: 0.0 }
    List.filled_by(100, k => {
      if k % 10 == 0 and rng.chance(0.5) { step = step.perpendicular() * F64(2 * rng.below(2) - 1) }
      spot += step
      spot + Point { x: rng.normal(), y: rng.normal() }
    })
  }))

  time("random walks", List.filled_by(10_000 * scale, _ => {
    var spot = Point { x: rng.float(), y: rng.float() } * 3000.0
    List.filled_by(100, _ => {
      spot += Point { x: rng.normal(), y: rng.normal() } * 8.0
      spot
    })
  }))

  time("two paths with many laps", List.filled_by(2, _ => {
    List.filled_by(
      500_000 * scale,
      k => Point { x: (0.1 * F64(k)).cos(), y: (0.1 * F64(k)).sin() } * 100.0,
    )
  }))

  time("one long, noisy line", [
    List.filled_by(1_000_000 * scale, k => Point { x: F64(k), y: 9.0 * rng.float() }),
  ])

  time("copies of a path with many points", List.filled_by(10_000 * scale, _ => {
    List.filled_by(1000, k => Point { x: 0.05 * F64(k), y: 0.0 })
  }))

  time("three paths on a long staircase", List.filled_by(3, lane => {
    List.filled_by(100_000 * scale, k => Point {
      x: F64(20 * ((k + 1) / 2) + lane),
      y: F64(20 * (k / 2) - lane),
    })
  }))

  time("straight paths on one road", List.filled_by(50_000 * scale, k => {
    [0.0, 400.0].map(x => Point { x, y: F64(k) / F64(10_000 * scale) })
  }))

  time("ten parked robots", parked(10, 160_000 * scale, edit rng))
  time("many short stops in one place", parked(15_000 * scale, 100, edit rng))

  time("a twentieth of a fleet as the minimum", fleet(1000.0, scale), 500 * scale)
  time("half of a fleet as the minimum", fleet(100.0, scale), 5000 * scale)
}

// Straight paths that are all within the radius of each other.
fn fleet(length: F64, scale: Int) -> List<List<Point>> {
  List.filled_by(10_000 * scale, k => [0.0, length].map(x => Point {
    x,
    y: F64(k) / F64(1000 * scale),
  }))
}

// Paths that stay at the origin, with fixes that are off by up to 8 each way.
fn parked(count: Size, fixes: Size, edit rng: random.Rng) -> List<List<Point>> {
  List.filled_by(count, _ => List.filled_by(fixes, _ => {
    Point { x: rng.float() - 0.5, y: rng.float() - 0.5 } * 16.0
  }))
}

// Times a call without `min_length`, and then one with it.
fn time(name: Str, paths: [List<Point>], min_paths: Int = 3) {
  for min_length in [0.0, 100.0] {
    start = Clock.monotonic()
    found = corridors.find(paths, Options { radius: 10.0, min_paths, min_length })
    took = Clock.monotonic() - start
    pieces = found.journeys.sum(journey => journey.pieces.size)
    Log.line(
      "{name}, min_length {min_length}: {pieces} pieces, {found.corridors.size} corridors, {took}"
    )
  }
}
