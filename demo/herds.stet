// Made-up tracks of migrating animals, which wander a little and share only parts of their ways.

import corridors { Point }
import random

type Trail = List<(Int, Int)>

pub data Animal { name: Text, path: List<Point> }

pub fn animals() -> List<Animal> {
  pass: Trail = [(250, 300), (350, 290), (450, 310)]
  north: Trail = [(540, 250), (620, 170), (730, 130)]
  south: Trail = [(560, 360), (680, 400), (790, 480)]
  homeward: Trail = [(760, 540), (560, 520), (330, 470), (345, 370)]

  var rng = random.new(7), herd = List<Animal>()
  for i in 0..10 {
    branch = if i % 2 == 0 { north } else { south }
    finish = if i % 2 == 0 { (880, 20 + 25 * i) } else { (900, 380 + 22 * i) }
    herd.push(Animal {
      name: "elk {i + 1}",
      path: wander([(30, 60 + 50 * i)] + copy pass + branch + [finish], edit rng),
    })
  }

  for i in 0..4 {
    trail = [(900, 440 + 50 * i)] + copy homeward + [(150, 380 + 70 * i)]
    herd.push(Animal { name: "deer {i + 1}", path: wander(trail, edit rng) })
  }

  // One animal takes the pass the other way, and another patrols its territory six times.
  herd.push(Animal {
    name: "moose",
    path: wander([(520, 60)] + pass.reversed() + [(120, 590)], edit rng),
  })

  lap = [(250, 60), (380, 50), (400, 170), (270, 180)]
  herd.push(Animal { name: "wolf", path: wander(List.filled_by(25, i => lap[i % 4]), edit rng) })
  herd
}

// Passes near each waypoint, and takes a noisy fix every few steps.
fn wander(waypoints: [(Int, Int)], edit rng: random.Rng) -> List<Point> {
  stops = waypoints.map(((x, y)) => Point { x: F64(x), y: F64(y) } + noise(4.0, edit rng))
  var path = List<Point>()
  for i in 1..stops.size {
    for step in 0..20 {
      path.push(stops[i - 1].mix(stops[i], F64(step) / 20.0) + noise(0.8, edit rng))
    }
  }

  path
}

fn noise(size: F64, edit rng: random.Rng) -> Point {
  Point { x: rng.normal(), y: rng.normal() } * size
}
