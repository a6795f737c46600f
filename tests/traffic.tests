// Random traffic of several kinds, which suits a radius of 10.

import corridors { Options }
import random { Rng }
import /src/plane { point }
import ./helpers { Paths, toward, usual }

pub type Kind = commuters | wanderers | streets | rings | crowd | jitter | lanes

pub fn some_paths(seed: Int, kind: Kind) -> Paths {
  var rng = random.new(seed)
  match kind {
    :commuters => commuters(edit rng)
    :wanderers => wanderers(edit rng)
    :streets => streets(edit rng)
    :rings => rings(edit rng)
    :crowd => crowd(edit rng)
    :jitter => jitter(edit rng)
    :lanes => lanes(edit rng)
  }
}

// Each option has its default half of the time.
pub fn some_options(seed: Int) -> Options {
  var rng = random.new(~seed), options = usual
  if rng.chance(0.5) { options.min_paths = rng.between(2, 5) }
  if rng.chance(0.5) { options.max_angle = F64(rng.between(1, 60)) }
  if rng.chance(0.5) { options.tolerance = F64(rng.between(0, 10)) }
  options.ignore_direction = rng.chance(0.5)
  options
}

// Paths that go back and forth among a few shared places, each with its own drift and noise.
fn commuters(edit rng: Rng) -> Paths {
  places = List.filled_by(2 + rng.below(4), _ => point(rng.float(), rng.float()) * 200.0)
  noise = 4.0 * rng.float()

  List.filled_by(rng.below(14), _ => {
    drift = point(rng.normal(), rng.normal()) * 4.0
    stops = List.filled_by(2 + rng.below(4), _ => places[rng.below(places.size)] + drift)
    List.filled_by(5 * (stops.size - 1), i => {
      stops[i / 5].mix(stops[i / 5 + 1], F64(i % 5) / 5.0)
        + point(rng.normal(), rng.normal()) * noise
    })
  })
}

// Random walks in a small field, which meet only by chance.
fn wanderers(edit rng: Rng) -> Paths {
  List.filled_by(rng.below(14), _ => {
    var spot = point(rng.float(), rng.float()) * 60.0
    List.filled_by(rng.below(25), _ => {
      spot += point(rng.normal(), rng.normal()) * 9.0
      spot
    })
  })
}

// Walks on a grid whose lines are a radius or so apart, with stops, U-turns and many exact ties.
fn streets(edit rng: Rng) -> Paths {
  block = [5.0, 10.0, 20.0][rng.below(3)]
  List.filled_by(rng.below(10), _ => {
    var spot = point(0.0, 0.0)
    List.filled_by(rng.below(15), _ => {
      street = block * F64(rng.below(5))
      if rng.chance(0.5) { spot.x = street } else { spot.y = street }
      spot
    })
  })
}

// Up to two laps around a shared ring, in either direction.
fn rings(edit rng: Rng) -> Paths {
  inner = 10.0 + 70.0 * rng.float()
  List.filled_by(rng.below(10), _ => {
    (size, start) = (inner + 15.0 * rng.float(), 7.0 * rng.float())
    step = if rng.chance(0.7) { 0.3 } else { -0.3 }
    List.filled_by(rng.below(42), i => toward(start + step * F64(i)) * size)
  })
}

// A broad herd beside a tight file. Each starts and stops abruptly, and not where the other does.
fn crowd(edit rng: Rng) -> Paths {
  ahead = toward(7.0 * rng.float())
  var paths = Paths()
  for spacing in [9.9 * rng.float(), -0.1] {
    (from, to) = (20.0 * rng.float(), 40.0 + 20.0 * rng.float())
    for lane in 0..rng.below(60) {
      paths.push([from, to].map(x => point(x, spacing * F64(lane)).rotate(ahead)))
    }
  }

  paths
}

// One straight road, with each point off by up to half a radius or so.
fn jitter(edit rng: Rng) -> Paths {
  (stride, noise) = (4.0 + 8.0 * rng.float(), 8.0 + 4.0 * rng.float())
  List.filled_by(rng.below(20), _ => {
    List.filled_by(15, i => point(stride * F64(i) + noise * rng.float(), noise * rng.float()))
  })
}

// Three lanes side by side, whose paths now and then change to any of them.
fn lanes(edit rng: Rng) -> Paths {
  (pitch, breadth) = (10.0 + 15.0 * rng.float(), 5.0 * rng.float())
  List.filled_by(rng.below(18), _ => {
    var lane = rng.below(3)
    offset = breadth * rng.float()
    List.filled_by(6, i => {
      if rng.chance(0.1) { lane = rng.below(3) }
      point(40.0 * F64(i), pitch * F64(lane) + offset)
    })
  })
}

// A few herds that all go east, each with its own breadth, start and stop.
pub fn eastbound_herds(seed: Int) -> Paths {
  var rng = random.new(seed), paths = Paths()
  for _ in 0..rng.between(2, 6) {
    (edge, spacing) = (20.0 * rng.float() - 10.0, rng.float() * [-9.0, 0.0, 9.0][rng.below(3)])
    from = 40.0 * rng.float()
    to = from + rng.float() * [3.0, 40.0][rng.below(2)]
    for lane in 0..rng.below(12) {
      paths.push([from, to].map(x => point(x, edge + spacing * F64(lane))))
    }
  }

  paths
}
