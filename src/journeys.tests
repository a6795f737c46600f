import ./plane { point }

// A journey along the x axis, through two corridors that both run east.
fn journey_of(stops: [F64], labels: [Size?]) -> Journey {
  corridor = Corridor {
    center_line: [],
    width: 1.0,
    max_width: 1.0,
    direction: point(1.0, 0.0),
    paths: [],
  }

  pieces = List.filled_by(labels.size, i => {
    Piece {
      from: F64(i),
      to: F64(i + 1),
      start: point(stops[i], 0.0),
      end: point(stops[i + 1], 0.0),
    }
  })

  Journey { pieces, legs: legs_of(pieces, labels, [corridor, corridor]), stages: [] }
}

test "pieces in a row with one label make one leg" {
  journey = journey_of([0.0, 1.0, 3.0, 6.0, 10.0, 15.0], [none, none, 1, 1, 0])
  expect "{journey}" == "solo, corridor 1, corridor 0"
  expect journey.legs.map(leg => (leg.from, leg.to, leg.length))
    == [(0.0, 2.0, 3.0), (2.0, 4.0, 7.0), (4.0, 5.0, 5.0)]
}

test "turning back starts a new leg in a corridor, but not outside one" {
  expect "{journey_of([0.0, 5.0, 0.0], [0, 0])}" == "corridor 0, corridor 0 reversed"
  expect "{journey_of([0.0, 5.0, 0.0], [none, none])}" == "solo"
}

test "no pieces make no legs" { expect journey_of([0.0], []).legs.is_empty() }
