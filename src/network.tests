import ./plane { point }

const pairs = Options { radius: 1.0, min_paths: 2 }

fn piece_toward(x: F64) -> Piece {
  Piece { from: 0.0, to: 1.0, start: point(0.0, 0.0), end: point(x, 0.0) }
}

fn eastward(width: F64) -> Strand {
  Strand {
    axis: point(1.0, 0.0),
    members: [],
    center_line: [point(0.0, 0.0), point(1.0, 0.0)],
    width,
    max_width: width,
  }
}

test "a strand needs different paths, however many pieces it has" {
  east = piece_toward(1.0)
  network = admit(
    [[east, east, east, east], [east, east]],
    [[0, 0, 0, 1], [none, 1]],
    [eastward(5.0), eastward(6.0)],
    pairs,
  )
  expect network.corridors.map(corridor => corridor.width) == [6.0]
  expect network.corridors[0].paths == [0, 1]
  expect network.labels == [[none, none, none, 0], [none, 0]]
}

test "a piece that heads the other way counts only if direction is ignored" (
  ignore_direction: Bool,
) {
  network = admit(
    [[piece_toward(1.0)], [piece_toward(-1.0)]],
    [[0], [0]],
    [eastward(5.0)],
    Options { ..pairs, ignore_direction },
  )
  expect network.corridors.size == Int(ignore_direction)
}

test "a piece that's far from the center line doesn't make up the numbers" {
  (shift, is_near) =
    each((point(0.0, 13.0), true), (point(0.0, -13.1), false), (point(13.6, 0.0), false))
  east = piece_toward(1.0)
  moved = Piece { ..east, start: east.start + shift, end: east.end + shift }
  expect admit([[east], [moved]], [[0], [0]], [eastward(5.0)], pairs).corridors.size == Int(is_near)
}
