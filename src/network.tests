import ./plane { point }

fn piece_toward(x: F64) -> Piece {
  Piece { from: 0.0, to: 1.0, start: point(0.0, 0.0), end: point(x, 0.0) }
}

fn eastward(width: F64) -> Strand {
  Strand { axis: point(1.0, 0.0), members: [], center_line: [], width, max_width: width }
}

test "a strand needs different paths, however many pieces it has" {
  east = piece_toward(1.0)
  network = admit(
    [[east, east, east, east], [east, east]],
    [[0, 0, 0, 1], [none, 1]],
    [eastward(5.0), eastward(6.0)],
    2,
    false,
  )
  expect network.corridors.map(corridor => corridor.width) == [6.0]
  expect network.corridors[0].paths == [0, 1]
  expect network.labels == [[none, none, none, 0], [none, 0]]
}

test "a piece that heads the other way counts only if direction is ignored" (
  ignore_direction: Bool,
) {
  network = admit(
    [[piece_toward(1.0)], [piece_toward(-1.0)]],
    [[0], [0]],
    [eastward(5.0)],
    2,
    ignore_direction,
  )
  expect network.corridors.size == Int(ignore_direction)
}
