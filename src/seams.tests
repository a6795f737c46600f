import /tests/helpers { context_of, copies, rounded, through, toward }

fn strand(corners: [(Int, Int)], degrees: F64) -> Strand {
  axis = toward(degrees.to_radians())
  Strand { axis, members: [], center_line: through(corners), width: 0.0, max_width: 0.0 }
}

// Three paths go east, and are in the first strand until x = 100, and then in the second.
fn closed(second: Strand, min_paths: Int = 3) -> List<List<(F64, F64)>> {
  context = context_of(copies(3, [(0, 0), (200, 0)]), min_paths: min_paths)
  labels: List<Size?> =
    context.segments.map(segment => if segment.middle().x < 100.0 { 0 } else { 1 })
  var strands: List<Strand> = [strand([(0, 0), (110, 0)], -20.0), second]
  close(context, edit strands, labels)
  strands.map(own => rounded(own.center_line))
}

test "lines that overlap are cut back to the middle" {
  expect closed(strand([(94, 0), (200, 0)], 40.0))
    == [[(0.0, 0.0), (102.0, 0.0)], [(102.0, 0.0), (200.0, 0.0)]]
}

test "a gap, a corner, a line off to the side and a trip that too few make are left alone" {
  (corners, min_paths) = each(
    ([(115, 0), (200, 0)], 3),
    ([(108, -2), (150, 70)], 3),
    ([(94, 11), (200, 11)], 3),
    ([(94, 0), (200, 0)], 4),
  )
  expect closed(strand(corners, 40.0), min_paths)
    == [[(0.0, 0.0), (110.0, 0.0)], rounded(through(corners))]
}
