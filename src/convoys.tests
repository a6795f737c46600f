import random
import /tests/helpers { context_of, copies, through }
import ./plane { point }

test "a convoy needs min_paths paths, wherever they are in the list" {
  (a, b) = (through([(0, 0), (80, 0)]), through([(0, 0), (80, 1)]))
  expect members([a, b, a, b, a], 3) == [true, false, true, false, true]
  expect members([a, b, a, b, a], 4) == [false, false, false, false, false]
  expect members([], 2).is_empty()
}

test "the points have to be the same, and in the same order" {
  other = each(through([(80, 0), (0, 0)]), through([(0, 0), (40, 0), (80, 0)]), through([(0, 0)]))
  expect members([through([(0, 0), (80, 0)]), other], 2) == [false, false]
}

test "0 and -0 are the same" {
  zeros: List<List<Point>> = [[point(0.0, -0.0)], [point(-0.0, 0.0)]]
  expect members(zeros, 2) == [true, true]
  expect members([through([(1, 1)])] + zeros, 2) == [false, true, true]
}

test "the convoys are those that comparing every pair gives" (seed: Int) {
  var rng = random.new(seed)
  min_paths = rng.between(2, 4)
  paths = List.filled_by(rng.below(60), _ => {
    through(List.filled_by(rng.below(5), _ => (rng.below(2), Int(rng.chance(0.2)))))
  })

  copies = paths.map(path => paths.count(other => other == path))
  expect members(paths, min_paths) == copies.map(count => count >= min_paths)
}

test "a stretch is spared if min_paths paths share it, which may take counting its reverse" {
  // Each path is one segment.
  context = context_of(copies(3, [(0, 0), (9, 0)]) + copies(1, [(9, 0), (0, 0)]))
  (ids, is_either_way, count) =
    each(([0, 1, 2], false, 0), ([0, 1, 3], false, 3), ([0, 1, 3], true, 0), ([0, 1, 1], true, 3))
  stretches = ids.map(id => Stretch { first: id, end: id + 1 })
  expect droppable(context, stretches, is_either_way).size == count
}
