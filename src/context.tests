import /tests/helpers { context_of, copies }

test "a path counts once, however many of its segments there are and in whatever order" {
  // Each path has two segments.
  context = context_of(copies(3, [(0, 0), (40, 0)]))
  expect context.path_count([0, 1, 2, 0, 3]) == 2 and context.path_count([]) == 0
  expect context.path_count([0, 2, 4], limit: 2) == 2
  expect context.has_enough_paths([4, 0, 2]) and not context.has_enough_paths([0, 2, 1, 3])
}
