// Guards the rule that a convoy is never solo while it moves. A convoy is `min_paths` or more paths
// with just the same points, and the rule is number 8 in NOTES.md.
//
// The rule isn't proved, so each stage that can leave a segment solo needs a guard of its own:
// - One that takes segments out of a bundle or a strand asks `droppable`, as overlaps and wobbles
//   do. It only looks at the stretch in question, since the search doesn't have the paths' points.
// - One that drops whole corridors after the search asks `members`, as short_routes does. That goes
//   by whole paths, or any few that shared one exact piece would keep a short route.
// - tidy needs neither, since it keeps a strand if any `min_paths` paths would be solo without it.
//
// "Enough paths that go together all the way are never solo", in tests/rules.tests, tries them all.

import ./context { Context }
import ./plane { Point }
import ./segments { are_under }

// The segments `first..end`, which follow each other on one path.
pub data Stretch { first: Size, end: Size }

// Whether the stretches name only the first `count` segments.
pub spec fn are_within(stretches: [Stretch], count: Int) -> Bool {
  every stretch in stretches { stretch.first < stretch.end <= count }
}

// Those of the stretches that can't be a convoy's, since fewer than `min_paths` paths have one
// between just the same two points. If `is_either_way`, a stretch and its reverse count together,
// which spares more than a convoy needs.
pub fn droppable(
  context: Context,
  take stretches: List<Stretch>,
  is_either_way: Bool,
) -> List<Stretch> {
  proved require are_within(stretches, context.size())
  claim are_within(result, context.size())

  stretches.sort_by(stretch => ends_of(context, stretch, is_either_way))

  var found = List<Stretch>()
  for alike in stretches.chunks_by(stretch => ends_of(context, stretch, is_either_way)) {
    if not context.has_enough_paths(alike.map(stretch => stretch.first)) { found.extend(alike) }
  }

  found
}

// Where a stretch starts and ends, in a form that can be sorted.
fn ends_of(context: Context, stretch: Stretch, is_either_way: Bool) -> ((F64, F64), (F64, F64)) {
  proved require stretch.first < stretch.end <= context.size()

  (start, end) = (context.segments[stretch.first].start, context.segments[stretch.end - 1].end)
  a = (start.x, start.y)
  b = (end.x, end.y)
  if is_either_way and b < a { (b, a) } else { (a, b) }
}

// Paths whose first `shared` points are the same.
data Group { paths: List<Size>, shared: Size }

// How many points a path shares with another, and the bits of its next one, if it has any more.
data Parting { shared: Size, next: (u64, u64)? }

// Whether each path is in a convoy. The paths are split into groups by where they part, so each is
// only read for as long as it has company. Hashing all the points would be simpler, but can take
// half as long as finding the corridors.
pub fn members(paths: [List<Point>], min_paths: Int) -> List<Bool> {
  claim result.size == paths.size

  var is_member = List.filled(paths.size, false)
  var pending: List<Group> = [Group { paths: List.filled_by(paths.size, path => path), shared: 0 }]
  while pending.pop() is some(group) {
    invariant is_member.size == paths.size
      and every own in pending { are_under(own.paths, paths.size) }

    leader = group.paths.first() else continue
    branches = group.paths.group_by(path => parting(paths[path], paths[leader], group.shared))
    for fork, branch in branches {
      if branch.size < min_paths { continue }
      if fork.next is none {
        for path in branch { is_member[path] = true }
      } else {
        pending.push(Group { paths: branch, shared: fork.shared + 1 })
      }
    }
  }

  is_member
}

// The first `known` points are already known to be the same.
fn parting(path: [Point], leader: [Point], known: Size) -> Parting {
  end = min(path.size, leader.size)
  var shared = known
  while shared < end and path[shared] == leader[shared] { shared += 1 }

  // Adding 0 turns -0 into 0, so that equal points have equal bits.
  next = path.get(shared).map(spot => ((spot.x + 0.0).bits(), (spot.y + 0.0).bits()))
  Parting { shared, next }
}
