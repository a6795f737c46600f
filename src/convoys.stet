// Finds the paths that are in a convoy, which is `min_paths` or more with just the same points.

import ./plane { Point }
import ./segments { are_under }

// Paths whose first `shared` points are the same.
data Group { paths: List<Size>, shared: Size }

// How many points a path shares with another, and the bits of its next one, if it has any more.
data Parting { shared: Size, next: (u64, u64)? }

// Whether each path is in a convoy. The paths are split into groups by where they part, so each is
// only read for as long as it has company. Hashing all the points would be simpler, but can take
// half as long as finding the corridors.
pub fn members(paths: [List<Point>], min_paths: Int) -> List<Bool> {
  claim result.size == paths.size

  var is_member = List.filled(paths.size, false)
  var pending: List<Group> = [Group { paths: List.filled_by(paths.size, path => path), shared: 0 }]
  while pending.pop() is some(group) {
    invariant is_member.size == paths.size
      and every own in pending { are_under(own.paths, paths.size) }

    leader = group.paths.first() else continue
    branches = group.paths.group_by(path => parting(paths[path], paths[leader], group.shared))
    for fork, branch in branches {
      if branch.size < min_paths { continue }
      if fork.next is none {
        for path in branch { is_member[path] = true }
      } else {
        pending.push(Group { paths: branch, shared: fork.shared + 1 })
      }
    }
  }

  is_member
}

// The first `known` points are already known to be the same.
fn parting(path: [Point], leader: [Point], known: Size) -> Parting {
  end = min(path.size, leader.size)
  var shared = known
  while shared < end and path[shared] == leader[shared] { shared += 1 }

  // Adding 0 turns -0 into 0, so that equal points have equal bits.
  next = path.get(shared).map(spot => ((spot.x + 0.0).bits(), (spot.y + 0.0).bits()))
  Parting { shared, next }
}
