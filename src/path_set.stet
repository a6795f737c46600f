// A set of paths' numbers, for a search that fills and empties it once for each segment. It's many
// times faster than hashing them, and emptying it only costs as much as it holds. But making one
// costs as much as the highest path's number, so a single count uses `Context.path_count` instead.

import ./segments { are_under }

pub type PathSet { is_in: List<Bool> = [], paths: List<Size> = [] }
  claim are_under(@paths, @is_in.size)

pub fn PathSet.new() -> PathSet { PathSet {} }

pub fn PathSet.size(self) -> Size { @paths.size }

pub fn PathSet.has(self, path: Size) -> Bool { path < @is_in.size and @is_in[path] }

pub fn PathSet.add(edit self, path: Size) {
  @is_in.grow_to(path + 1, false)
  if not replace(edit @is_in[path], true) { @paths.push(path) }
}

pub fn PathSet.clear(edit self) {
  for path in @paths { @is_in[path] = false }
  @paths.clear()
}
