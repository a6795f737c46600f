// What every stage of the search works with.

import ./pieces { Piece }
import ./plane { Heading }
import ./segments { Closeness, Segment, are_under }

pub data Context {
  // A segment's `id` is its position here. They're listed path by path, and in order within each,
  // so sorting ids puts each path's together, and the next id is the next step of the same path
  // unless that has ended. Only the index doesn't rely on this.
  segments: List<Segment>,
  closeness: Closeness,
  min_paths: Int,
} where min_paths >= 1

// `pieces` has a list for each path.
pub fn Context.new(pieces: [List<Piece>], closeness: Closeness, min_paths: Int) -> Context {
  proved require min_paths >= 1
  claim result.size() == pieces.sum(own => own.size)

  var segments = List<Segment>()
  for path, own in pieces {
    for piece in own { segments.push(Segment(path, piece.start, piece.end)) }
  }

  Context { segments, closeness, min_paths }
}

// The number of segments.
pub fn Context.size(self) -> Size { @segments.size }

pub fn Context.radius(self) -> F64 { @closeness.radius }

// The cosine of the angle between two segments' own headings, even if direction is ignored.
pub fn Context.cosine_between(self, a: Size, b: Size) -> F64 {
  proved require a < @size(), b < @size()

  @segments[a].heading.dot(@segments[b].heading)
}

// Whether segment `id` may be part of a corridor that runs along `axis`.
pub fn Context.may_join(self, id: Size, axis: Heading) -> Bool {
  proved require id < @size()

  @closeness.may_join(@segments[id], axis)
}

pub fn Context.share_a_path(self, a: Size, b: Size) -> Bool {
  proved require a < @size(), b < @size()

  @segments[a].path == @segments[b].path
}

// Whether there's a segment `id` that carries on along the same path as the one before it.
pub fn Context.is_joined(self, id: Size) -> Bool { 0 < id < @size() and @share_a_path(id - 1, id) }

// The segment that comes just after or just before segment `id` on its path.
pub fn Context.next_along(self, id: Size, is_forward: Bool) -> Size? {
  proved require id < @size()
  claim if result is some(next) { next < @size() }

  if is_forward {
    if @is_joined(id + 1) { id + 1 } else { none }
  } else {
    if @is_joined(id) { id - 1 } else { none }
  }
}

// Whether the segments `ids` are on at least `min_paths` different paths.
pub fn Context.has_enough_paths(self, ids: [Size]) -> Bool {
  proved require are_under(ids, @size())

  ids.size >= @min_paths and @path_count(ids, limit: @min_paths) >= @min_paths
}

// How many different paths the segments `ids` are on, up to `limit`. In a crowd, the first few
// reach that.
pub fn Context.path_count(self, ids: [Size], limit: Int = Int.max_value()) -> Size {
  proved require are_under(ids, @size())

  var paths = Set<Size>(), last: Size? = none
  for id in ids {
    if paths.size >= limit { break }

    // Looking up each of a path's many laps would be slow.
    path = @segments[id].path
    if path != last { paths.add(path) }
    last = path
  }

  paths.size
}
