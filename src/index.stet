// Finds a segment's neighbors without comparing it with every other segment.
//
// This is a k-d tree over where segments are, which way they head and how long they are. A busy
// corridor has thousands of neighbors for each segment, so no search lists them all: one stops as
// soon as it has seen enough paths, and the other skips what has already been taken. Each test that
// a search makes of a segment, it makes of whole nodes first, or it would go through a crowd that
// fails the test one by one. A crowd that passes them all is counted whole too.

import ./context { Context }
import ./path_set { PathSet }
import ./plane { Heading, Point }
import ./segments { Segment }

const leaf_size = 16

// An upright rectangle.
data Bounds { low: Point, high: Point }

fn Bounds.of(spot: Point) -> Bounds { Bounds { low: spot, high: spot } }

fn Bounds.including(self, spot: Point) -> Bounds {
  Bounds { low: @low.min(spot), high: @high.max(spot) }
}

fn Bounds.distance_to(self, spot: Point) -> F64 { plane.distance(spot, spot.max(@low).min(@high)) }

// No heading in the rectangle has a greater dot product than this with `heading`. At small angles
// that's a much closer limit than `span` gives, since the rectangle's corners are longer than 1.
fn Bounds.cosine_to(self, heading: Heading) -> F64 {
  step = heading - heading.max(@low).min(@high)
  1.0 + 1e-14 - step.dot(step) / 2.0
}

fn Bounds.seen_from(self, spot: Point) -> Bounds { Bounds { low: @low - spot, high: @high - spot } }

fn Bounds.perpendicular(self) -> Bounds {
  Bounds { low: plane.point(-@high.y, @low.x), high: plane.point(-@low.y, @high.x) }
}

// The least and the greatest dot product of a point in the rectangle with one of `directions`.
inline fn Bounds.span(self, directions: Bounds) -> (F64, F64) {
  (a, b) = (@low.times(directions.low), @low.times(directions.high))
  (c, d) = (@high.times(directions.low), @high.times(directions.high))
  (least, greatest) = (a.min(b).min(c.min(d)), a.max(b).max(c.max(d)))
  (least.x + least.y, greatest.x + greatest.y)
}

// How near the rectangle comes to the origin, measured along any of `directions`.
inline fn Bounds.nearest_along(self, directions: Bounds) -> F64 {
  (least, greatest) = @span(directions)
  max(max(least, -greatest), 0.0)
}

// How far the rectangle gets from the origin, measured along any of `directions`.
inline fn Bounds.farthest_along(self, directions: Bounds) -> F64 {
  (least, greatest) = @span(directions)
  max(greatest, -least)
}

// The segments that are named in `order[from..to]`.
data Node {
  from: Size,
  to: Size,
  parent: Size?,
  children: (Size, Size)? = none,
  middles: Bounds,
  headings: Bounds,
  shortest: F64,
  longest: F64,
  // The different paths in this node, up to `min_paths` of them. These let a search skip the laps
  // of a path that it has already counted, and count a crowd without comparing its segments.
  paths: List<Size> = [],
}

pub type Index {
  context: read Context,
  longest: F64,
  order: List<Size>,
  // Copies of the segments that `order` names, so that a search finds a leaf's together in memory.
  sorted: List<Segment> = [],
  nodes: List<Node> = [],
}

// Whether this is a finished index of `count` segments.
pub spec fn Index.is_of(self, count: Int) -> Bool {
  @is_sound()
    and @sorted.size == @order.size
    and @context.size() == count
    and (count == 0 or @nodes.size > 0)
}

pub spec fn Index.has(self, id: Int) -> Bool { @is_of(@context.size()) and id < @context.size() }

// Whether every position that's stored is in range.
spec fn Index.is_sound(self) -> Bool {
  (every id in @order { id < @context.size() }) and every at, node in @nodes {
    node.from < node.to <= @order.size
      and (if node.parent is some(parent) { parent < at })
      and (if node.children is some((left, right)) { left < @nodes.size and right < @nodes.size })
  }
}

pub fn Index.new(context: Context) -> Index {
  claim result.is_of(context.size())

  longest = context.segments.map(segment => segment.length).max() else 0.0
  order: List<Size> = List.filled_by(context.size(), id => id)
  var index = Index { context, longest, order }
  if context.segments.is_empty() { return index }

  _ = index.add_node(0, context.size(), none)
  var at = 0
  while at < index.nodes.size {
    index.split(at)
    at += 1
  }

  index.sorted = index.order.map(id => context.segments[id])
  for node in reverse 0..index.nodes.size { index.nodes[node].paths = index.paths_in(node) }

  index
}

fn Index.add_node(edit self, from: Size, to: Size, parent: Size?) -> Size {
  proved require @is_sound(), from < to <= @order.size
  proved require if parent is some(at) { at < @nodes.size }
  claim @is_sound() and result == (old @nodes).size and @nodes.size == result + 1

  first = @context.segments[@order[from]]
  var middles = Bounds.of(first.middle()), headings = Bounds.of(first.heading)
  var shortest = first.length, longest = first.length
  for id in @order[from..to] {
    segment = @context.segments[id]
    middles = middles.including(segment.middle())
    headings = headings.including(segment.heading)
    (shortest, longest) = (min(shortest, segment.length), max(longest, segment.length))
  }

  @nodes.push(Node { from, to, parent, middles, headings, shortest, longest })
  @nodes.size - 1
}

// Gives a large node two children, by halving its widest side. That tends to fall in the gap
// between two lanes, where a median would fall inside one.
fn Index.split(edit self, at: Size) {
  proved require @is_sound(), at < @nodes.size
  claim @is_sound() and @nodes.size >= (old @nodes).size

  Node { from, to, middles, headings, shortest, longest, .. } = @nodes[at]
  if to - from <= leaf_size { return }

  // A change of heading or of length counts for as much as it would move the end of a segment.
  by_place = (middles.high - middles.low).max_abs_component()
  by_heading = (headings.high - headings.low).max_abs_component() * @longest
  is_by_length = (longest - shortest) / 2.0 > max(by_place, by_heading)
  is_by_heading = by_heading > by_place
  bounds = if is_by_heading { headings } else { middles }
  axis = (bounds.high - bounds.low).dominant_axis()
  halfway = bounds.low.mix(bounds.high, 0.5).component(axis)

  var cut = from
  for i in from..to {
    segment = @context.segments[@order[i]]
    is_low = if is_by_length {
      segment.length < (shortest + longest) / 2.0
    } else {
      (if is_by_heading { segment.heading } else { segment.middle() }).component(axis) < halfway
    }

    if is_low {
      @order.swap(i, cut)
      cut += 1
    }
  }

  // Segments that are all alike can be divided anywhere.
  if cut == from or cut == to { cut = (from + to) / 2 }
  children = (@add_node(from, cut, at), @add_node(cut, to, at))
  @nodes[at].children = children
}

fn Index.paths_in(self, at: Size) -> List<Size> {
  proved require @is_sound(), @sorted.size == @order.size, at < @nodes.size

  node = @nodes[at]
  var paths = match node.children {
    some((left, right)) => @nodes[left].paths + @nodes[right].paths
    none => @sorted[node.from..node.to].map(segment => segment.path)
  }

  paths.sort()
  paths.dedup()
  paths.truncate(@context.min_paths)
  paths
}

// The greatest that `Closeness.alignment` could be, between `heading` and a segment in the node.
fn Index.best_alignment(self, node: Node, heading: Heading) -> F64 {
  (least, greatest) = node.headings.span(Bounds.of(heading))
  ahead = min(greatest, node.headings.cosine_to(heading))
  if not @context.closeness.ignore_direction { return ahead }
  max(ahead, min(-least, node.headings.cosine_to(-heading)))
}

// Whether a neighbor of `segment` could be in the node. This and the next function do their sums in
// the same order as Closeness, so that rounding can't make them miss one.
fn Index.may_hold_neighbor(self, node: Node, segment: Segment) -> Bool {
  cosine = @best_alignment(node, segment.heading)
  offsets = node.middles.seen_from(segment.middle())
  cosine >= @context.closeness.cosine
    and @may_reach(Bounds.of(segment.heading), segment.length, offsets, cosine * node.longest)
    and @may_reach(node.headings, node.longest, offsets, cosine * segment.length)
}

// Whether a segment that has one of `headings` could reach another, whose middle is at one of
// `offsets` from its own, and which casts a shadow that's `shadow` long on its line.
inline fn Index.may_reach(
  self,
  headings: Bounds,
  length: F64,
  offsets: Bounds,
  shadow: F64,
) -> Bool {
  offsets.nearest_along(headings.perpendicular()) <= @context.radius()
    and offsets.nearest_along(headings) - length / 2.0 - shadow / 2.0
      <= @context.closeness.lengthwise
}

// Whether a segment that accompanies `segment` could be in the node.
fn Index.may_hold_company(self, node: Node, segment: Segment) -> Bool {
  offsets = node.middles.seen_from(segment.middle())
  @may_hold_neighbor(node, segment) and @may_reach(node.headings, node.longest, offsets, 0.0)
}

// Whether every segment in the node is sure to accompany `segment`. This too does its sums in
// Closeness's order, so that rounding can't make it count one that doesn't.
fn Index.is_all_company(self, node: Node, segment: Segment) -> Bool {
  heading = Bounds.of(segment.heading)
  cosine = if @context.closeness.ignore_direction {
    node.headings.nearest_along(heading)
  } else {
    node.headings.span(heading).0
  }

  offsets = node.middles.seen_from(segment.middle())
  cosine >= @context.closeness.cosine
    and @must_reach(heading, segment.length, offsets, cosine * node.shortest)
    and @must_reach(node.headings, node.shortest, offsets, 0.0)
}

// As `may_reach`, but for all of the headings and offsets.
inline fn Index.must_reach(
  self,
  headings: Bounds,
  length: F64,
  offsets: Bounds,
  shadow: F64,
) -> Bool {
  offsets.farthest_along(headings.perpendicular()) <= @context.radius()
    and offsets.farthest_along(headings) - length / 2.0 - shadow / 2.0
      <= @context.closeness.lengthwise
}

// Whether a segment that may join a corridor along `axis` could be in the node.
fn Index.may_hold_joiner(self, node: Node, axis: Heading) -> Bool {
  @best_alignment(node, axis) >= plane.joining_cosine
}

// For each segment, whether at least `min_paths` different paths, counting its own, run beside it.
pub fn Index.find_busy(self) -> List<Bool> {
  proved require @is_of(@context.size())
  claim result.size == @context.size()

  // In the tree's order, each search goes through nodes that the last one left in the cache.
  var is_busy = List.filled(@context.size(), false), seen = PathSet()
  var pending: List<Size> = if @nodes.is_empty() { [] } else { [0] }
  while pending.pop() is some(at) {
    node = @nodes[at]
    if node.children is some((left, right)) {
      pending.extend([right, left])
    } else {
      for i in node.from..node.to { is_busy[@order[i]] = @is_busy(@sorted[i], at, edit seen) }
    }
  }

  is_busy
}

// The search starts with the segment's own `leaf`, which in a crowd has company enough. `seen` is
// only passed in to save making one for each search.
fn Index.is_busy(self, segment: Segment, leaf: Size, edit seen: PathSet) -> Bool {
  proved require @is_of(@context.size()), leaf < @nodes.size

  // Without this, each search would count all of its company before it gave up.
  if @nodes[0].paths.size < @context.min_paths { return false }

  middle = segment.middle()
  seen.clear()
  seen.add(segment.path)
  var pending: List<Size> = [0, leaf]
  while seen.size() < @context.min_paths {
    node = @nodes[pending.pop() else return false]
    if not @may_hold_company(node, segment) or node.paths.all(path => seen.has(path)) { continue }

    if @is_all_company(node, segment) {
      if node.paths.size >= @context.min_paths { return true }
      for path in node.paths { seen.add(path) }
      continue
    }

    if node.children is some((left, right)) {
      // The nearer child goes on top, since the company is likeliest to be there.
      is_left_nearer =
        @nodes[left].middles.distance_to(middle) <= @nodes[right].middles.distance_to(middle)
      pending.extend(if is_left_nearer { [right, left] } else { [left, right] })
      continue
    }

    for other in @sorted[node.from..node.to] {
      if @context.closeness.accompanies(other, segment) { seen.add(other.path) }
    }
  }

  true
}

// The segments of an index that haven't been taken yet, and how many of them each node has.
pub type Pool {
  is_taken: List<Bool>,
  counts: List<Int>,
  // For each node, the latest axis that none of its segments that are left was found to fit. Where
  // paths head every way, a bundle leaves some in all the nodes at the limit of its headings, and
  // each of its searches would go through those again.
  spent_axes: List<Heading?>,
}

// The limit on the counts is loose, since it only has to show that they don't overflow.
pub spec fn Pool.is_of(self, index: Index) -> Bool {
  @is_taken.size == index.context.size()
    and @counts.size == index.nodes.size
    and @spent_axes.size == index.nodes.size
    and every count in @counts { count >= -@taken_count() }
}

spec fn Pool.taken_count(self) -> Int { @is_taken.count(is_taken => is_taken) }

pub spec fn Pool.knows(self, id: Int) -> Bool { id < @is_taken.size }

pub fn Pool.new(index: Index) -> Pool {
  claim if index.is_sound() { result.is_of(index) }

  Pool {
    is_taken: List.filled(index.context.size(), false),
    counts: index.nodes.map(node => node.to - node.from),
    spent_axes: List.filled(index.nodes.size, none),
  }
}

pub fn Pool.has(self, id: Size) -> Bool {
  proved require @knows(id)

  not @is_taken[id]
}

// Removes and returns the neighbors of segment `id` that may join a corridor along `axis`. A
// segment that has a length is its own neighbor.
pub fn Pool.take_neighbors(edit self, index: Index, id: Size, axis: Heading) -> List<Size> {
  proved require index.has(id), @is_of(index)
  claim @is_of(index) and every other in result { index.has(other) }

  (segment, closeness) = (index.context.segments[id], index.context.closeness)
  var taken = List<Size>(), pending: List<Size> = [0]
  while pending.pop() is some(at) {
    invariant @is_of(index) and every other in taken { other < index.context.size() }
    invariant every next in pending { next < index.nodes.size }

    node = index.nodes[at]
    if @counts[at] == 0 or not index.may_hold_neighbor(node, segment) or @is_spent(at, axis) {
      continue
    }

    if not index.may_hold_joiner(node, axis)
        or (node.children is some((left, right))
          and @is_spent(left, axis)
          and @is_spent(right, axis)) {
      @spent_axes[at] = axis
      continue
    }

    if node.children is some((left, right)) {
      pending.extend([right, left])
      continue
    }

    var has_joiner = false
    for i in node.from..node.to {
      other = index.order[i]
      if not @has(other) { continue }
      is_neighbor = closeness.are_neighbors(index.sorted[i], segment)
      if (has_joiner and not is_neighbor) or not closeness.may_join(index.sorted[i], axis) {
        continue
      }

      if is_neighbor {
        @remove(index, other, at)
        taken.push(other)
      } else {
        has_joiner = true
      }
    }

    if not has_joiner { @spent_axes[at] = axis }
  }

  taken
}

// Whether node `at` is known to have nothing left for a corridor along `axis`.
fn Pool.is_spent(self, at: Size, axis: Heading) -> Bool {
  proved require at < @counts.size, at < @spent_axes.size

  @counts[at] == 0 or @spent_axes[at] == axis
}

fn Pool.remove(edit self, index: Index, id: Size, leaf: Size) {
  proved require index.has(id), @is_of(index), not @is_taken[id], leaf < index.nodes.size
  claim @is_of(index)

  @is_taken[id] = true
  var node: Size? = leaf
  while node is some(at) {
    invariant if node is some(next) {
      next < @counts.size and every k in 0..next + 1 { @counts[k] > -@taken_count() }
    }

    @counts[at] -= 1
    node = index.nodes[at].parent
  }
}
