import random
import /tests/helpers { toward }
import ./plane { point }
import ./segments { Closeness }

// Whole coordinates in a small square make many ties, duplicates and segments of no length. They
// aren't listed path by path, which the index doesn't need.
fn scatter(seed: Int, path_count: Int) -> List<Segment> {
  var rng = random.new(seed)
  side = 1 + rng.below(30)
  List.filled_by(rng.below(200), _ => {
    start = point(F64(rng.below(side)), F64(rng.below(side)))
    step = point(F64(rng.below(7) - 3), F64(rng.below(7) - 3))
    Segment(rng.below(path_count), start, start + step)
  })
}

fn closeness_for(ignore_direction: Bool) -> Closeness {
  Closeness { radius: 2.0, lengthwise: 1.0, cosine: 0.8, ignore_direction }
}

test "is_busy agrees with comparing every pair" (seed: Int, ignore_direction: Bool, extra: u8) {
  segments = scatter(seed, 6)
  closeness = closeness_for(ignore_direction)
  min_paths = 1 + Int(extra) % 6

  is_busy = Index(Context { segments, closeness, min_paths }).find_busy()
  for id, segment in segments {
    company = segments.filter(other => closeness.accompanies(other, segment))
    paths = Set.of(company.map(other => other.path) + [segment.path])
    expect is_busy[id] == (paths.size >= min_paths)
  }
}

// Segments that are nearly alike, so that whole nodes are in reach or only just out of it. Eighths
// make many exact ties.
fn crowd(seed: Int, path_count: Int) -> List<Segment> {
  var rng = random.new(seed)
  (side, sway) = (1 + rng.below(32), 1 + rng.below(12))
  step = point(F64(rng.below(7) - 3), F64(rng.below(7) - 3))
  List.filled_by(rng.below(200), _ => {
    start = point(F64(rng.below(side)), F64(rng.below(side))) / 8.0
    end = start + step + point(F64(rng.below(sway)), F64(rng.below(sway))) / 8.0
    path = rng.below(path_count)
    if rng.chance(0.8) { Segment(path, start, end) } else { Segment(path, end, start) }
  })
}

test "a crowd is counted exactly, however large the minimum" (seed: Int, ignore_direction: Bool) {
  segments = crowd(seed, 150)
  closeness = closeness_for(ignore_direction)
  counts = segments.map(segment => {
    company = segments.filter(other => closeness.accompanies(other, segment))
    Set.of(company.map(other => other.path) + [segment.path]).size
  })

  for min_paths in counts.first_items(3).flat_map(count => [count, count + 1]) {
    expect Index(Context { segments, closeness, min_paths }).find_busy()
      == counts.map(count => count >= min_paths)
  }
}

test "take_neighbors agrees with comparing every pair" (seed: Int, ignore_direction: Bool) {
  segments = scatter(seed, 4)
  closeness = closeness_for(ignore_direction)
  context = Context { segments, closeness, min_paths: 3 }
  index = Index(context)

  var pool = Pool(index), left = List<Size>.filled_by(segments.size, id => id)
  for id, segment in segments {
    axis = toward(F64(id))
    expected = left.filter(other => {
      closeness.may_join(segments[other], axis)
        and closeness.are_neighbors(segments[other], segment)
    })

    left.retain(other => not expected.has(other))

    taken = pool.take_neighbors(index, id, axis)
    expect taken.sorted() == expected
  }

  for id in 0..segments.size { expect pool.has(id) == left.has(id) }
}

// A search that opened a node which it could have ruled out would do so for every piece of a crowd.
test "copies of a segment are looked at only if they're what the search is for" (
  seed: Int,
  ignore_direction: Bool,
) {
  segments = copy scatter(seed, 1).first_items(40)
  closeness = closeness_for(ignore_direction)
  for other in segments {
    context = Context { segments: List.filled(3, other), closeness, min_paths: 3 }
    index = Index(context)
    node = index.nodes[0]
    for segment in segments {
      expect index.may_hold_neighbor(node, segment) == closeness.are_neighbors(other, segment)
      expect index.may_hold_company(node, segment) == closeness.accompanies(other, segment)
      expect index.is_all_company(node, segment) == closeness.accompanies(other, segment)
      expect index.may_hold_joiner(node, segment.heading)
        == closeness.may_join(other, segment.heading)
    }
  }
}
