import /tests/helpers { arc, close, context_of, three_abreast, through }
import ./plane { Point }
import ./segments { Closeness }

fn sizes(paths: [List<Point>], closeness: Closeness = close) -> List<Int> {
  group(context_of(paths, closeness)).bundles.map(bundle => bundle.members.size)
}

test "three paths side by side are one bundle, and a distant one is left out" {
  expect sizes(three_abreast([(0, 0), (100, 0)]) + [through([(0, 50), (100, 50)])]) == [15]
}

test "many laps of two paths are no bundle" {
  expect sizes([arc(100.0, 3600), arc(102.0, 3600)]).is_empty()
}

test "flows that cross are separate bundles" {
  expect sizes(three_abreast([(0, 0), (100, 0)]) + three_abreast([(50, -40), (50, 40)])) == [15, 12]
}

test "the two directions of a road are one bundle only if direction is ignored" {
  road = three_abreast([(0, 0), (100, 0)]) + three_abreast([(100, 1), (0, 1)])
  expect sizes(road) == [15, 15]
  expect sizes(road, Closeness { ..close, ignore_direction: true }) == [30]
}

test "a bundle doesn't creep around a U-turn" {
  context = context_of([arc(200.0, 180), arc(202.0, 180), arc(204.0, 180)])
  bundles = group(context).bundles
  expect bundles.sum(bundle => bundle.members.size) == context.size()

  for bundle in bundles {
    headings = bundle.members.map(id => context.segments[id].heading)
    expect headings.all(a => headings.all(b => a.dot(b) >= -0.5))
  }
}

test "the search ends even if no segment is its own neighbor" {
  impossible = Closeness { ..close, cosine: 1.1 }
  expect group(context_of(three_abreast([(0, 0), (100, 0)]), impossible, 1)).bundles.is_empty()
}
