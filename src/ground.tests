import /tests/helpers { context_of, three_abreast }
import ./bundles { Bundle }
import ./plane { point }
import ./sweep

// A road that's 200 long, and at a slant of 53 degrees to its strand's axis.
fn slanted_strand() -> Strand {
  context = context_of(three_abreast([(0, 0), (120, 160)]))
  bundle = Bundle { axis: point(1.0, 0.0), members: List.filled_by(context.size(), id => id) }
  sweep.strands(context, bundle)[0]
}

fn slanted() -> Ground {
  Ground.of(slanted_strand(), 5.0) else panic("it has profiles")
}

test "places are measured along the road, and not along the axis" {
  (land, middle) = (slanted(), point(60.0, 82.0))
  expect land.length().is_near(200.0, 10.0)
  expect (land.station_of(middle + point(30.0, 40.0)) - land.station_of(middle)).is_near(50.0, 1e-6)
  expect land.station_of(middle + point(-8.0, 6.0)).is_near(land.station_of(middle), 1e-6)
  for way in [land.course_at(middle), land.flow_at(middle)] {
    expect way.dot(point(0.6, 0.8)).is_near(1.0, 1e-9)
  }
}

test "the ground takes in the road and its margin, and stops at its ends" {
  land = slanted()
  expect land.covers(point(60.0, 82.0)) and land.covers(point(57.0, 84.0))
  expect not land.covers(point(48.0, 91.0))
  expect not land.covers(point(-1.0, 1.0)) and not land.covers(point(121.0, 163.0))
}

test "a strand encloses a segment only by both ends, but also just past its own" {
  branch = Segment(0, point(66.0, 74.0), point(54.0, 90.0))
  expect slanted().covers(branch.middle()) and not encloses(slanted_strand(), branch, 5.0)

  wobble = Segment(0, point(-1.0, 0.0), point(-1.0, 2.0))
  expect encloses(slanted_strand(), wobble, 5.0) and not slanted().covers(wobble.middle())
}
