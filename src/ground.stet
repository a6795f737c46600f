// The ground that a strand covers. Places on it are measured along the road, and not along the
// strand's axis, which can be at a steep slant to the road.
//
// There are two tests of whether something is on it, and they differ on purpose.
// - `Ground.covers` decides which strand gets a segment. It goes by one spot, since a segment is in
//   the strand that has its middle. It stops at the strand's ends, since past them the road is the
//   next strand's, and it allows for a slant, since it's used where a road bends away from the
//   axis.
// - `encloses` decides whether a segment is only a wobble, and may be dropped. It goes by both
//   ends, since a real branch starts on the ground too. Its margin also reaches past the strand's
//   ends, since paths wobble there as well.

import ./plane { Heading, Point }
import ./segments { Segment }
import ./sweep { Strand }
import ./tracks { Frame }

// The road in and around one profile, in the strand's frame. `station` is how far along the road
// its middle is.
data Patch {
  end_x: F64,
  middle: Point,
  course: Heading,
  flow: Heading,
  station: F64,
  lowest: F64,
  highest: F64,
}

pub type Ground { frame: Frame, start_x: F64, patches: List<Patch> }
  claim @patches.size > 0

// The ground reaches `margin` to either side of the strand's paths, and no farther than its ends.
pub fn Ground.of(strand: Strand, margin: F64) -> Ground? {
  profiles = strand.profiles
  if profiles.is_empty() { return none }

  var patches = List<Patch>()
  for at, profile in profiles {
    course =
      plane.heading(profiles[max(at - 2, 0)].entry, profiles[min(at + 2, profiles.size - 1)].exit)
    station =
      patches.last().map(last => last.station + (profile.middle() - last.middle).dot(course))

    // A profile is measured at its middle, and a slanted road has moved aside by its ends.
    (before, after) = (profiles[max(at - 1, 0)], profiles[min(at + 1, profiles.size - 1)])
    patches.push(Patch {
      end_x: profile.exit.x,
      middle: profile.middle(),
      course,
      flow: plane.heading(profile.entry, profile.exit),
      station: station else 0.0,
      lowest: min(profile.lowest, min(before.lowest, after.lowest)) - margin,
      highest: max(profile.highest, max(before.highest, after.highest)) + margin,
    })
  }

  Ground { frame: strand.frame(), start_x: profiles[0].entry.x, patches }
}

pub fn Ground.length(self) -> F64 { @patches[@patches.size - 1].station }

// Whether `spot` is on the ground.
pub fn Ground.covers(self, spot: Point) -> Bool {
  own = @frame.place(spot)
  patch = @patch_at(own.x)
  @start_x <= own.x <= patch.end_x and patch.lowest <= own.y <= patch.highest
}

// How far along the road `spot` is.
pub fn Ground.station_of(self, spot: Point) -> F64 {
  own = @frame.place(spot)
  patch = @patch_at(own.x)
  patch.station + (own - patch.middle).dot(patch.course)
}

// The way that the road runs at `spot`.
pub fn Ground.course_at(self, spot: Point) -> Heading {
  @patch_at(@frame.place(spot).x).course.rotate(@frame.axis)
}

// The way that the strand's own pieces head at `spot`. That's steadier where paths join or leave,
// but where it has just some of a road's pieces, they're those that head nearest to its axis.
pub fn Ground.flow_at(self, spot: Point) -> Heading {
  @patch_at(@frame.place(spot).x).flow.rotate(@frame.axis)
}

fn Ground.patch_at(self, x: F64) -> Patch {
  @patches[min(@patches.partition_point(patch => patch.end_x < x), @patches.size - 1)]
}

// Whether both ends of the segment are among the strand's paths, give or take `margin` every way.
pub fn encloses(strand: Strand, segment: Segment, margin: F64) -> Bool {
  profiles = strand.profiles
  if profiles.is_empty() { return false }

  [segment.start, segment.end].all(end => {
    spot = strand.frame().place(end)
    abreast = profiles.partition_point(profile => profile.exit.x < spot.x)
    nearest = profiles[min(abreast, profiles.size - 1)]
    nearest.entry.x - margin <= spot.x <= nearest.exit.x + margin
      and nearest.lowest - margin <= spot.y <= nearest.highest + margin
  })
}
