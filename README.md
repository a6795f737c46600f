# corridors
This Stet package finds the corridors that many paths share, even when the journeys differ overall. Give it the tracks of storms, herds or robots. It returns each corridor's center line and width, joins the corridors into routes, and retells every journey as a sequence of shared and solo stretches.

## Finding corridors and routes
Add the package to your project with `stet add DIR geo/corridors`, where DIR is this folder. Then call `find` with your paths and a `radius`, which is how far apart two paths may be and still be traveling together. Points are on a plane, so project longitudes and latitudes first.

```stet
import geo/corridors { Options, Point }

fn path(corners: [(F64, F64)]) -> List<Point> { corners.map(((x, y)) => Point { x, y }) }

fn main() {
  paths = [
    path([(0, 0), (300, 0), (300, 200)]),
    path([(0, -200), (0, 3), (300, 3), (300, 200)]),
    path([(0, 6), (300, 6), (300, 200), (500, 200)]),
    path([(300, 3), (0, 3)]),
  ]

  found = corridors.find(paths, Options { radius: 10.0 })
  for number, corridor in found.corridors {
    size = "{corridor.length().round()} long and {corridor.width.round()} wide"
    Console.print("corridor {number}: paths {corridor.paths}, {size}")
  }

  for number, route in found.routes {
    chain = route.sections.map(section => section.corridor)
    Console.print("route {number}: corridors {chain}, {route.length.round()} long")
  }

  for number, journey in found.journeys {
    stages = journey.stages.map(stage => "{stage}").join(", ")
    Console.print("path {number}: {journey} (in stages: {stages})")
  }
}
```
```text
corridor 0: paths [0, 1, 2], 300 long and 6 wide
corridor 1: paths [0, 1, 2], 194 long and 0 wide
route 0: corridors [0, 1], 497 long
path 0: corridor 0, corridor 1 (in stages: route 0)
path 1: solo, corridor 0, corridor 1 (in stages: solo, route 0)
path 2: corridor 0, corridor 1, solo (in stages: route 0, solo)
path 3: solo (in stages: solo)
```
Three paths go east together and then turn north. A corridor keeps to one general direction, so that makes two corridors, and a route puts them together again. The last path is solo because it goes the other way.

There's a larger example in demo/, which also draws a picture. Run it with `stet build demo/main.stet -o tmp/demo && tmp/demo tmp/herds.svg`.

### What you get
- **`corridors`** are the shared stretches, starting with those that have the most paths. Each has a `center_line`, a `length()`, a median `width`, a `max_width`, a general `direction` and the `paths` that use it.
- **`links`** say which corridor leads to which. Each has a `first` and a `second` corridor, the `paths` that go from the one to the other, and their number of `trips`.
- **`routes`** are chains of corridors. A route carries on where `min_paths` paths go from the end of one corridor to the start of the next, and it stops at a fork, a merge, a gap over `slack` or a turn over 150 degrees. Each has its `sections` in order, `is_ring`, a `length` that includes the gaps, the `paths` that use any of it, and the `paths_using_all` of it.
- **`journeys`** retell the paths. Each has the short, straight `pieces` of the simplified path. Its `legs` group those by `corridor`, and its `stages` group the legs by `route`. A solo stretch has none for either.

Pieces, legs and stages have a `from` and a `to`, which are positions in your path, so that you can look up times. 2.5 is halfway from point 2 to point 3.

A **pause** is a solo leg that stays within `slack` of where it starts, such as a rest beside a trail. It interrupts neither a trip nor a stage. NOTES.md has the finer rules.

### Options
Distances are in the points' units, and may be from 0 to 1e100.

| Option | Default | Meaning |
|-|-|-|
| `radius` | | Paths that are this close sideways travel together. It has to be at least 1e-100. |
| `min_paths` | 3 | A corridor needs this many different paths. It has to be at least 2. |
| `max_angle` | 30 | Pieces that travel together head within this many degrees of each other. It has to be over 0 and at most 60. |
| `tolerance` | `radius / 2` | Simplifying may move a path this far. Raise it if noise breaks up journeys, and lower it to follow tight curves. |
| `ignore_direction` | false | Opposite directions can share a corridor. A leg or a section that runs against the center line has `is_reversed`. |
| `slack` | `4 * radius` | A pause may stray this far, and a route may cross a gap this long. |
| `min_length` | 0 | A route that's shorter than this is left out with its corridors, and journeys are solo there. |
| `max_pieces` | 10,000,000 | This keeps a stray point, or a radius in the wrong units, from filling the memory. |

`find` fails with a `Problem`, which prints its reason, if an option is out of range or there are too many pieces. It also fails if a coordinate is NaN, beyond ±1e100, or over 1e14 times the radius.

## Limits
These come from trials, and none of them is proved.

**Shapes.**
- A corridor's `direction` can be far from the way that its center line runs. One path's swerve has put it 25 degrees off on a straight road. A route's limit of 150 degrees goes by `direction` too.
- At a corner, a broad herd's center lines swing to its outer edge, so the route measures too long. One measured 2,231 where the middle path is 2,000.
- Where a corridor's breadth changes all at once, its center line steps sideways, and the step counts toward its length.
- If direction is ignored, the tip of a hairpin can be a corridor of its own. That makes a fork, so the route stops there.

**Short routes.**
- `min_length` can remove much of a busy road that noise has cut up, since each part is judged alone. A `min_length` of 500 has left about 2,500 in all of two close, noisy lanes that were 2,000 long each.
- A route under `min_length` keeps any corridor that `min_paths` paths with just the same points use, since such paths are never solo while they move.
- Routes are judged once, as they'd be without the option. If leaving some out makes a new fork that cuts a long route in two, both parts stay, however short they are.

**Jitter.** Paths that wobble inside a corridor make no corridor of their own.
- A real sidestep is dropped too if it's under two radii long and stays within three quarters of a radius of the corridor's paths. It's kept if `min_paths` paths make it between exactly the same two points, even by chance.
- Jitter that's well over the tolerance can give a second corridor on top of a road, or break a road of few paths in two. With 20 paths that are off by up to half a radius, that happens to about one road in ten. Raise `tolerance` to the radius for such paths.

**Lane changes.** Two lanes stay apart if fewer than `min_paths` paths cross between them at any one place.
- A place is the whole stretch over which the lanes would be joined, so changes that overlap count together.
- Each lane needs `min_paths` paths of its own, and two radii clear of the other before and after.
- A path that goes between the lanes and never gets across joins them, for as long as it's within the radius of both.
- Noise does that too. Lanes 1.5 radii apart, with noise of 0.15 radii, have given over twenty corridors.
- With three lanes or more, changes across different gaps at one place can now and then join two.

**Bends.** A U-turn, a ring or a winding road is one route, with no stretch counted twice, however many paths take it. Its `length` is within about 5% of the road's, and usually a little short. That takes noise under both the tolerance and half a radius, curves with a radius of ten radii or more, and a road that's at most about two radii wide.
- With barely `min_paths` noisy paths, a bend can leave a gap. That cuts up to one road in twenty with three paths, and one in a few thousand with more.
- With noise near the tolerance, a path or two can hop back where corridors meet, which gives a backward link but cuts no route. If points are also closer than a radius, up to one road in ten has a tiny corridor made of jitter.
- A road that's five radii wide is cut now and then, and can measure a sixth too long. One that's ten wide is usually cut.
- Curves of five radii mostly work, but can measure a tenth too long. At two or three radii the answer is a guess, and a ring has measured two fifths too long.

**Crossings.** Two roads that cross at 15 degrees or more over `max_angle` share no corridor there, however many paths turn.
- Each road needs `min_paths` paths that go straight across, to a radius clear of the other on both sides. So a crossing near the end of a road can be shared.
- The angle is that of the simplified pieces, so noise or a curve blurs it. Nearer to `max_angle`, either answer can come.
- A road can be two corridors in a row at the crossing, in one route.
- `min_paths` paths that turn by a slip lane, over a radius from both roads, make a road of their own, with a fork and a merge.
- Three roads that cross at one place share a corridor about one time in a hundred.

**Speed.** On one core, a million pieces take 2 to 5 seconds, even with 50,000 paths on one road. Eight million took under a minute and 3 GB. bench/ has the inputs.
- The time grows with a `min_paths` in the hundreds, if the traffic is close to it. 10,000 scattered paths on a short road took 3 seconds.
- Paths that mill about in one place can take 6 seconds a million pieces, with a `max_angle` of 5 or a `min_paths` close to the number of paths.
- Thousands of paths that cross all over a field make tens of thousands of small corridors, and take 6 to 8 seconds a million.
- Two exact lanes that run at a slant, and are up to a hundredth of a radius too far apart to be one, take time that grows as the square of their traffic. Tens of thousands of such paths take minutes.
- `min_length` adds up to about a tenth on most inputs, and a sixth on copies of a straight path with many points. Where nearly all the paths are single points, it can double the time.

## What's proved
These rules hold whenever `find` returns an answer. They limit what it may report, and don't say that it finds anything, since an answer with no corridors would meet them all. Distances and angles are as floats work them out, by formulas in src/ruler.stet that the code doesn't share.

- **Pieces** lead from a path's first point to its last, in order and without gaps. Each lies on a straight run between two of the path's points, and every point that the run skips is within `tolerance` of it. At a piece's `from` and `to`, the path is level with the piece's ends, measured along the run.
- **Legs** share out a journey's pieces in order, and **stages** share out its legs. Each starts and ends where its parts do, and is as long as they are together. A stage in a route holds only that route's corridors and pauses, and any other is one solo leg that's no pause. No stage has the same route as the one before, and only the first can start with a pause.
- **A corridor** has at least `min_paths` different paths, and lists exactly those whose journeys go through it. Those with the most come first.
- **A corridor's pieces** head within 60 degrees of its `direction`, so no two are over 121 degrees apart. Only `ignore_direction` lets one go backward, and then its leg says so and it counts as turned around. Each has its middle within `max_width` plus eight radii of the center line, which is a loose limit that takes both of those on trust.
- **Links** are in order, with one for each pair of corridors that has a trip and no other. Each has exactly the trips that the journeys make, and the paths that make them.
- **Routes** have every corridor exactly once. Wherever a route goes on to its next corridor, or a ring closes, at least `min_paths` different paths make that trip. Only `ignore_direction` lets a corridor be turned around.
- **`min_length`** removes no corridor from a route that's long enough without it, and each corridor that stays is just as it was.

Three more things are proved of every call.
- An option or a coordinate that's out of range is refused, and other input can only be refused for too many pieces.
- Finding a path's turns takes steps at most in proportion to its points, however it winds.
- No index, integer overflow or contract in the package can fail. One check is left to run time, and would panic if a distance were thousands of times the limit of 1e14 radii. The check on input should rule that out.

The proofs assume that Stet's own libraries keep their claims and don't panic. It isn't proved that a call ends, or that it has enough memory.

## What's only tested
The search for corridors isn't proved. It only proposes them, and a proved step leaves out whatever would break a rule above. So tests are all that check these things:
- The corridors that exist are found, and paths with just the same points aren't solo. `max_angle` is honored, and jitter, lane changes, bends and crossings go as described under Limits.
- A corridor's paths really travel together, enough of them pass each part of it, and each comes within `max_width` plus one radius of its center line.
- A corridor's widths are right, and it's measured only on the paths that it lists. Its center line keeps off empty ground, and ends farther along `direction` than it starts.
- Simplifying leaves out needless turns, and keeps those where a path doubles back. A piece is at most two radii long, and its ends are within `tolerance` of the path at its `from` and `to`.
- Routes carry on and stop where they should, and have the right order, direction, length and paths.
- `min_length` does remove short routes, apart from the exception under Limits. It changes no pieces or other legs, and keeps the corridors' order.
- A refusal gives the right reason, and comes for too many pieces just when there are more than `max_pieces`.
- Everything but finding turns is fast enough.

The tests use drawn scenes, random traffic with random options, and numbers at the limits of a float. They compare the search for neighbors with trying every pair, and links, routes, stages and `min_length` with a slow, plain model in tests/model.tests.

## How it works
The method follows TRACLUS (Lee, Han and Whang, 2007). To read the code, start at `find` in corridors.stet, and then `propose` in src/search.stet.
1. Each path is simplified to the turns that matter, and cut into pieces.
2. Two pieces are neighbors if they're within `radius` sideways, half of that lengthwise, and `max_angle`. Bundles grow from the pieces that have `min_paths` different paths beside them.
3. A sweep along each bundle finds its strands, which are candidates for corridors. A strand ends where it thins out or forks.
4. Further steps mend what bends and noise do to the strands, and src/network.stet admits those that keep the proved rules.
5. The journeys' legs then give the links, the routes and the stages.

Run the tests with `stet test`, and the proofs with `stet prove`. The helpers that tests share are in tests/helpers.tests.
