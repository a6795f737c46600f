# corridors
A Stet package that finds the corridors that many paths share, even when the journeys differ overall. Give it the tracks of storms, herds or robots. It returns each corridor's center line and width, joins the corridors into routes, and retells every journey as a sequence of corridors, or of routes, and solo stretches.

Add it to your project with `stet add DIR geo/corridors`, where DIR is this folder.

```stet
import geo/corridors { Options, Point }

fn path(corners: [(F64, F64)]) -> List<Point> { corners.map(((x, y)) => Point { x, y }) }

fn main() {
  paths = [
    path([(0, 90), (100, 0), (300, 0), (400, 90)]),
    path([(100, -200), (100, 3), (300, 3), (300, 200)]),
    path([(100, 6), (700, 6)]),
    path([(400, 3), (0, 3)]),
  ]

  found = corridors.find(paths, Options { radius: 10.0, min_paths: 3 })
  for corridor in found.corridors {
    Console.print("paths {corridor.paths}: {corridor.length()} long, {corridor.width} wide")
  }

  for journey in found.journeys { Console.print("{journey}") }
}
```
```text
paths [0, 1, 2]: 200 long, 6 wide
solo, corridor 0, solo
solo, corridor 0, solo
corridor 0, solo
solo
```
The last path is solo because it goes the other way. Points are on a plane, so project longitudes and latitudes first.

demo/ is a larger example, which also draws its corridors and routes: `stet build demo/main.stet -o tmp/demo && tmp/demo tmp/herds.svg`.

## Options
| Option | Default | Meaning |
|-|-|-|
| `radius` | | How far apart two paths may be sideways and still be traveling together, in the points' units, from 1e-100 to 1e100 |
| `min_paths` | 3 | How many different paths a corridor needs, at least 2 |
| `max_angle` | 30 | How far apart two neighboring pieces' headings may be, in degrees, over 0 and at most 60 |
| `tolerance` | `radius / 2` | How far simplifying may move a path, from 0 to 1e100. Raise it if noise breaks journeys into many short legs, and lower it to follow tight curves |
| `ignore_direction` | false | Whether opposite directions can share a corridor |
| `slack` | `4 * radius` | How far a pause may stray, and how far apart two corridors' ends may be joined. One that you give has to be from 0 to 1e100 |
| `min_length` | 0 | Leaves out the routes that are shorter than this, from 0 to 1e100. See [Short routes](#short-routes) |
| `max_pieces` | 10,000,000 | Keeps a stray point, or a radius in the wrong units, from filling the memory |

`find` fails with a `Problem` for a bad option, a coordinate that's NaN or beyond ±1e100, one that's over 1e14 times the radius, or too many pieces.

## What you get
- **`corridors`**, those with the most paths first. Each has a `center_line`, a `length()`, a median `width` and a `max_width` between its outermost pieces, a general `direction`, and the `paths` that use it.
  Where a corridor's breadth changes all at once, as when a herd joins it, its center line steps sideways to the new middle. That step counts toward `length()`.
- **`links`**, which say which corridor leads to which. Each has a `first` and a `second` corridor, the different `paths` that go from the one to the other, and their number of `trips`. They're sorted by `first`, and then by `second`.
- **`routes`**, which are chains of corridors, in the order of their lowest corridor numbers. Each has `sections` in order, `is_ring`, a `length`, the `paths` that use any of its corridors, and the `paths_using_all` of them. A section has a `corridor`, and `is_reversed` if that's turned around, which takes `ignore_direction`.
- **`journeys`**, one for each path, with its straight `pieces`, its `legs` and its `stages`. A leg has a `corridor` (none if it's solo), a `length`, and `is_reversed` if it runs against the center line. A stage has a `route` (none if it's solo) and a `length`, and spans `legs[first_leg..end_leg]`.
- Lists of paths are in ascending order.
- Stages, legs and pieces have `from` and `to`, which are positions in your path, as for looking up times. 2.5 is halfway from point 2 to point 3.

## Routes
A corridor keeps to one general direction, so a winding river is many corridors, and each rest beside a trail breaks a journey into more legs. Routes and stages put them together again. Here three paths turn a corner, and a fourth steps aside for a rest on the way.

```stet
corner = path([(0, 0), (300, 0), (300, 300)])
rester = path([(0, 0), (100, 0), (100, 30), (100, 0), (300, 0), (300, 300)])
found = corridors.find([corner, corner, corner, rester], Options { radius: 10.0 })

for route in found.routes {
  Console.print("corridors {route.sections.map(section => section.corridor)}: {route.length} long")
}

Console.print("{found.journeys[3]}")
for stage in found.journeys[3].stages { Console.print("{stage}: {stage.length} long") }
```
```text
corridors [0, 1]: 600 long
corridor 0, solo, corridor 0, corridor 1
route 0: 660 long
```

- **A pause** is a solo leg whose pieces all end within `slack` of where it starts, unless it's the journey's only leg. "Within" includes exactly that distance.
- **A trip** goes from one corridor to a different one, directly or across a pause. Each pair that has a trip has a link. If direction is ignored, both ways are one link, with the lower number first.
- **A joint** is a link that `min_paths` different paths take, where the first center line's last point is within `slack` of the second's first point, and the two directions are at most 150 degrees apart. If direction is ignored, any angle will do, and the closest of the four pairs of ends counts.
- **A route** carries on through a joint if neither of those two ends has another, so it stops at forks and merges. An unjoined corridor is a route alone. A route runs the way that its lowest-numbered corridor does, and a ring starts at that corridor.
- **A stage** is a longest run of legs in one route, or a solo leg that's no pause. A pause counts with the leg before it, or with the next if it comes first. Turning back or lapping within a route starts no new stage.

A route's `length` is its center lines plus the straight gaps between them, including the gap that closes a ring. On a curve, one line stops where the next starts, or short of it, so each stretch of the road counts once. See [Bends](#bends) for the limits.

If direction is ignored, the tip of a hairpin can be a short corridor of its own. Both arms then join the same end of it, which is a fork, so the route stops there.

## Short routes
Set `min_length` to leave out the scraps that clutter a map. A route whose `length` is under it is left out with its corridors, and one of exactly that length stays. It's the whole route that's measured, so a short corridor at the bend of a long route stays. Here three paths turn north, and three turn onto a short branch.

```stet
paths = [300.0, -60.0].flat_map(y => [-1.0, 0.0, 1.0].map(k => path([(0, k), (300, k), (300, y)])))
for min_length in [0.0, 100.0] {
  found = corridors.find(paths, Options { radius: 10.0, min_length })
  Console.print("routes {found.routes.map(route => route.length)}: {found.journeys[5]}")
}
```
```text
routes [300, 299, 59]: corridor 0, corridor 2
routes [600]: corridor 0, solo
```

- A journey is solo where it was in a corridor that's left out, and solo legs that then meet are one leg. Pieces don't change.
- The other corridors keep their order, shapes and paths, and are numbered from 0 without gaps.
- Pauses, links, routes and stages follow from what's left, so a route can carry on where a short branch made a fork.
- Routes are judged once, as they'd be without the option. In the example, a `min_length` of 400 leaves no corridors, since all three routes were under that.

You can still get a route that's under `min_length`, in two ways:
- **`min_paths` paths with just the same points are never solo while they move.** A corridor that one of them uses stays, however short its route. The rest of that route is still left out.
- A leg that becomes a pause can make a new joint, and so a fork that cuts a long route in two. Both parts stay.

## How it works
The method follows TRACLUS (Lee, Han and Whang, 2007).
1. Each path is simplified to the turns that matter, and cut into pieces at most two radii long.
2. Two pieces are neighbors if they're within `radius` sideways, half of that lengthwise, and `max_angle`.
3. Bundles grow from the pieces that have `min_paths` different paths beside them.
4. A sweep along each bundle finds its center line and width, and ends the corridor where it thins out or forks. It keeps apart the roads that cross.
5. Where two bundles share a stretch of a bend, one gets all of it, and center lines in a row are cut back to where they meet.

### Jitter
A path wobbles when it steps out of a corridor that's at least two radii long, ends up less than two radii from where it stepped out, and stays within three quarters of a radius of that corridor's paths. A less traveled corridor that would be mostly such wobbles is dropped where it lies on the other, and they may be solo. The rule has limits:
- A real sidestep that small is dropped too, unless `min_paths` paths make it between exactly the same two points. If they do, it's kept, even if that's by chance.
- Jitter that's well over the tolerance can still give a second corridor on top of the road, or break a road of few paths in two. With 20 paths that are off by up to half a radius, about one road in ten has more than one corridor. Raise `tolerance` to the radius for such paths.

### Lane changes
A path changes lanes if it goes from one lane to another, and fewer than `min_paths` paths do that at the same place. Two lanes stay apart wherever it takes only such paths to join them, and fewer than `min_paths` at a time. On the way across, a path counts toward the nearer lane and its `max_width`. The rule has limits:
- A place is the whole stretch over which the lanes would be joined, so crossings that overlap count together.
- Each lane needs `min_paths` paths of its own, and two radii clear of the other before and after.
- A path that goes between the lanes and never gets across changes none. It joins them for as long as it's within the radius of both.
- Noise does that too, and cuts lanes that are close. Lanes 1.5 radii apart, with noise of 0.15 radii, have given over twenty corridors.
- With three lanes or more, crossings of different gaps at one place can now and then still join two.

### Bends
A U-turn, a ring or a winding road becomes several corridors in a row, which are one route however many paths take it. The limits here and below come from trials, and none is proved.

**One route.** A road stays whole if its noise is under both the tolerance and half a radius, its curves have a radius of ten radii or more, and it's at most about two radii wide.
- With barely `min_paths` noisy paths, a bend can thin out and leave a gap. With three, that cuts up to one road in twenty. With more it's rare, but I saw it once in a few thousand roads.
- A road that's five radii wide is cut now and then, and one that's ten wide usually is.
- Curves with a radius of five radii mostly work too. At two or three, the answer is a guess.

**Reported once.** Within those limits, a road's corridors don't lie on top of each other. But with noise near the tolerance:
- A path or two can hop back by a piece where two corridors meet, which gives a link that leads backward. Fewer than `min_paths` paths make no joint, so the route carries on.
- With points that are closer than a radius, up to one road in ten also has a tiny corridor made of jitter.

**Length.** Within those limits, a route's `length` is within about 5% of its road's. It's usually a little short, since simplifying cuts corners.
- It can be a tenth too long on a curve of five radii with noise near the tolerance, and a sixth on a road that's five radii wide.
- On a ring with a radius of three radii, it has been two fifths too long.

### Crossings
Two roads that cross at 15 degrees or more over `max_angle` each carry on through, and share no corridor there, however many paths turn from one to the other. The rule has limits:
- Each road needs `min_paths` paths that go straight across, to a radius clear of the other road on both sides. So a crossing that's close to the end of a road can be shared.
- The angle is the one between the simplified pieces. Noise blurs it, and so does a road that curves there. Nearer to `max_angle`, either answer can come.
- A road can be two corridors in a row at the crossing, in one route.
- `min_paths` paths that turn by a slip lane, over a radius from both roads, are a road of their own, with a fork and a merge.
- Three roads that cross at one place share a corridor about one time in a hundred.

NOTES.md has the finer rules.

### Speed
On one core, a million pieces take 2 to 5 seconds, even with 50,000 paths on one road. Eight million took under a minute and 3 GB. A large `min_paths` costs nothing more where the traffic is well over it: 10,000 paths on one road take under a second with 3 or with 500. bench/ has those inputs. Where the traffic is close to a minimum in the hundreds or more, the time still grows with it, and 10,000 scattered paths on a short road took 3 seconds.

Paths that mill about in one place take that time too, and it grows in proportion to the input: parked robots took 2.5 seconds for a million pieces, and 25 for eight million. The limits:
- A million such pieces can take up to 6 seconds with a `max_angle` of 5, or with a `min_paths` that's close to the number of paths.
- Thousands of paths that cross each other all over a field make tens of thousands of small corridors, and take 6 to 8 seconds a million.
- Two exact lanes that run at a slant, and are within a hundredth of a radius of being one lane, still take time that grows as the square of their traffic (see REVIEWS.md).

`min_length` adds up to about a tenth on most inputs, and a sixth on copies of a straight path with many points. It adds more only where there's next to nothing to search, as when nearly all the paths are single points: a million of those and one road took twice as long.

## What's proved
These rules hold whenever `find` returns an answer. They limit what it may report, and don't say that it finds everything: an answer with no corridors would meet them all. Distances and angles are as floats work them out, by the formulas in src/ruler.stet, which the code doesn't share.

| Proved | Where the proof stops |
|-|-|
| A path's pieces lead from its first point to its last. Each starts where the one before ended, and its `to` is never before its `from`. | |
| Simplifying replaces parts of a path with straight runs, each between two of its points. Every point that's skipped is within `tolerance` of its run, and every piece lies on a run. | That needless turns are left out, that doubling back is a turn, and that pieces are at most two radii long are only tested. |
| At a piece's `from`, the path is level with the piece's `start`, measured along the run. At its `to`, the path is level with its `end`. | That the path is also within `tolerance` of them sideways is only tested. |
| A journey's legs share out its pieces in order, with none left out or repeated. A leg's `length` is the sum of theirs. | |
| Every corridor is used by at least `min_paths` different paths, and lists exactly those whose journeys go through it. Those with the most paths come first. | That enough paths pass each part of a corridor is only tested. |
| A piece in a corridor has its middle within `max_width` plus eight radii of the center line. | That's a loose limit, and it takes `max_width` and the center line on trust. Tests ask that each listed path also comes within `max_width` plus one radius. |
| A piece in a corridor heads within 60 degrees of its `direction`. Only `ignore_direction` lets it go backward, and then its leg says so. With those legs turned around, no two moves anywhere in a corridor are over 121 degrees apart. | Nothing is proved about `max_angle`. That the center line runs the way of `direction` is only tested. |
| There's one link for each pair of corridors that has a trip, and no other. They're in order, and each has exactly the trips that the journeys make, and the paths that make them. | |
| Every corridor is in exactly one route, once. Wherever a route goes on to its next corridor, or a ring closes, at least `min_paths` different paths make that trip. Only `ignore_direction` lets a corridor be turned around. | It isn't proved that any corridors get joined. That a route goes through every joint that it should, and through no fork, merge, long gap or sharp turn, is only tested. So are the routes' order, their lengths and their paths, which way each runs, and which corridors are turned around. |
| A journey's stages share out its legs in order. A stage in a route holds only that route's corridors and pauses, and any other is one solo leg that's no pause. No stage has the same route as the one before, and only the first can start with a pause. A stage's `from` and `to` are those of its first and last legs, and its `length` is the sum of its legs'. | |
| Take the answer with `min_length` at 0. Raising it removes no corridor from a route whose `length` is at least `min_length`, and each corridor that stays is just as it was. | That short routes do go is only tested, as is the exception for paths with the same points. So is the rest: pieces and the other legs don't change, and corridors with equally many paths keep their order. |

Three more things are proved of every call.
- **Refusals.** An option or a coordinate that's outside the limits under Options is refused. Other input can only be refused for too many pieces. That this happens just when there are more than `max_pieces`, and which reason a refusal gives, are only tested.
- **Simplifying's time.** The steps that it takes to find a path's turns are at most in proportion to its points, however it winds. The speed of everything else is only tested.
- **Crashes.** No index, integer overflow or contract in the package can fail. One thing is checked at run time, and would panic: that cutting and sweeping never meet a distance that's thousands of times the limit of 1e14 radii. The check on input should rule that out, but the prover doesn't follow floats as large as 1e100. It isn't proved that a call ends, or that it has enough memory.

The proofs assume that Stet's own libraries keep their claims, and don't panic.

The search for corridors isn't proved. It only proposes them, and a proved step leaves out any piece or corridor that would break a rule above. So these are only tested:
- The corridors that exist are found, and paths with just the same points aren't solo.
- A corridor's paths really travel together there, and the rules on jitter and lane changes hold.
- A busy bend is one route, with no stretch counted twice, and roads that cross stay apart.
- A corridor's widths are right, and it's measured only on the paths that it lists.
- Center lines keep off empty ground.

The tests use drawn scenes, seven kinds of random traffic with random options, random winding roads, rings and crossings, and numbers at the limits of a float, and compare the neighbor search with trying every pair. They also compare links, routes, stages and what `min_length` leaves with a slow, plain model.
