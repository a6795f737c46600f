# Reviews

## 2027-01-09, at b69ce51
I called `find` from a program that isn't committed. The radius is 10 and the other options are the defaults, unless a line says otherwise.

### What I tried
- 80,000 random scenes, most with ties, copies or near copies, and half with random options. None panicked, left exact copies solo, or put a center line far from its paths.
- 10,000 of them with and without `min_length`. The corridors, the pieces and which corridor each piece is in were as README.md says.
- Scenes with a known answer: crossings, forks, rings, hairpins, broad herds, 1,500 winding rivers, and 30,000 roads among stray paths.
- About 40 shapes of large input, most at two sizes or more, and bench/, which takes the times that README.md gives.

### Bugs
**1. Roads that cross at well over `max_angle` share a corridor, if they were one road somewhere else.**
- Input: six paths go (0, k), (1000, k), (1400, y + k), (1500, y + k), (1900, −y + k), (2500, −y + k), for y = 100 and −100, and k = 0, 1 and 2. So two herds share a trunk, part at x = 1000, and cross at 53 degrees at x = 1700.
- Right answer: three routes, which are the trunk and two branches of about 1,530. The spec groups pieces by position and direction, and the herds' headings at the crossing are farther apart than the `max_angle` of 30. The program agrees if the trunk is taken away: start the paths at (1200, y / 2 + k), and each herd is one corridor, straight through the same crossing.
- What it did: six routes. Corridor 1 has all six paths, and runs due east from (1686, 1) to (1712, 0), a way that no path goes there. It cuts each branch into routes of about 690 and 810. A `max_angle` of 5 gives the same corridors.
- With a `min_length` of 1000, both branches are lost, and every path is solo for its last 1,540.
- It also happens at 84 degrees (y = ±180, starting at x = −3000), and where a side road leaves a straight road and later crosses it at 45 degrees.

**2. Paths that mill about in one place take minutes, and the time grows nearly as the square of the input.**
- Input: ten parked robots, or animals in a pen, whose fixes scatter by half a radius.
  ```stet
  var rng = random.new(1)
  paths = List.filled_by(10, _ => List.filled_by(n, _ => Point { x: rng.normal(), y: rng.normal() } * 5.0))
  found = corridors.find(paths, Options { radius: 10.0 })
  ```
- Right answer: seconds. README.md says that a million pieces take 2 to 5 seconds, and that eight million took under a minute. The only exception that it names is a `min_paths` in the hundreds. On the same machine, bench/'s street grid of a million pieces took 3 seconds.
- What it did, in a `stet build`:

  | n | Pieces | Seconds |
  |-|-|-|
  | 40,000 | 277,086 | 2.6 |
  | 80,000 | 554,094 | 9.8 |
  | 160,000 | 1,108,530 | 43 |
  | 320,000 | 2,216,598 | 108 |
- Many short paths do it too: 30,000 paths of 100 such points took 113 seconds. Both inputs are under a quarter of `max_pieces`.

### For the owner to decide
README.md or NOTES.md names each of these gaps. I tried them, and they could hurt a user.
1. **Exact copies get past `min_length`.** Three copies of (0, 0), (80, 0) keep their route with a `min_length` of 100, though the ticket says that it's left out. Put them 0.001 apart, and it goes. This is NOTES.md's open question.
2. **`min_length` can remove a long, busy road that noise has cut up.** Take two lanes that are 2,000 long and 15 apart, each with ten paths that have a point every 10 and sideways noise of 1.5. They gave 33 to 51 corridors. With a `min_length` of 500, nothing at all was left in 17 draws of 20. README.md warns of the cuts, but not of this.
3. **A route's `length` can be a third too long on a tight curve,** and `min_length` goes by it. Three paths that lap a ring at 30, 31 and 32 from its center, from different starts, travel about 195 a lap. The route measured 257, and stayed with a `min_length` of 250. README.md's example is only a tenth over.
4. **`min_length` can cost more than the ticket's fifth.** A million single points and one road took 0.16 s against 0.04 s. The first 2, 3, … 2,999 points of one straight track, with points 0.05 apart, took 0.11 s against 0.05 s. These are the best of three runs, and the calls are quick either way.
5. **A large herd that's spread evenly can be wholly solo.** A hundred parallel paths, each 8 from the next, make no corridor with a `min_paths` of 4.

## 2027-01-09, second review, at b591afc
The code is the same as at b69ce51, so the bugs above still stand. I looked where that review didn't: heavy traffic with mild noise on roads that bend, broad herds, and the package as another project imports it. The radius is 10 and the other options are the defaults, unless a line says otherwise.

### What I tried
- About 3,000 scenes with a known answer, with 3 to 1,000 paths a road and several levels of noise: straight roads, corners, arcs, rivers, forks, crossings and trips out and back.
- 10,000 scenes of small herds on curves that cross. No center line had a corner over a radius from its paths, and none panicked.
- Herds up to 200 wide at bends, and lane changes by paths that lap or that use both lanes. The lanes stayed apart.
- About 15 shapes of large input, at two sizes or more.
- README.md's three examples, from a new project by `stet add`. They print what it says. demo/ runs too.

### Bugs
Bugs 1 and 2 use this helper, which gives `n` noisy copies of a line. The figures are for seed 1, unless a line names more.
```stet
fn blur(line: [Point], n: Size, noise: F64, seed: Int) -> List<List<Point>> {
  var rng = random.new(seed)
  List.filled_by(n, _ => line.map(p => {
    p + Point { x: 2.0 * rng.float() - 1.0, y: 2.0 * rng.float() - 1.0 } * noise
  }))
}
```

**1. A winding road falls apart into several routes as more paths take it, and `min_length` then removes it all.**
- Input: 100 paths follow one river from end to end. No point is off by more than 0.71, a seventh of the tolerance.
  ```stet
  river = List.filled_by(301, k => Point { x: 10.0 * F64(k), y: 150.0 * (F64(k) / 15.0).sin() })
  found = corridors.find(blur(river, 100, 0.5, 1), Options { radius: 10.0 })
  ```
- Right answer: one route, and one stage for each journey. There's no fork, merge, gap or sharp turn, and README.md says that routes put a winding river together again. The first 10 of the same paths give just that, with a length of 3,769.
- What it did: five routes, from 261 to 1,261 long, and five stages for each journey. All 100 paths take each of the six links. But at four of them, a center line runs on 41 to 53 past the start of the next, which is over the default `slack`.
- With a `min_length` of 2000, 10 paths keep the river, and 100 paths have no corridor at all.
- Over seeds 1 to 20, the river was cut once with 10 paths, 15 times with 30, and every time with 100 or 1,000. A `tolerance` of 10 gives six routes. A `slack` of 80 gives one.

**2. A busy road that bends is reported twice over, with noise that's under the tolerance.**
- Input: 1,000 paths follow one gentle curve, which is 5,000 long. No point is off by more than 4.25, and the tolerance is 5.
  ```stet
  bend = List.filled_by(501, k => {
    Point { x: (F64(k) / 200.0).cos(), y: (F64(k) / 200.0).sin() } * 2000.0
  })
  found = corridors.find(blur(bend, 1000, 3.0, 1), Options { radius: 10.0 })
  ```
- Right answer: corridors in a row that add up to about 5,000, in one route. The first 10 of the same paths give that. README.md allows a second corridor on top of a road for jitter that's "well over the tolerance", and this isn't. On a straight road, the same traffic and noise gave one corridor in 20 seeds of 20.
- What it did: three corridors that add up to 7,761, each with all 1,000 paths, and each a route of its own. Corridor 2 lies on corridor 0 for all of its 1,353, and corridor 1 does for about 1,400.
- Journeys hop between them. Path 0 is told as corridors 1, 0, 1, 0, 1, 0, 2, 0, 2, 0, 2, and the journeys have 8,988 stages where 1,000 are right. The links have 693 paths going from corridor 0 back to 1, and 833 from 2 back to 0, though no path turns back.
- Seeds 1 to 20 all gave from 7,366 to 8,061. With 100 paths, the road was more than one route in 19 of them. A `tolerance` of 10 gives the right answer.

**3. One path that turns at a crossroads makes the two roads share a corridor, and cuts both.** This widens bug 1 of the first review: the roads needn't be one road anywhere.
- Input: for k = 0, 1 and 2, a path goes from (0, k) to (1000, k), and another from (200, k − 300) to (800, k + 300). They cross at 45 degrees. A seventh path goes (0, 1), (500, 1), (800, 301).
- Right answer: two corridors, 1,000 and 847 long, as it gives without the seventh path. The roads' headings are farther apart than the `max_angle` of 30.
- What it did: five corridors in five routes. Corridor 0 has all seven paths, from (485, −5) to (515, 9), and no route is over 485 long.
- Noise does it with no turning path. With ten paths on each road, a point every 10 and normal noise of 2, the two roads were more than two routes in 16 draws of 20.

**4. Two lanes that are just over the radius apart take quadratic time, if they run at a slant.** It takes exact lanes, as planned or map-matched tracks have, within about a hundredth of the radius.
- Input:
  ```stet
  var rng = random.new(1)
  way = Point { x: angle.cos(), y: angle.sin() }
  paths = List.filled_by(n, i => [0.0, 400.0].map(x => {
    Point { x: x + 20.0 * rng.float(), y: gap * F64(i % 2) }.rotate(way)
  }))
  ```
- Right answer: seconds, whichever way the lanes run. README.md says that a million pieces take 2 to 5 seconds, even with 50,000 paths on one road.
- What it did, in a `stet build`. It found the two corridors each time.

  | gap | angle | n | Pieces | Seconds |
  |-|-|-|-|-|
  | 10.01 | 0 | 40,000 | 819,830 | 2.1 |
  | 10.01 | 0.5 | 10,000 | 204,969 | 9.9 |
  | 10.01 | 0.5 | 20,000 | 409,884 | 49 |
  | 10.01 | 0.5 | 40,000 | 819,830 | 199 |
  | 10.1 | 0.5 | 50,000 | 1,024,861 | 7.9 |
  | 10.5 | 0.5 | 50,000 | 1,024,861 | 3.6 |

### For the owner to decide
The claims or README.md allow both of these. I tried them, and they could hurt a user.
1. **A straight road's `direction` can be far from the way that it runs.** Three paths go from (0, k) to (1000, k), for k = 0, 1 and 2, and a fourth goes (0, −5), (490, −5), (515, 7), (1000, 7). The corridor runs due east, but its `direction` is 26 degrees north of that. With 100 paths and normal noise of 2, I saw 48 degrees. The 150-degree limit on joints goes by `direction`, so in 1 draw of 20 such paths going out and straight back were one route.
2. **At a corner, a broad herd's center lines swing out to its outer edge.** Paths go (0, k), (1000 − k, k), (1000 − k, 1000), for k = −100, −95, … 100. The middle path turns at (1000, 0), but the center lines meet near (1090, −95). The route measures 2,231, though the longest path is 2,200 and the middle one 2,000.
