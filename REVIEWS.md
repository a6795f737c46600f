# Reviews

## 2027-01-09, at b69ce51
I called `find` from a program that isn't committed. The radius is 10 and the other options are the defaults, unless a line says otherwise.

### What I tried
- 80,000 random scenes, most with ties, copies or near copies, and half with random options. None panicked, left exact copies solo, or put a center line far from its paths.
- 10,000 of them with and without `min_length`. The corridors, the pieces and which corridor each piece is in were as README.md says.
- Scenes with a known answer: crossings, forks, rings, hairpins, broad herds, 1,500 winding rivers, and 30,000 roads among stray paths.
- About 40 shapes of large input, most at two sizes or more, and bench/, which takes the times that README.md gives.

### Bugs
**1. Roads that cross at well over `max_angle` share a corridor, if they were one road somewhere else.**
- Input: six paths go (0, k), (1000, k), (1400, y + k), (1500, y + k), (1900, −y + k), (2500, −y + k), for y = 100 and −100, and k = 0, 1 and 2. So two herds share a trunk, part at x = 1000, and cross at 53 degrees at x = 1700.
- Right answer: three routes, which are the trunk and two branches of about 1,530. The spec groups pieces by position and direction, and the herds' headings at the crossing are farther apart than the `max_angle` of 30. The program agrees if the trunk is taken away: start the paths at (1200, y / 2 + k), and each herd is one corridor, straight through the same crossing.
- What it did: six routes. Corridor 1 has all six paths, and runs due east from (1686, 1) to (1712, 0), a way that no path goes there. It cuts each branch into routes of about 690 and 810. A `max_angle` of 5 gives the same corridors.
- With a `min_length` of 1000, both branches are lost, and every path is solo for its last 1,540.
- It also happens at 84 degrees (y = ±180, starting at x = −3000), and where a side road leaves a straight road and later crosses it at 45 degrees.

**2. Paths that mill about in one place take minutes, and the time grows nearly as the square of the input.**
- Input: ten parked robots, or animals in a pen, whose fixes scatter by half a radius.
  ```stet
  var rng = random.new(1)
  paths = List.filled_by(10, _ => List.filled_by(n, _ => Point { x: rng.normal(), y: rng.normal() } * 5.0))
  found = corridors.find(paths, Options { radius: 10.0 })
  ```
- Right answer: seconds. README.md says that a million pieces take 2 to 5 seconds, and that eight million took under a minute. The only exception that it names is a `min_paths` in the hundreds. On the same machine, bench/'s street grid of a million pieces took 3 seconds.
- What it did, in a `stet build`:

  | n | Pieces | Seconds |
  |-|-|-|
  | 40,000 | 277,086 | 2.6 |
  | 80,000 | 554,094 | 9.8 |
  | 160,000 | 1,108,530 | 43 |
  | 320,000 | 2,216,598 | 108 |
- Many short paths do it too: 30,000 paths of 100 such points took 113 seconds. Both inputs are under a quarter of `max_pieces`.

### For the owner to decide
README.md or NOTES.md names each of these gaps. I tried them, and they could hurt a user.
1. **Exact copies get past `min_length`.** Three copies of (0, 0), (80, 0) keep their route with a `min_length` of 100, though the ticket says that it's left out. Put them 0.001 apart, and it goes. This is NOTES.md's open question.
2. **`min_length` can remove a long, busy road that noise has cut up.** Take two lanes that are 2,000 long and 15 apart, each with ten paths that have a point every 10 and sideways noise of 1.5. They gave 33 to 51 corridors. With a `min_length` of 500, nothing at all was left in 17 draws of 20. README.md warns of the cuts, but not of this.
3. **A route's `length` can be a third too long on a tight curve,** and `min_length` goes by it. Three paths that lap a ring at 30, 31 and 32 from its center, from different starts, travel about 195 a lap. The route measured 257, and stayed with a `min_length` of 250. README.md's example is only a tenth over.
4. **`min_length` can cost more than the ticket's fifth.** A million single points and one road took 0.16 s against 0.04 s. The first 2, 3, … 2,999 points of one straight track, with points 0.05 apart, took 0.11 s against 0.05 s. These are the best of three runs, and the calls are quick either way.
5. **A large herd that's spread evenly can be wholly solo.** A hundred parallel paths, each 8 from the next, make no corridor with a `min_paths` of 4.
