# corridors
A Stet package that finds the corridors that many paths share, even when the journeys differ overall. Give it the tracks of storms, herds or robots. It returns each corridor's center line and width, and retells every journey as a sequence of corridors and solo stretches.

Add it to your project with `stet add DIR geo/corridors`, where DIR is this folder.

```stet
import geo/corridors { Options, Point }

fn path(corners: [(F64, F64)]) -> List<Point> { corners.map(((x, y)) => Point { x, y }) }

fn main() {
  paths = [
    path([(0, 90), (100, 0), (300, 0), (400, 90)]),
    path([(100, -200), (100, 3), (300, 3), (300, 200)]),
    path([(100, 6), (700, 6)]),
    path([(400, 3), (0, 3)]),
  ]

  found = corridors.find(paths, Options { radius: 10.0, min_paths: 3 })
  for corridor in found.corridors {
    Console.print("paths {corridor.paths}: {corridor.length()} long, {corridor.width} wide")
  }

  for journey in found.journeys { Console.print("{journey}") }
}
```
```text
paths [0, 1, 2]: 200 long, 6 wide
solo, corridor 0, solo
solo, corridor 0, solo
corridor 0, solo
solo
```
The last path is solo because it goes the other way. Points are on a plane, so project longitudes and latitudes first.

demo/ is a larger example, which also draws its corridors: `stet build demo/main.stet -o tmp/demo && tmp/demo tmp/herds.svg`.

## Options
| Option | Default | Meaning |
|-|-|-|
| `radius` | | How far apart two paths may be sideways and still be traveling together, in the points' units |
| `min_paths` | 3 | How many different paths a corridor needs, at least 2 |
| `max_angle` | 30 | How far apart two neighboring pieces' headings may be, in degrees, over 0 and under 90 |
| `tolerance` | `radius / 2` | How far simplifying may move a path. Raise it if noise breaks journeys into many short legs, and lower it to follow tight curves |
| `ignore_direction` | false | Whether opposite directions can share a corridor |
| `max_pieces` | 10,000,000 | Keeps a stray point, or a radius in the wrong units, from filling the memory |

`find` fails with a `Problem` for a bad option, a coordinate that's NaN or beyond ±1e100, one that's over 1e14 times the radius, or too many pieces.

## What you get
- **`corridors`**, those with the most paths first. Each has a `center_line`, a `length()`, a median `width` and a `max_width` between its outermost pieces, a general `direction`, and the `paths` that use it.
- **`journeys`**, one for each path, with its straight `pieces` and its `legs`. A leg has a `corridor` (none if it's solo), a `length`, and `is_reversed` if it runs against the center line.
- Legs and pieces have `from` and `to`, which are positions in your path, as for looking up times. 2.5 is halfway from point 2 to point 3.

## How it works
The method follows TRACLUS (Lee, Han and Whang, 2007).
1. Each path is simplified to the turns that matter, and cut into pieces at most two radii long.
2. Two pieces are neighbors if they're within `radius` sideways, half of that lengthwise, and `max_angle`.
3. Bundles grow from the pieces that have `min_paths` different paths beside them.
4. A sweep along each bundle finds its center line and width, and ends the corridor where it thins out or forks.

A corridor keeps to one general direction, so a U-turn or a ring becomes several corridors in a row. NOTES.md has the finer rules.

On one core, a million points take 1 to 4 seconds, even with 10,000 paths on one road. Eight million pieces took 43 seconds and 2 GB. bench/ has those inputs.

## What's proved
These hold whenever `find` returns an answer.
- A path's pieces lead from its first point to its last, and each starts where the one before ended. That no piece's `to` comes before its `from` is checked on every call.
- A journey's legs share out its pieces in order, with none left out or repeated.
- Every corridor is used by at least `min_paths` different paths, and lists exactly those whose journeys go through it.
- Every piece in a corridor passes one test of heading along the corridor's `direction`. Only `ignore_direction` lets it pass backward, and then its leg says so. A move and its exact reverse never both pass. That the test means "within 60 degrees" is only tested.
- No point in the input was NaN or infinite.

The rest is only tested: that the corridors which exist are found, their center lines, widths and order, that simplifying keeps to the tolerance, and that `find` neither panics nor refuses good input. The tests use drawn scenes, random traffic and numbers at the limits of a float, and compare the neighbor search with trying every pair.
