# Notes

## Open questions about the spec
None.

## Rules that must always hold
1. A path's pieces cover it in order, without gaps.
2. A corridor has at least the minimum number of different paths, so one path looping around can't create it.
3. Opposite directions are kept apart, unless I choose to ignore direction.
4. My journey is retold whole and in order, both by legs and by stages. It names a corridor just where its pieces are in that corridor, and none of them has its middle farther from the center line than `max_width` plus eight radii. A stage in a route holds only that route's corridors and pauses.
5. Simplifying never moves my path by more than the tolerance.
6. A center line runs where the paths do, and not through the empty ground between them.
7. Input that can't be measured, or an option that can't be honored, is refused with a reason. It never gives a wrong answer or a crash.
8. If the minimum number of paths have just the same points, none of them is solo while it moves, whatever other paths there are.
9. Every corridor is in exactly one route, once. Wherever a route goes on to its next corridor, at least the minimum number of different paths make that trip.
10. The links count exactly the trips that the journeys make.
11. A route that's long enough for `min_length` never loses a corridor, and a corridor that stays is just as it was.
12. Within README.md's limits, roads that cross at well over `max_angle` stay apart, whatever their paths do elsewhere.
13. Within README.md's limits, more paths along the same road don't cut its route, or make me count any of it twice.

## Other rules that a user would notice

### Pieces
- A turn is worth describing if leaving it out would misplace the path by more than `tolerance`, which is a distance.
- Doubling back along the same line is a turn if it goes back by more than twice the tolerance.
- Simplifying limits its work, so a path that sways regularly by about the tolerance can keep some turns that it doesn't need.
- A path of fewer than two points has no pieces and no legs. One that stands still has one piece of no length, which is solo. A move under 1e-150 long counts as standing still.
- A piece is wholly in one corridor or solo, so a leg's ends can be off by up to a piece.
- Paths that go the same way but are sampled at different points can have their corners cut differently, and a sharp step that's under twice the tolerance can then be solo.

### Corridors
- Paths that are each within the radius of the next form one corridor, which can be much wider than the radius, so long as the inner ones each have `min_paths` paths within the radius, counting themselves. A herd that's spread thinner than that is solo, however many paths it has.
- Paths that only follow each other, and would make a corridor of no length, are solo.
- Each path counts once toward a center line, however many laps it makes. Two identical paths count as two. Widths are measured between the outermost pieces.
- If direction is ignored, a center line may run either way.
- A fork is split, so two busy branches are never one corridor. At a shallow fork the trunk ends and both branches are new. If one branch turns off sharply, the trunk may carry on into the other.
- Where a busy road goes from one corridor into the next, a piece that heads too far from the direction of the corridor that has its stretch is solo, unless `min_paths` paths have just that piece.
- Two center lines in a row that would run past each other's ends are cut back to the middle of their overlap, so a corridor's pieces can reach past its line. Each is cut by at most a radius plus half its `max_width`, and a third of its length. Lines that meet at over 45 degrees aren't cut.
- A path wobbles when it steps out of a corridor that's at least two radii long, and makes a sidestep as small as README.md describes. A less traveled corridor that would be mostly wobbles is dropped where it lies on the other, and they may be solo.
- A path that only swerves toward the next lane cuts the two, unless it changes lanes somewhere along that road. On its way across, a path counts toward the nearer lane and its `max_width`.
- A corridor under two radii long is dropped if a path goes straight between it and a longer one. So is one that's shorter than four radii plus its width and lies between two others, if a path goes straight from the one to the other without it. Either is kept if `min_paths` of its paths would be left solo there without it.
- A solo stretch beside a corridor joins it if it's at most six radii long, and lacks company for at most one radius. A piece that heads the wrong way still stays solo, as does a wobble that would be told as a trip back to the corridor before. This doesn't lengthen the center line, so there can be a gap between the lines of two corridors in a row.

### Links, routes and stages
- A pause is judged by where its pieces end, so the original path can stray a little farther than `slack`. Exactly `slack` counts as within it. A journey's only leg is no pause.
- A trip goes from one corridor to a different one, directly or across a pause. If direction is ignored, both ways are one link, with the lower number first.
- A joint is a link that a route could go through: `min_paths` different paths take it, the first center line's last point is within `slack` of the second's first, and the directions are at most 150 degrees apart, give or take rounding.
- If direction is ignored, a joint may have any angle, the paths that go either way count together, and the closest of the four pairs of ends counts. In a tie, the lower-numbered corridor's last point is chosen before its first, and then the other's first before its last.
- A route goes through a joint if neither of its two ends has another, so a loop with a fork or a merge is no ring. An unjoined corridor is a route alone.
- A link that's no joint doesn't stop a route, so it carries on past a branch that too few paths take, or that leaves from the middle of a corridor. A path that turns at a crossroads is in both roads' corridors, and stops neither route.
- A route runs the way that its lowest-numbered corridor does. A ring starts at that corridor, and its `length` includes the gap that closes it.
- A pause counts with the leg before it, or with the next if it comes first. Turning back or lapping within a route starts no new stage.

### Short routes
- A route of exactly `min_length` stays. It's the whole route that's measured, so a short corridor in a long route stays too.
- The corridors that stay are numbered from 0 without gaps, and solo legs that then meet are one leg. Pauses, links, routes and stages follow from what's left, so a route can carry on where a short branch made a fork.
- Paths have the same points, for rule 8, if those are equal and in the same order, even if direction is ignored. 0 and -0 are equal. A corridor that rule 8 saves keeps all of its paths, but the rest of its route is still left out.

### Order
- Links are sorted by `first` and then `second`, routes by their lowest corridor numbers, and lists of paths by their numbers.
- A refusal gives one reason, and a bad option comes before a bad point.
- The same input always gives the same answer. Reordering the paths can change the corridors' numbers, where a bend is split, and whether paths that barely agree in direction make a corridor.
