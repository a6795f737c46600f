# Notes

## Open questions about the spec
None.

## Rules that must always hold
1. A path's pieces cover it in order, without gaps.
2. A corridor has at least the minimum number of different paths, so one path looping around can't create it.
3. Opposite directions are kept apart, unless I choose to ignore direction.
4. My journey is retold whole and in order, both by legs and by stages. It names a corridor just where its pieces are in that corridor, and none of them has its middle farther from the center line than `max_width` plus eight radii. A stage in a route holds only that route's corridors and pauses.
5. Simplifying never moves my path by more than the tolerance.
6. A center line runs where the paths do, and not through the empty ground between them.
7. Input that can't be measured, or an option that can't be honored, is refused with a reason. It never gives a wrong answer or a crash.
8. If the minimum number of paths have just the same points, none of them is solo while it moves, whatever other paths there are.
9. Every corridor is in exactly one route, once. Wherever a route goes on to its next corridor, at least the minimum number of different paths make that trip.
10. The links count exactly the trips that the journeys make.
11. A route that's long enough for `min_length` never loses a corridor, and a corridor that stays is just as it was.
12. Within README.md's limits, roads that cross at well over `max_angle` stay apart, whatever their paths do elsewhere.
13. Within README.md's limits, more paths along the same road don't cut its route, or make me count any of it twice.

## Other rules that a user would notice
- A turn is worth describing if leaving it out would misplace the path by more than `tolerance`, which is a distance.
- Where a busy road goes from one corridor into the next, a piece that heads too far from the direction of the corridor that has its stretch is solo, unless `min_paths` paths have just that piece.
- Two center lines in a row that would run past each other's ends are cut back to the middle of their overlap, so a corridor's pieces can reach past its line. Each is cut by at most a radius plus half its `max_width`, and a third of its length. Lines that meet at over 45 degrees aren't cut.
- A fork is split, so two busy branches are never one corridor. At a shallow fork the trunk ends and both branches are new. If one branch turns off sharply, the trunk may carry on into the other.
- A link that's no joint doesn't stop a route, so it carries on past a branch that too few paths take, or that leaves from the middle of a corridor. A path that turns at a crossroads is in both roads' corridors, and stops neither route.
- A path of fewer than two points has no pieces and no legs. One that stands still has one piece of no length, which is solo. A move under 1e-150 long counts as standing still.
- Simplifying limits its work, so a path that sways regularly by about the tolerance can keep some turns that it doesn't need.
- Doubling back along the same line is a turn if it goes back by more than twice the tolerance.
- A piece is wholly in one corridor or solo, so a leg's ends can be off by up to a piece.
- Paths that only follow each other, and would make a corridor of no length, are solo.
- Each path counts once toward a center line, however many laps it makes. Two identical paths count as two.
- Paths that are each within the radius of the next form one corridor, which can be much wider than the radius, so long as the inner ones each have `min_paths` paths within the radius, counting themselves. A herd that's spread thinner than that is solo, however many paths it has.
- A path that only swerves toward the next lane cuts the two, unless it changes lanes somewhere along that road.
- Paths that go the same way but are sampled at different points can have their corners cut differently, and a sharp step that's under twice the tolerance can then be solo.
- A corridor under two radii long is dropped if a path goes straight between it and a longer one. So is one that's shorter than four radii plus its width and lies between two others, if a path goes straight from the one to the other without it. Either is kept if `min_paths` of its paths would be left solo there without it.
- A solo stretch beside a corridor joins it if it's at most six radii long, and lacks company for at most one radius. A piece that heads the wrong way still stays solo, as does a wobble that would be told as a trip back to the corridor before. This doesn't lengthen the center line, so there can be a gap between the lines of two corridors in a row.
- If direction is ignored, a center line may run either way.
- A pause is judged on the simplified path, so the original can stray a little farther than `slack`.
- If direction is ignored, the paths that make a trip either way count together toward a joint. Of ends that are equally close, the lower-numbered corridor's last point is chosen before its first, and then the other's first before its last.
- A loop that has a fork or a merge at one of its joints is no ring.
- Directions that are 150 degrees apart, give or take rounding, can be joined.
- Paths have the same points, for rule 8, if those are equal and in the same order, even if direction is ignored. 0 and -0 are equal. A corridor that rule 8 saves from `min_length` keeps all of its paths, and not just those with the same points.
- The same input always gives the same answer. Reordering the paths can change the corridors' numbers, where a bend is split, and whether paths that barely agree in direction make a corridor.
