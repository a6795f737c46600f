# Notes

## Open questions about the spec
- **What makes a turn "worth describing"?** Here it's a distance that the user can set: a turn is kept if leaving it out would misplace the path by more than `tolerance`. Counting bits, as the TRACLUS paper does, would make the answer depend on the units and on how often a path was sampled.
- **Is a U-shaped route one corridor?** Here it isn't, since its two arms run in opposite directions. A route that bends far becomes several corridors in a row.
- **Is a route that forks one corridor?** Here the trunk and each busy branch are separate corridors, since one center line would run through the empty ground between the branches.
- **Are points on a plane or on the globe?** Here they're on a plane, so longitudes and latitudes have to be projected first.

## Rules that must always hold
1. A path's pieces cover it in order, without gaps.
2. A corridor has at least the minimum number of different paths, so one path looping around can't create it.
3. Opposite directions are kept apart, unless I choose to ignore direction.
4. My journey is retold whole and in order, and names a corridor just where its pieces are in that corridor.
5. Simplifying never moves my path by more than the tolerance.
6. A center line runs where the paths do, and not through the empty ground between them.
7. Input that can't be measured is refused with a reason, and never gives a wrong answer or a crash.
