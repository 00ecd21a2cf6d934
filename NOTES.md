# Notes

## Open questions about the spec
None.

## Rules that must always hold
1. A sliding penguin meets every square along its path, so it never skips through a rock.
2. Snow changes only where a bird has slid.
3. A rival never chooses an immediate crash when a safe move exists.
4. On my belly I keep my speed from turn to turn, apart from the small change that I ask for, until something stops me.
5. Polished snow is faster than fresh snow, and harder to steer on.
6. Nobody gets stuck: the shore can be reached from everywhere, and the rivals reach it.
7. The same seed and the same moves give the same race.
8. When I take a marked slide, and the rivals there all slide off the square, the ground under me is the ground that the menu went by.
9. A rival is said to have polished my bend only when its move really did polish some snow.
10. In a cup, a bird's points are exactly what its places have earned, with each race counted once, and nobody is listed above a bird with more points.
11. A second run starts on exactly the snow that the first left, even what I polished after every rival was home, and none of that polish reaches the next slope.
12. Every rule of a single race holds in each race of a cup, wherever the birds start and however polished the snow is.
13. A rival eases off only with `--easy`, and only when it's at least 5 columns further downhill than I am, and going at least 2 downhill without glide, while I'm in the race.
14. Whenever I have a safe move, the menu shows one, and every waddle that it names is allowed.
15. A rival that can reach the sea, and isn't easing off, finishes on that turn, as early as it can.

## Other rules that a player would notice
- Glide is on top of the top speed, lasts for one slide, and carries even a bird with no speed.
- A waddle can go any way, even uphill, and is refused if a rock is in the way. It leaves the bird at rest, as does a slide that something stops.
- The top, bottom and left edges of the slope count as rock. A line that only touches a square's corner doesn't meet that square. So that this never looks like skipping through a wall, no two rocks touch only by their corners.
- Birds don't collide, and may share a square. A slide doesn't polish a square where it hops over another bird, but does polish one that it was sharing.
- The starting squares, from front to back, are 6,5, then 4,3, then 2,9, then 0,7. In a single race they go to Bruno, Pip, Mako and the player. Wherever they start, the birds move in the order Pip, Bruno, Mako, You.
- A rival may wait or sidestep, but once three of its moves in one race have gained no ground, it goes downhill whenever it safely can, unless it eases off.
- A rival's move gets a remark exactly when its polish spoils the player's line, even if it's a slide into the sea. That line is the rival's guess at the player's next four moves, and it's spoiled if holding it would now lose grip, or end in a rock or a drift. The remark calls it a detour if the rival would have chosen another move without its spite, even an equally good one.
- The menu marks a landing on a rival only for a slide that nothing stops. Staying put counts, even in a drift.
- The menu's "No slide is safe" line lists its waddles in the order `e`, `d`, `c`. A slide that stays put, stops in a drift or says "then CRASH" counts as safe.
- Help, a refused move and a line that isn't understood cost no turn. Capitals and extra spaces are ignored. A single race understands neither `table` nor `retire`.
- The end of input counts as `quit`. After that or `retire`, the rivals race on, and still steer clear of the player, who is listed as not finishing.
- A finishing time is when the bird crosses the water's edge, in hundredths of a round, rounded down. Equal times share a place. Birds who are level in a cup's table are listed in the order that they move.
- A race's paths begin where the birds started, and are drawn on the snow as that race began.
- Between races, a line of spaces counts as Enter. Anything but that, `table`, `help` or `quit` only gets the question again, even `retire`.
- The exit code is 0 after a race or a cup, even an unfinished one, 1 if input can't be read, 2 for a wrong option, 101 if output can't be written, and 141 if its pipe is closed. It's a wrong option if a cup's last slope would have a number above 9223372036854775807.
