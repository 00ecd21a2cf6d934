# Notes

## Open questions about the spec
None.

## Rules that must always hold
1. A sliding penguin meets every square along its path, so it never skips through a rock.
2. Snow changes only where a bird has slid.
3. A rival never chooses an immediate crash when a safe move exists.
4. On my belly I keep my speed from turn to turn, apart from the small change that I ask for, until something stops me.
5. Polished snow is faster than fresh snow, and harder to steer on.
6. Nobody gets stuck: the shore can be reached from everywhere, and the rivals reach it.
7. The same seed and the same moves give the same race.
8. When I take a marked slide, and the rivals there all slide off the square, the ground under me is the ground that the menu went by.
9. A rival is said to have polished my bend only when its move really did polish some snow.
10. In a cup, a bird's points are exactly what its places have earned, with each race counted once, and nobody is listed above a bird with more points.
11. A second run starts on exactly the snow that the first left, and none of that polish reaches the next slope.
12. Every rule of a single race holds in each race of a cup, wherever the birds start and however polished the snow is.
13. A rival eases off only with `--easy`, and only when it's at least 5 columns further downhill than I am, and going at least 2 downhill without glide, while I'm in the race.
14. Without `--easy`, nothing that a race or a cup prints is touched by that option.
15. Whenever I have a safe move, the menu shows one, and every waddle that it names is allowed.
16. A rival that can reach the sea, and isn't easing off, finishes on that turn, as early as it can.

## Other rules that a player would notice
- The top speed is 5 downhill and 3 sideways. Glide is on top of that, lasts for one slide, and carries even a bird with no speed.
- Nobody slides uphill. A bird has to slow down before it can waddle. A waddle can go any way, leaves the bird at rest, and is refused if a rock is in the way.
- A line that only touches a square's corner doesn't meet that square. So that this never looks like skipping through a wall, no two rocks touch only by their corners.
- Birds don't collide. They pass over each other, and may share a square.
- The starting squares, from front to back, are 6,5, then 4,3, then 2,9, then 0,7. In a single race, and a cup's first, they go to Bruno, Pip, Mako and the player. A cup's later races give them out from the bottom of the table up.
- Wherever the birds start, each round, Pip, Bruno and Mako move, then the course is printed, and then the player moves.
- A rival may wait or sidestep, but once three of its moves in a race have gained no ground, it goes downhill whenever it safely can, unless it eases off.
- Easing off is the slide that `a` makes, so the rival keeps its sideways speed. It eases off even if that ends in a drift or the sea, passes up the sea, or leaves it only crashes on its next turn, and whatever its count of stalls. If every move would crash, it still eases off, and crashes.
- A rival may choose a move that leaves it only crashes on its next turn, if that plan scores best once spite is counted. That's the risk of a detour.
- A rival that can finish chooses among the moves with its earliest time just as it does among any others, so a slide into the sea can earn either remark.
- Rivals steer clear of a player who has quit or retired, as of any other bird.
- A rival's move gets a remark exactly when its polish spoils the player's line. That line is the rival's guess at the player's next four moves, and it's spoiled if holding it would now lose grip, or end in a rock or a drift.
- The remark is "A detour, just to polish your bend!" when the rival left its own best line to do it, and otherwise "That polished a bend on your line." Its best line is the move that it would choose if it had no spite, so leaving that for an equally good one is a detour too. Easing off is never a detour.
- The menu marks a slide that nothing stops, and that ends on a rival who isn't dazed, with the letter of the last such rival to move. Its forecast takes that square as polished one grade for each of them, up to ice, and all other snow as it lies. Staying put counts as such a slide, even in a drift.
- That forecast is a guess at what the rivals will do. If they do otherwise, or polish elsewhere, it can name the wrong ground, and "then CRASH" can be missing or a false alarm.
- The menu's "No slide is safe" line names those of `waddle e`, `waddle d` and `waddle c` that are allowed, in that order. A slide that stays put, stops in a drift or says "then CRASH" is safe for this turn, so there's no such line with it.
- A slide polishes each square that it leaves by one grade: drift, fresh, slick, ice. It spares a square where it hops over another bird, but not one that it was sharing.
- The top, bottom and left edges of the slope count as rock.
- A finishing time is when the bird crosses the water's edge, in hundredths of a round, rounded down. Equal times share a place.
- Help, a cup's table, a refused move and a line that isn't understood cost no turn. Capitals and extra spaces are ignored.
- After `quit`, the end of input or a cup's `retire`, the rivals race on, and the player is listed as not finishing.
- A race's paths begin where the birds started, and are drawn on the snow as that race began.
- Polish that the player lays after every rival is home reaches the second run too.
- A cup's race starts with every bird at rest, in round 1, and with no stalls counted against a rival.
- In a cup's table, a bird that has missed a finish has no total time, and ranks below those on equal points who have one. Birds still level share a place, and are listed as Pip, Bruno, Mako, You. All who share first place at the end win.
- Between races, only a blank line starts the next, and a line of spaces is blank. Anything but that, `table`, `help` or `quit` only gets the question again, even `retire`.
- A cup that's left during its last race is complete, and has a winner. One that's left sooner has none.
- A single race knows neither `table` nor `retire`.
- A cup whose last slope's number would be above 9223372036854775807 is a wrong option.
- The exit code is 0 after a race or a cup, even an unfinished one, 1 if input can't be read, 2 for a wrong option, 101 if output can't be written, and 141 if its pipe is closed.
