# Notes

## Open questions about the spec
- **Can a penguin waddle at any speed?** Taken as no, since otherwise nobody could be sent wide. It has to slow down first.
- **Does a line that only touches a square's corner meet that square?** Taken as no. So that this never looks like skipping through a wall, no two rocks on a slope touch only by their corners.
- **Do birds collide?** Taken as no. They pass over each other and may share a square, so polish is a rival's only weapon.
- **Should the menu warn that a slide ends on a rival's square?** Taken as no, since the chart shows the rival. It usually polishes that square before the player's next move, which can force a crash that the menu didn't foresee: on seed 3094, type `e`, `e`, `c` and `d`. The menu could mark such a square, or forecast it as polished.
- **May a rival choose a move that leaves it only crashes on its next turn?** Taken as yes, since the spec rules out only an immediate crash. It does so when that plan scores best. Ruling it out would make the rivals more careful.
- **Should the rivals steer clear of a player who has quit?** Taken as yes, as of any other bird, though that one will never polish its square. If it sits on their only way down, this can cost a rival three rounds. They could ignore it instead.

## Rules that must always hold
1. A sliding penguin meets every square along its path, so it never skips through a rock.
2. Snow changes only where a bird has slid.
3. A rival never chooses an immediate crash when a safe move exists.
4. On my belly I keep my speed from turn to turn, apart from the small change that I ask for, until something stops me.
5. Polished snow is faster than fresh snow, and harder to steer on.
6. Nobody gets stuck: the shore can be reached from everywhere, and the rivals reach it.
7. The same seed and the same moves give the same race.

## Other rules that a player would notice
- The top speed is 5 downhill and 3 sideways. Glide is on top of that, lasts for one slide, and carries even a bird with no speed.
- Nobody slides uphill. A waddle can go any way, leaves the bird at rest, and is refused if a rock is in the way.
- The rivals start 2 to 6 squares ahead. Each round, Pip, Bruno and Mako move, then the course is printed, and then the player moves.
- A rival may wait or sidestep, but once three of its moves in a race have gained no ground, it goes downhill whenever it safely can.
- A slide polishes each square that it leaves by one grade: drift, fresh, slick, ice. It spares a square where it hops over another bird, but not one that it was sharing.
- The top, bottom and left edges of the slope count as rock.
- A finishing time is when the bird crosses the water's edge, in hundredths of a round, rounded down. Equal times share a place.
- Help, a refused move and a line that isn't understood cost no turn. Capitals and extra spaces are ignored.
- After `quit` or the end of input, the rivals race on, and the player is listed as not finishing.
- The exit code is 0 after a race, 1 if input can't be read, 2 for a wrong option, 101 if output can't be written, and 141 if its pipe is closed.
