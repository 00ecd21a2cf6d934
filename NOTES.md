# Notes

## Open questions about the spec
- **Can a penguin waddle at any speed?** Taken as no, since otherwise nobody could be sent wide. It has to slow down first.
- **Does a line that only touches a square's corner meet that square?** Taken as no. So that this never looks like skipping through a wall, no two rocks on a slope touch only by their corners.
- **Do birds collide?** Taken as no. They pass over each other and may share a square, so polish is a rival's only weapon.

## Rules that must always hold
1. A sliding penguin meets every square along its path, so it never skips through a rock.
2. Snow changes only where a bird has slid.
3. A rival never chooses an immediate crash when a safe move exists.
4. On my belly I keep my speed from turn to turn, apart from the small change that I ask for, until something stops me.
5. Polished snow is faster than fresh snow, and harder to steer on.
6. Nobody gets stuck: the shore can be reached from everywhere, and the rivals reach it.
7. The same seed and the same moves give the same race.
