# Belly Race to Shore

A penguin race for the terminal. You toboggan down a slope of rocks and drifts against three computer birds, and keep your speed from turn to turn. Each slide polishes the snow, which makes that line faster and harder to steer for those behind. Your rivals know it.

    stet build
    tmp/main             # a random slope
    tmp/main --seed 7    # the same slope every time

## Playing
Each round prints the course, with you as `@` and the sea on the right, and then where each of your slides would end, as column,row:

    You are at 6,6 on fresh snow, going 3 downhill and 1 north.
               brake -1               coast 0                paddle +1
    north -1   q: 8,4 slick           w: 9,4 slick           e: CRASH
    hold   0   a: 8,5 then CRASH      s: CRASH               d: CRASH
    south +1   z: 8,6                 x: 9,6                 c: 10,6

Type a letter, or the change of velocity as two numbers, such as `1 -1` for `e`. At a speed of 1 or less, `waddle d` takes exactly one step, whatever is underfoot. There are also `help` and `quit`.

| Ground | | What it does |
|-|-|-|
| `.` | fresh snow | You have full grip. |
| `-` | slick snow | A slide that starts here goes 1 further downhill. You can steer or change speed, but not both. |
| `=` | ice | A slide that starts here goes 2 further downhill. You can't steer. |
| `*` | drift | You stop in it. |
| `#` | rock | You stop short of it, and miss a turn. |

Pip plans three moves ahead, and Mako four. Bruno plans three, and will go furthest out of his way to polish your next bend. The race ends with a map of everyone's path, and the finishing order.

## What's proved
- A slide meets every square that its straight line passes through, in order, up to where it stops. It never enters a rock or passes a drift, and it stops early only for a rock, a drift or the sea.
- A move changes the snow only if it's a slide, and only on that slide's path. No rock comes or goes. Missing a turn, quitting and ending a round change no snow.
- A rival chooses a move that's allowed, and never an immediate crash when some allowed move is safe.
- A slide that nothing stops keeps its velocity, apart from the change that was asked for.
- Each grade of polish has more glide than the one before, and fewer ways to steer.

## What's only tested
- Which moves are allowed, how far a slide goes for its velocity and glide, and that it does polish the snow.
- There's a step downhill from every open square, the rivals reach the shore, and they plan ahead and set traps.
- The same seed and moves give the same race.
- Reading commands, taking turns, finishing times and all that's printed. test/races.py plays the built program, and referees it from its output.

That a move is allowed, and that its bird is fit to race, is checked at run time whenever one is played.
