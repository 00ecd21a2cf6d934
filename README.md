# Belly Race to Shore

This is a penguin race for the terminal. You toboggan down a slope of rocks and drifts against three computer birds, and keep your speed from turn to turn. Each slide polishes the snow, which makes that line faster and harder to steer for those behind. Your rivals know it.

    stet build
    tmp/main             # a random slope
    tmp/main --seed 7    # the same slope every time
    tmp/main --easy      # a gentler game to learn on
    tmp/main --cup 3     # a cup: two runs on each of three slopes

## Your first race
Run `tmp/main --seed 3094`, and type `e`, `e` and `c`, with Enter after each. The game then prints this:

    Round 4
    Pip slid to 14,3. That polished a bend on your line.
    Bruno slid to 16,4.
    Mako slid to 11,2. A detour, just to polish your bend!
       0         10        20        30        40        50        60        70
     0 ########################################################################~~~
     1 ##########.....#########################################################~~~
     2 #########.-M....#########...#############.......###########......#######~~~
     3 ....-=@-==x=-=P..#######..***###########**.......######......##.....####~~~
     4 ...--..==.***.--B..............########................***.*.##......###~~~
     5 ..-...=....#....................######...........*......................~~~
     6 .-...-....*#*.......**......#***........................................~~~
     7 -...-......**..............*#*..**......................................~~~
     8 ...-......#####.......................*.................................~~~
     9 ..-......#######.........###.............#######...........######.......~~~
    10 #################***....#####...........#########...***#############....~~~
    11 ###############################...#....##############################...~~~
    12 ################################......##################################~~~
    You are at 6,3 on slick snow (glide +1), going 3 downhill and 1 north.
               brake -1               coast 0                paddle +1
    north -1   q: (no grip)           w: CRASH               e: (no grip)
    hold   0   a: CRASH               s: CRASH               d: 11,2 M then CRASH
    south +1   z: (no grip)           x: 10,3 ice            c: (no grip)
    Your move? (a letter, help or quit)

You are `@`, the rivals are `P`, `B` and `M`, and the sea is on the right. Each round, the rivals move, and then you change your velocity a little by typing a letter. The menu's nine letters lie as they do on the keyboard, and each says where that slide would end, as column,row. Here `x` is the wise move.

You can go up to 5 downhill and 3 sideways, but you can't slide uphill. You can also type a change as two numbers, such as `1 -1` for `e`. At a speed of 1 or less, `waddle d` takes exactly one step, whatever is underfoot, and the other letters give the other directions. Type `help` for the rules, or `quit` to give up. The race ends with a map of everyone's path, and the finishing order.

| Symbol | Ground | What it does |
|-|-|-|
| `.` | fresh snow | You have full grip. |
| `-` | slick snow | A slide that starts here glides 1 further downhill. You can steer or change speed, but not both. |
| `=` | ice | A slide that starts here glides 2 further downhill. You can't steer. |
| `*` | drift | You stop in it. |
| `#` | rock | You stop short of it, and miss a turn. |

A slide polishes each square that it leaves by one grade. A drift becomes fresh snow, fresh snow becomes slick, and slick snow becomes ice.

## Reading the menu
A slide with a reason in parentheses isn't allowed. `CRASH` means that the slide hits a rock, and `then CRASH` means that no move would be safe on your next turn.

The `M` in `d: 11,2 M then CRASH` means that you'd land on Mako. Mako moves before you do, so the forecast expects that square to be polished once more. If several rivals are there, it counts a grade for each, and shows the last to move. It leaves out a rival who is dazed from a crash, since that one will still be there.

The forecast is only a guess, because a rival may wait, waddle or polish some other square. So it can name the wrong ground, and `then CRASH` can be missing or a false alarm.

If no slide is safe and you're slow enough to waddle, the menu ends with the waddles downhill that are allowed. With `--seed 293`, the moves `d e c e d x w`, one to a line, lead to this:

    No slide is safe, but you can step downhill: waddle c

## The rivals
Pip plans three moves ahead, and Mako four. Bruno plans three, and will go furthest out of his way to polish your next bend. A detour is a risk, and may leave a rival only crashes on its next turn. But a rival that can reach the sea does so, as early as it can, unless it's easing off.

Rivals ease off only with `--easy`. One does so if, as its turn begins, it's at least 5 columns further downhill than you, and going at least 2 downhill, not counting glide. You have to be in the race, though you may be dazed. With `--easy --seed 7`, type `s` twice, and round 3 begins:

    Pip looked back, and eased off.
    Pip slid to 8,3.

It brakes in a straight line, as your `a` does, and polishes the snow as usual. If braking would crash and another move wouldn't, it plans its move instead. Nothing else stops it easing off, even if it ends in a drift, passes up the sea, or crashes on this turn or the next.

## The cup
`--cup N` races on N slopes, from 1 to 5. The first is the seed's, the next is that of the seed plus 1, and so on. Each slope is raced twice, first on untouched snow, and then on the snow as the first run left it. The first race starts as a single race does, and each later one in the reverse of the table's order, with the leader at the back. With `--easy`, the rivals are easy in every race.

The table follows each race. With `--cup 2 --seed 7`, type `retire`, a blank line and `retire` to get this one:

    Cup after 2 of 4 races
      1. Bruno  7 points, 42.88 rounds, places 1 3
      2. Pip    7 points, 43.05 rounds, places 3 1
      3. Mako   6 points, 43.97 rounds, places 2 2
      4. You    0 points, places - -

First to fourth earn 5, 3, 2 and 1 points, and birds who share a place each earn its points. Not finishing earns none. On equal points, the lower total time ranks higher, and a bird that has missed a finish has no total and ranks lower. Birds still level share a place, and can win the cup together.

| Type | What it does |
|-|-|
| Enter | Between races, it starts the next one. |
| `table` | It shows the table so far, and costs no turn. |
| `retire` | At your turn, it gives up this race alone. |
| `quit` | It leaves the cup. The rivals finish a race under way, and it's scored. If no races remain, the cup has its winner, and otherwise nobody wins. |

## What's proved
The compiler proves these rules of the game's own record of the birds and the snow, in every race and cup. The proofs assume that the game doesn't panic.

- A slide is allowed exactly when the grip and the speed limits permit it, and a waddle exactly when the bird is slow enough and no rock is in the way. Only allowed moves are played.
- A slide meets every square on its line, and is stopped by the first rock, drift or sea. If there's none, it keeps its velocity, apart from the change that was asked for, and goes that far plus its glide. A waddle goes one step.
- A crash leaves a bird dazed. A bird's turn leaves the other birds as they were.
- Snow changes only where a bird has slid, by one grade at a time. Each polish of fresh or slick snow makes a slide from it faster and harder to steer.
- A rival never chooses an immediate crash when a safe move exists. It eases off exactly when this page says, and never as a detour. Otherwise it takes the sea when it can, as early as it can. It's said to have polished your bend only if it changed some snow.
- If your slide runs clear and lands on rivals, and those who aren't dazed all slide off, you're left on the ground that was forecast.
- Whenever you have a safe move, there's a safe slide, or the game finds an allowed waddle for the menu to name.
- Every open square has a step downhill, and every rival reaches the sea within 1,250 rounds, which is a very loose limit. The results never come while a bird is still racing.
- A cup counts each race once, and gives each bird exactly the points that its times have earned. Nobody ranks above a bird with more points.
- Each race starts in round 1, with every bird at rest on a starting square. A second run is on exactly the snow that the first left, and none of that polish reaches the next slope.

## What's only tested
- Reading your options and moves is only tested, and so is all that's printed. That includes whether the menu shows its forecast, its `then CRASH` and the right waddles.
- So is how well the rivals race and set traps, which of their moves earn which remark, and that an easy rival chooses as usual when it doesn't ease off.
- So are the order of turns, that a crash costs just one, exact finishing times and the finishing order.
- So are a cup's first slope, who starts where, its places and total times, how equal points are settled, and who wins.
- Tests also check that the same seed and moves give the same race, and that no two rocks touch only by their corners.

`stet prove` checks the proofs, and `stet test --scripts` runs the tests. Those include about 250 races and 35 cups against the built program, which are refereed by a plain version of the rules in test/rules.py. NOTES.md has the finer rules.
