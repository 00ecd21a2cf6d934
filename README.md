# Belly Race to Shore

A penguin race for the terminal. You toboggan down a slope of rocks and drifts against three computer birds, and keep your speed from turn to turn. Each slide polishes the snow, which makes that line faster and harder to steer for those behind. Your rivals know it.

    stet build
    tmp/main             # a random slope
    tmp/main --seed 7    # the same slope every time
    tmp/main --cup 3     # a cup: two runs on each of three slopes
    tmp/main --easy      # a gentler game to learn on

## Playing
Each round prints the course, with you as `@` and the sea on the right, and then where each of your slides would end, as column,row:

    You are at 6,6 on fresh snow, going 3 downhill and 1 north.
               brake -1               coast 0                paddle +1
    north -1   q: 8,4 slick           w: 9,4 slick           e: CRASH
    hold   0   a: 8,5 then CRASH      s: CRASH               d: CRASH
    south +1   z: 8,6                 x: 9,6                 c: 10,6

"then CRASH" means that no move would be safe on your next turn.

A letter after the square, as in `d: 17,5 M ice`, means that you'd land on that rival, who moves again before you do. So the forecast takes the square as polished one grade for each rival on it, and the letter is that of the last to move. A dazed rival doesn't count, since it will still be there. That's a guess, and the menu can't see further: a rival may wait or waddle instead, and polish elsewhere isn't foreseen. So "then CRASH" can be missing, or a false alarm.

If every slide is refused or `CRASH`, and you're slow enough to waddle, the menu ends with the waddles downhill that are allowed:

    No slide is safe, but you can step downhill: waddle e, waddle c

Type a letter, or the change of velocity as two numbers, such as `1 -1` for `e`. At a speed of 1 or less, `waddle d` takes exactly one step, whatever is underfoot. There are also `help` and `quit`.

| Ground | | What it does |
|-|-|-|
| `.` | fresh snow | You have full grip. |
| `-` | slick snow | A slide that starts here goes 1 further downhill. You can steer or change speed, but not both. |
| `=` | ice | A slide that starts here goes 2 further downhill. You can't steer. |
| `*` | drift | You stop in it. |
| `#` | rock | You stop short of it, and miss a turn. |

Pip plans three moves ahead, and Mako four. Bruno plans three, and will go furthest out of his way to polish your next bend. A detour is a risk, and may leave a rival only crashes on its next turn. But a rival that can reach the sea does so, as early as it can, unless it's easing off.

The race ends with a map of everyone's path, and the finishing order.

## Easy rivals
With `--easy`, a rival eases off if, as its turn begins, it's at least 5 columns further downhill than you, and going at least 2 downhill, not counting glide. You have to be in the race: being dazed counts, but not having quit or retired.

    Pip looked back, and eased off.
    Pip slid to 8,3.

It brakes in a straight line, as your `a` does, and that slide polishes the snow like any other. But if braking would crash and another move wouldn't, it plans its move as usual. Nothing else stops it easing off: not that every move would crash, on this turn or the next, nor that it could have reached the sea. With `--cup`, the rivals are easy in every race, and the points are the same.

## The cup
`--cup N` races N slopes, from 1 to 5: the seed's, then the seed plus 1, and so on. Each slope is raced twice, first on untouched snow, and then on the snow as the first run left it. The first race starts as a single race does. Each later one starts in the reverse of the table's order, with the bird listed last in front and the leader at the back.

The table follows each race:

    Cup after 2 of 4 races
      1. Bruno  7 points, 42.88 rounds, places 1 3
      2. Pip    7 points, 43.05 rounds, places 3 1
      3. Mako   6 points, 43.97 rounds, places 2 2
      4. You    0 points, places - -

First to fourth earn 5, 3, 2 and 1 points, and birds who share a place each earn its points. Not finishing earns none. On equal points, the lower total time ranks higher, and a bird that has missed a finish has no total and ranks lower. Birds still level share a place, and can win the cup together.

| Type | To |
|-|-|
| Enter | start the next race, between races |
| `table` | see the table so far, which costs no turn |
| `retire` | give up this race alone, at your turn |
| `quit` | leave the cup. The rivals finish a race under way, and it's scored. If races then remain, nobody wins. |

## What's proved
These rules hold in a single race and in each race of a cup, with or without `--easy`. The proofs are about the game's own record of the birds and the snow. Reading your options and commands is only tested, and so is all that's printed, including the menu and the cup's table. The proofs also assume that the game doesn't panic: indexes and overflow are checked at run time, where the compiler can't rule them out.

- **Moves.** A slide is allowed exactly when the ground gives the grip for it, and the new speed is from 0 to 5 downhill and at most 3 sideways. A waddle is allowed exactly when neither speed is above 1, and no rock is in the way. Only allowed moves are played.
- **Distance.** A slide that nothing stops keeps its velocity, apart from the change that was asked for. It goes exactly that far, plus the glide of the square that it starts on. A waddle goes exactly the one step that was asked for. After a waddle, or a slide that's stopped, the bird is at rest.
- **Paths.** A slide meets every square that its straight line passes through, once each and in order, up to where it stops. It stops in the first drift or sea, or just short of the first rock, and for nothing else. No bird is ever inside a rock.
- **Snow.** A slide polishes each square that it leaves by exactly one grade, up to ice, apart from one where it hops over another bird. Snow that no bird has slid on stays as it was at the start, and no move adds or removes a rock.
- **Polish.** Polish fresh or slick snow once, and the same slide from it goes one square further, unless something stops it. The bird loses a way to steer, and gains none.
- **Turns.** A move, a missed turn or quitting leaves the other birds just as they were. A crash leaves the bird dazed. A bird's finishing time falls in the round in which it reached the sea.
- **Rivals don't crash by choice.** A rival's move is never an immediate crash when some allowed move is safe.
- **Rivals finish when they can.** A rival that can reach the sea, and isn't easing off, finishes on that turn. No other move would have given it an earlier time.
- **Easing off.** A rival eases off exactly when you gave `--easy`, you're in the race, and it's at least 5 columns ahead and going at least 2 downhill. The one exception is when braking would crash and another move wouldn't. It eases off by braking in a straight line, which never counts as a detour.
- **Remarks.** A rival's move earns a remark about polishing your bend only if it really changes some snow.
- **Landing on a rival.** Say that your slide ends on some rivals, and nothing stopped it. If those who aren't dazed all slide off in the next round, the square is polished one grade for each, up to ice, whatever the others do. The game's forecast of that ground is proved to be right. That the menu goes by this forecast is only tested, and so is its "then CRASH".
- **A way on.** Whenever you have a safe move, either one of your nine slides is safe, or the game finds a waddle for the menu to name. Every waddle that it finds is allowed. That the menu prints them is only tested, and so is that they're just the ones downhill, in order, and only when no slide is safe.
- **Nobody gets stuck.** On every seed's slope, there's a step downhill from every open square, though you may have to slow down and waddle to take it. Whatever you do, each rival reaches the sea within 1,250 rounds, which is a very loose limit. So a race ends after you quit or retire, and the results never come while a bird is still racing.
- **A cup's points.** Each race that's played is counted once, as it ended. A bird's points are exactly what its finishing times have earned, and a better finish always earns more. The table has every bird, and nobody is above a bird with more points. The places shown beside the points are only tested, as are each bird's rank, how equal points are settled, and who wins.
- **A cup's snow.** A second run starts on exactly the snow that the first left. A first run is on a newly made slope, so no polish reaches it.
- **A cup's starts.** Each race begins in round 1, with every bird at rest on one of the starting squares. Which bird gets which square is only tested.

## What's only tested
- Without `--easy`, the rivals finish about as soon as a waddler would, or sooner, even from odd places and speeds on polished snow. They plan ahead, and set traps.
- A move that spoils your line gets a remark, and no other does. It's called a detour only when the rival left its own best line. "Your line" is the rival's guess at your next four moves.
- An easy rival that doesn't ease off chooses the move that it would without `--easy`.
- No two rocks touch only by their corners.
- The same seed and moves give the same race. The compiler does check that making a slope, choosing a rival's move and playing a move can't use the clock or the machine's random numbers.
- The reason given for a refusal, the order of turns, that a dazed bird misses just one, exact finishing times, and the finishing order.
- That a cup begins on your seed's slope, its total times, and how it ends.

test/races.py plays 200 races against the built program, and quits partway through about half of them. It referees each move, chart, menu, path and time against test/rules.py, which is a plain version of the rules. That includes the menu's waddles, and a rival's chances to finish. Of a rival's remark about polishing your bend, it checks only that the move polished some snow. test/cups.py referees 31 cups in the same way, along with each start, each run's snow, each table and the last line. test/easy.py referees 51 races and 5 cups with `--easy`, and checks at each rival's turn whether it should have eased off.
