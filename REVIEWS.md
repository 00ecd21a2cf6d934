# Reviews

## 2027-01-07, at 7696dc9
No bug found.

### What was tried
- 4,000 games with four kinds of player, half with `--easy`, one in seven a cup, and one in five on a seed from the whole range of Int. The tests' referee accepted all 3,993 that ended. In the other seven my player was still racing at round 300, and got home once it waddled.
- About 49,000 of the rivals' moves and remarks, against a second version of their planner. All matched, so an easy rival that doesn't ease off does choose as usual.
- 10,000 more slopes with no input. Every race ended by round 34, and no two rocks touched only by their corners.
- Odd lines: CR LF, tabs, capitals, `+1 -0`, bytes that aren't UTF-8, NUL, a line of 100 MB, and no final newline. Also Ctrl-D at a terminal, in and between races, and the program piped into itself.
- Options that are repeated, malformed or at their limits, input that's closed or a folder, and output that's full or a closed pipe. The exit codes were as NOTES.md says.
- A five-slope easy cup with 200,000 moves, which took 1.8 s.

### For the owner to decide
These all follow the rules as they're written. Type one letter to a line.
1. **The menu can fail to warn of a certain crash.** With `--seed 2441` and `e c c c e`, it has a plain `q: 19,10`. Take that, and all nine slides are `CRASH`. The only safe one would have stopped in the drift at 21,9, but Pip was in that drift, and polished it away as it left. README.md says that polish elsewhere isn't foreseen. It's rare: under 20 of 134,000 landings. Should the menu count on a rival leaving a drift, as it does for the landing square?
2. **A marked slide can name the wrong ground.** With `--seed 3552` and `d c e e d`, the menu has `w: 21,4 P slick`. Pip then waddles off, and you're on fresh snow. README.md gives this limit too. It happened on about 1 in 100 marked slides, and never hid a certain crash.
3. **Easing off can steer a rival into a crash.** With `--easy --seed 831` and `d d q a`, Pip eases off in round 4, which leaves it only crashes. Round 5 has `Pip looked back, and eased off.` and then `Pip hit a rock beside 12,8. CRASH!` About 1 in 50 easings-off ends in a crash, and easy rivals crash twice as often as usual ones. This bears on the open question in NOTES.md.
4. **At rest on ice, the menu may show no way on.** With `--seed 293` and `d e c e d x w`, every slide is refused or `CRASH`, and stays so after each crash. The way out is to waddle, which only the prompt and the help mention. Should the menu say so when no slide is safe?

## 2027-01-07, second review, at e66075a
No bug found. This one looked where the first didn't.

### What was tried
- What the referee leaves out, in 2,000 games: each refusal's label and reason, when the prompt offers a waddle, and moves typed as numbers. Adding 57,000 refused moves, 32,000 requests for help and other stray lines changed nothing else in any game.
- Older builds. 1,000 races and cups without `--easy` printed exactly what 8763289 does, from before that option. The 493 single races among them also matched dee5646, from before the cup.
- Second runs, in 20,000 cups where the player retires. Every rival was home by round 38, and 38 cups had joint winners. In 400 more, the player stayed behind to turn the whole slope, or its first 16 columns, to ice. The rivals were then home by round 40, and the referee accepted the 40 cups that it was given.
- 2,700 turns on which a rival could reach the sea. Each that did took its fastest way in.
- Whether `--easy` is gentler. On 1,000 slopes, a player who follows the menu won 219 races with it and 24 without, and was on average 2.3 rounds behind the winner in place of 11.2.
- 300 games with no `--seed`. Each was replayed exactly by the seed in its first line.
- A terminal that's resized, paused by Ctrl-S, non-blocking or hung up, and a game that's stopped and resumed, or interrupted. Also a byte-order mark, 11 minutes at the prompt, and output that nobody read for 11 minutes. No move or line was lost while the game ran.

### For the owner to decide
These follow the rules as they're written. Type one move to a line.
1. **"then CRASH" can be a false alarm.** With `--seed 559` and `d c d d w`, the menu has `q: 18,9 B then CRASH`. Take that, and Bruno waddles off without polishing the square, so `q` is safe. It's the limit in the first review's item 2, but here it can put you off a good move. It happened on 5 of 1,283 marked slides with that warning.
2. **A detour can be a certain crash for the rival.** With `--seed 294` and `d e d d`, round 4 has `Bruno slid to 16,1. A detour, just to polish your bend!`, and he crashes in round 5. About 1 detour in 70 ends so. NOTES.md allows it "if that plan scores best", but these plans only score best with spite added. Should spite go that far?
3. **Bruno can turn down the sea to spite you.** With `--easy --seed 60709`, type `d`, `waddle e`, `d`, `waddle q`, `waddle s`, `e d x w c x x c`, `waddle c`, `c`, `waddle e` and `e s d d d x d s s w x z x`. In round 31 he could finish in 30.90 rounds or less, but makes a detour to 71,7. Mako then wins in 30.91. It happened once in those 2,700 turns. Should a rival always finish when it can?
