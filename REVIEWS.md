# Reviews

## 2027-01-07, at 7696dc9
No bug found.

### What was tried
- 4,000 games with four kinds of player, half with `--easy`, one in seven a cup, and one in five on a seed from the whole range of Int. The tests' referee accepted all 3,993 that ended. In the other seven my player was still racing at round 300, and got home once it waddled.
- About 49,000 of the rivals' moves and remarks, against a second version of their planner. All matched, so an easy rival that doesn't ease off does choose as usual.
- 10,000 more slopes with no input. Every race ended by round 34, and no two rocks touched only by their corners.
- Odd lines: CR LF, tabs, capitals, `+1 -0`, bytes that aren't UTF-8, NUL, a line of 100 MB, and no final newline. Also Ctrl-D at a terminal, in and between races, and the program piped into itself.
- Options that are repeated, malformed or at their limits, input that's closed or a folder, and output that's full or a closed pipe. The exit codes were as NOTES.md says.
- A five-slope easy cup with 200,000 moves, which took 1.8 s.

### For the owner to decide
These all follow the rules as they're written. Type one letter to a line.
1. **The menu can fail to warn of a certain crash.** With `--seed 2441` and `e c c c e`, it has a plain `q: 19,10`. Take that, and all nine slides are `CRASH`. The only safe one would have stopped in the drift at 21,9, but Pip was in that drift, and polished it away as it left. README.md says that polish elsewhere isn't foreseen. It's rare: under 20 of 134,000 landings. Should the menu count on a rival leaving a drift, as it does for the landing square?
2. **A marked slide can name the wrong ground.** With `--seed 3552` and `d c e e d`, the menu has `w: 21,4 P slick`. Pip then waddles off, and you're on fresh snow. README.md gives this limit too. It happened on about 1 in 100 marked slides, and never hid a certain crash.
3. **Easing off can steer a rival into a crash.** With `--easy --seed 831` and `d d q a`, Pip eases off in round 4, which leaves it only crashes. Round 5 has `Pip looked back, and eased off.` and then `Pip hit a rock beside 12,8. CRASH!` About 1 in 50 easings-off ends in a crash, and easy rivals crash twice as often as usual ones. This bears on the open question in NOTES.md.
4. **At rest on ice, the menu may show no way on.** With `--seed 293` and `d e c e d x w`, every slide is refused or `CRASH`, and stays so after each crash. The way out is to waddle, which only the prompt and the help mention. Should the menu say so when no slide is safe?
