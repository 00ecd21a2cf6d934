#!/usr/bin/env python3
"""Referees single races and cups against easy rivals."""
import sys

from player import play
from referee import Referee, assert_met
from rules import ENDINGS

for seed in range(int(sys.argv[1]) if len(sys.argv) > 1 else 50):
    print("slope", seed)
    quit_after = seed % 20 if seed % 3 == 0 else None
    Referee(*play(seed, quit_after, easy=True), easy=True).single_race()
    if seed % 10 == 0:
        Referee(*play(seed, None, 2, easy=True), easy=True).cup(seed, 2)

# The rivals get home even if the player never leaves the start, and so always holds them back.
lines, typed = play(7, quit_after=80, script="s" * 80, easy=True)
Referee(lines, typed, easy=True).single_race()
assert sum("Splash!" in line for line in lines[: lines.index("Round 80")]) == 3

assert_met(
    *[("easing off ended", how) for how in ENDINGS],
    ("eased off while the player was", "dazed"),
    "polished a bend by easing off",
    "unsafe to ease off",
    ("complete cup of", 2),
)
