#!/usr/bin/env python3
"""Referees cups of every length, with a player who sometimes retires, quits or asks for a table."""
import sys

from player import play
from referee import Referee, assert_met
from rules import FIRST_STARTS
from screens import NEXT_RACE

for seed in range(int(sys.argv[1]) if len(sys.argv) > 1 else 30):
    print("cup", seed)
    slopes, quit_after = 1 + seed % 5, 2 * seed if seed % 3 == 0 else None
    Referee(*play(seed, quit_after, slopes)).cup(seed, slopes)

# The random player seldom climbs the table, so this one wins the first slope for it.
script = [*"edddxazsddwwdxxww", "", *"ddwsddxdxwsscdded"]
Referee(*play(19, None, 2, script)).cup(19, 2)

assert_met(
    *[("player started at", square) for square in FIRST_STARTS.values()],
    *[("complete cup of", slopes) for slopes in range(1, 6)],
    ("table asked for at", "Your move?"),
    ("table asked for at", NEXT_RACE),
    "unfinished cup",
)
