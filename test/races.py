#!/usr/bin/env python3
"""Referees two single races on each slope, and quits partway through one of them."""
import sys

from player import play
from referee import Referee, assert_met

for seed in range(int(sys.argv[1]) if len(sys.argv) > 1 else 100):
    print("slope", seed)
    for quit_after in (None, seed % 20):
        Referee(*play(seed, quit_after)).single_race()

assert_met()
