#!/usr/bin/env python3
"""Plays whole races against the built program, and checks the rules from its output alone."""
import os
import random
import re
import subprocess
import sys

STARTS = {"Pip": (4, 3), "Bruno": (6, 5), "Mako": (2, 9), "You": (0, 7)}
MOVE = re.compile(r"(\w+) (slid to|slid into|waddled|hit a rock|stayed)\D*(\d+),(\d+)")
CUT_SHORT = re.compile(r"(\w+) (slid into|hit a rock)")
CHART_ROW = re.compile(r"([ \d]\d) (\S{75})$")
MENU_CELL = re.compile(r"([qweasdzxc]): (.*?)(?= [qweasdzxc]:|  |$)")
LONGEST_SLIDE = 7


def squares_between(start, end):
    """Samples a line finely, at points that never fall on a square's edge."""
    (x, y), (end_x, end_y) = start, end
    times = [(2 * step + 1) / 512 for step in range(256)]
    return {(round(x + (end_x - x) * t), round(y + (end_y - y) * t)) for t in times}


def squares_in_reach(start):
    x, y = start
    return {(x + dx, y + dy) for dx in range(LONGEST_SLIDE + 1) for dy in range(-3, 4)}


class Referee:
    def __init__(self):
        self.positions = dict(STARTS)
        self.ground = {}
        self.crossed = set()
        self.may_change = set()

    def read(self, line):
        # The output doesn't say where a slide that was cut short was aimed.
        if cut_short := CUT_SHORT.match(line):
            self.may_change |= squares_in_reach(self.positions[cut_short[1]])
        if move := MOVE.match(line):
            name, verb, end = move[1], move[2], (int(move[3]), int(move[4]))
            if verb == "slid to":
                path = squares_between(self.positions[name], end)
                self.crossed |= path
                self.may_change |= path
            self.positions[name] = end
        elif row := CHART_ROW.match(line):
            for column, symbol in enumerate(row[2]):
                self.see((column, int(row[1])), symbol)

    def see(self, square, symbol):
        if symbol not in ".-=*#~":
            return
        assert symbol != "#" or square not in self.crossed, f"slid through the rock at {square}"
        if self.ground.get(square, symbol) != symbol:
            assert square in self.may_change, f"nobody slid on {square}"
        self.ground[square] = symbol
        self.may_change.discard(square)


def choose(menu, may_waddle, rng):
    """Mostly takes the slide that goes furthest without a warning, and sometimes blunders."""
    if may_waddle and rng.random() < 0.3:
        return "waddle " + rng.choice("edc")
    if rng.random() < 0.1:
        return rng.choice("qweasdzxc")

    def appeal(letter):
        forecast = menu[letter]
        if forecast == "the sea!":
            return 100
        if not forecast[0].isdigit() or "CRASH" in forecast:
            return -1
        return int(forecast.split(",")[0])

    return max(menu, key=lambda letter: appeal(letter) + rng.random())


def race(seed):
    rng, referee, menu = random.Random(seed), Referee(), {}
    command, pipe = [os.environ["PROGRAM"], "--seed", str(seed)], subprocess.PIPE
    with subprocess.Popen(command, stdin=pipe, stdout=pipe, text=True) as game:
        for line in game.stdout:
            line = line.rstrip("\n")
            assert len(line) <= 80, line
            assert line != "Round 300", "the race doesn't end"
            if "took this path" in line:
                break
            referee.read(line)
            menu.update(MENU_CELL.findall(line) if re.match("north|hold|south", line) else [])
            if line.startswith("Your move?"):
                print(choose(menu, "waddle" in line, rng), file=game.stdin, flush=True)
        order = [line.split() for line in game.stdout.readlines()[-4:]]

    assert game.returncode == 0 and referee.crossed and referee.ground
    assert {name for _, name, _, _ in order} == set(STARTS)
    times = [float(time) for _, _, time, _ in order]
    assert times == sorted(times)


for seed in range(int(sys.argv[1]) if len(sys.argv) > 1 else 100):
    print("slope", seed)
    race(seed)
