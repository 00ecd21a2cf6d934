"""A player who types at the built program, and goes by its menu alone."""
import os
import random
import re
import subprocess

from screens import MENU_CELL, NEXT_RACE


def choose_move(cells, may_waddle, rng):
    """Mostly takes the slide that goes furthest without a warning, and sometimes blunders."""
    if may_waddle and rng.random() < 0.3:
        return "waddle " + rng.choice("edc")
    if rng.random() < 0.1:
        return rng.choice(["", "", "waddle "]) + rng.choice("qweasdzxc")

    def appeal(letter):
        cell = cells[letter]
        if cell == "the sea!":
            return 100
        if not cell[0].isdigit() or "CRASH" in cell:
            return -1
        return int(cell.split(",")[0])

    return max(cells, key=lambda letter: appeal(letter) + rng.random())


def choose_reply(question, cells, in_cup, rng):
    if in_cup and rng.random() < (0.3 if question == NEXT_RACE else 0.03):
        return "table"
    if question == NEXT_RACE:
        return "quit" if rng.random() < 0.03 else ""
    if in_cup and rng.random() < 0.01:
        return "retire"
    return choose_move(cells, "waddle" in question, rng)


def play(seed, quit_after, slopes=None, script=(), easy=False):
    """Returns the lines that the game printed, and those that were typed."""
    rng, cells, lines, typed = random.Random(seed), {}, [], []
    command, pipe = [os.environ["PROGRAM"], "--seed", str(seed)], subprocess.PIPE
    command += ["--cup", str(slopes)] if slopes else []
    command += ["--easy"] if easy else []
    with subprocess.Popen(command, stdin=pipe, stdout=pipe, text=True) as game:
        for line in game.stdout:
            line = line.rstrip("\n")
            assert len(line) <= 80, line
            assert line != "Round 300", "the race doesn't end"
            lines.append(line)
            cells.update(MENU_CELL.findall(line) if re.match("north|hold|south", line) else [])
            if line.startswith(("Your move?", NEXT_RACE)):
                if len(typed) < len(script):
                    typed.append(script[len(typed)])
                else:
                    quits = len(typed) == quit_after
                    typed.append("quit" if quits else choose_reply(line, cells, bool(slopes), rng))
                print(typed[-1], file=game.stdin, flush=True)

    assert game.returncode == 0
    return lines, typed
