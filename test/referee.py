"""Referees whole races and cups, from what the built program printed and what was typed.

The output doesn't name a rival's move, and several slides can end at the same rock. So the referee
keeps every race that the rules allow and that fits the lines so far. One has to fit to the end.
"""
import re
from collections import Counter, deque

import screens
from player import play
from rules import ENDINGS, FIRST_STARTS, LENGTH, NAMES, NUDGES, WIDTH, Bird, Race
from rules import attempt, cup_rows, cup_starts
from screens import ASIDE, MENU_CELL, NEXT_RACE, REFUSAL, RULER

RUN_UP = 8

# Counts what the referee has met, to show that the races reach each of its checks.
met = Counter()


def untouched_snow(lines):
    """Reads a slope from what a single race printed."""
    # The birds have only been on the run-up, which was fresh, when the course is first drawn.
    rows = [line[3 : 3 + LENGTH] for line in lines[lines.index(RULER) + 1 :][:WIDTH]]
    return tuple(re.sub("[^#]", ".", row[:RUN_UP]) + row[RUN_UP:] for row in rows)


class Referee:
    def __init__(self, lines, typed, easy=False):
        first = next(at for at, line in enumerate(lines) if re.match(r"Round 1|Race 1 of", line))
        self.lines, self.typed = deque(lines[first - 1 :]), deque(typed)
        self.table, self.has_quit, self.easy = None, False, easy

    def read(self, count):
        return [self.lines.popleft() for _ in range(count)]

    def keep(self, races, printed):
        assert races, f"the rules don't allow this in round {self.round}: {printed}"
        by_state = {(race.snow, race.first_snow, *race.birds.values()): race for race in races}
        self.races = list(by_state.values())

    def expect(self, printed, from_race):
        self.keep([race for race in self.races if from_race(race) == printed], printed)

    def status(self, name):
        return self.races[0].birds[name].status

    def set_status(self, name, status, line):
        assert self.read(1) == [line], line
        self.races = [race.change(name, status=status) for race in self.races]

    def rival_turn(self, name):
        eased = self.lines[0] == f"{name} looked back, and eased off."
        printed = self.read(1 + eased)[-1]
        line, remarked = ASIDE.subn("", printed)
        assert not (eased and "detour" in printed), printed

        self.keep([race for race in self.races if race.eases_off(name) == eased], printed)
        is_due = self.races[0].is_due_to_ease_off(name)
        tries = [
            (race, race.play(name, leg, self.round))
            for race in self.races
            for leg in race.rival_legs(name, self.round)
            if screens.remark(name, leg) == line
        ]

        # It's said to have polished a bend only if it polished some snow.
        races = [after for before, after in tries if not remarked or after.snow != before.snow]
        self.keep(races, printed)

        ending = self.races[0].birds[name].legs[-1].ending
        met["easing off ended" if eased else "rival's move ended", ending] += 1
        met["polished a bend"] += remarked
        met["polished a bend by easing off"] += eased and remarked
        met["eased off while the player was", self.status("You")] += eased
        met["unsafe to ease off"] += is_due and not eased

    def read_reply(self, question):
        """Returns the first line typed that wasn't a request for the table."""
        while True:
            assert self.lines.popleft().startswith(question)
            command = self.typed.popleft()
            self.has_quit = command == "quit"
            if command != "table":
                return command
            assert self.read(5) == self.table
            met["table asked for at", question] += 1

    def player_turn(self):
        heading, _, *rows = self.read(5)
        cells = MENU_CELL.findall("  ".join(rows))
        forecasts = {key: "refused" if cell.startswith("(") else cell for key, cell in cells}
        self.expect((heading, forecasts), screens.menu)
        met["marked slide"] += sum(bool(re.search(r"\d [PBM]", cell)) for _, cell in cells)
        more = self.read(0 if self.lines[0].startswith("Your move?") else 1)
        self.expect(more, screens.way_out)
        met["way out"] += len(more)
        while True:
            command = self.read_reply("Your move?")
            if command in ("quit", "retire"):
                met["player gave up"] += 1
                return self.set_status("You", "retired", "You sat down to watch the others finish.")

            move = ("waddle" if command.startswith("waddle") else "slide", NUDGES[command[-1]])
            line = self.lines.popleft()
            tries = [(race, attempt(race.snow, race.birds["You"], move)) for race in self.races]
            if not REFUSAL.match(line):
                break
            self.keep([race for race, leg in tries if leg is None], line)
            met["refusal"] += 1

        tries = [(race, leg) for race, leg in tries if leg and screens.remark("You", leg) == line]
        self.keep([race.play("You", leg, self.round) for race, leg in tries], line)
        met["player's move ended", tries[0][1].ending] += 1

    def race(self, snows, starts):
        """Referees one race, which has to begin on one of these slopes."""
        self.round = 0
        birds = {name: Bird(starts[name]) for name in NAMES}
        self.races = [Race(snow, birds, snow, self.easy) for snow in snows]
        while any(self.status(name) in ("racing", "dazed") for name in NAMES):
            self.round += 1
            assert self.read(2) == ["", f"Round {self.round}"]
            for name in NAMES:
                if name == "You":
                    self.expect(self.read(1 + WIDTH), screens.course_chart)
                if self.status(name) == "dazed":
                    self.set_status(name, "racing", f"{name} saw stars, and missed a turn.")
                    met["missed turn"] += 1
                elif self.status(name) == "racing" and name == "You":
                    self.player_turn()
                elif self.status(name) == "racing":
                    self.rival_turn(name)

        size = len(screens.report(self.races[0], starts))
        self.expect(self.read(size), lambda race: screens.report(race, starts))

    def single_race(self):
        self.race([untouched_snow(list(self.lines))], FIRST_STARTS)
        assert not self.lines

    def cup(self, seed, slopes):
        results = []
        self.table = screens.cup_table(results, slopes)
        runs = [(slope, run) for slope in range(seed, seed + slopes) for run in ("first", "second")]
        for number, (slope, run) in enumerate(runs, 1):
            if self.has_quit or results and self.read_reply(NEXT_RACE) == "quit":
                assert list(self.lines) == ["The cup was left unfinished."]
                met["unfinished cup"] += 1
                return

            starts = cup_starts(results)
            assert self.read(3) == [
                "",
                f"Race {number} of {len(runs)}: slope {slope}, {run} run",
                "Start: " + ", ".join(f"{name} {screens.text(at)}" for name, at in starts.items()),
            ]
            met["player started at", starts["You"]] += 1
            if run == "first":
                self.race([untouched_snow(play(slope, quit_after=0)[0])], starts)
            else:
                self.race({race.snow for race in self.races}, starts)

            results.append(self.races[0].times())
            self.table = screens.cup_table(results, slopes)
            assert self.read(6) == [""] + self.table

        winners = [row.name for row in cup_rows(results) if row.place == 1]
        assert list(self.lines) == [" and ".join(winners) + " won the cup!"]
        met["complete cup of", slopes] += 1


def assert_met(*more_cases):
    print(met)
    moves = ("rival's move ended", "player's move ended")
    endings = [(move, how) for move in moves for how in ENDINGS]
    turns = ["refusal", "player gave up", "missed turn", "polished a bend"]
    menus = ["marked slide", "way out"]
    unmet = [case for case in [*endings, *turns, *menus, *more_cases] if not met[case]]
    assert not unmet, unmet
