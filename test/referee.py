"""Plays whole races and cups against the built program, and referees them from its output alone.

The output doesn't name a rival's move, and several slides can end at the same rock. So the referee
keeps every race that the rules allow and that fits the lines so far. One has to fit to the end.
"""
import os
import random
import re
import subprocess
from collections import Counter, deque

from rules import FIRST_STARTS, LENGTH, NAMES, NUDGES, POLISHED, WIDTH, Bird, Race
from rules import allowed_legs, attempt, cup_rows, cup_starts, ground_at, place_in

SYMBOLS = {"Pip": "P", "Bruno": "B", "Mako": "M", "You": "@"}
TITLES = {".": "fresh snow", "-": "slick snow (glide +1)", "=": "ice (glide +2)", "*": "a drift"}
ASIDE = re.compile(r" (That polished a bend on your line\.|A detour, just to polish your bend!)$")
MENU_CELL = re.compile(r"([qweasdzxc]): (.*?)(?= [qweasdzxc]:|  |$)")
REFUSAL = re.compile(r"No grip!|You can't |You're going too fast|There's a rock in the way")
RULER = "   " + "".join(f"{column:<10}" for column in range(0, LENGTH, 10)).rstrip()
RUN_UP = 8
NEXT_RACE = "Next race? (Enter, table, help or quit)"

# Counts what the referee has met, to show that the races reach each of its checks.
met = Counter()


def text(square):
    return "%d,%d" % square


def remark(name, leg):
    verb, end = "slid" if leg.kind == "slide" else "waddled", text(leg.path[-1])
    return {
        "clear": f"{name} {verb} to {end}." if len(leg.path) > 1 else f"{name} stayed at {end}.",
        "drift": f"{name} {verb} into a drift at {end}. Flump!",
        "crash": f"{name} hit a rock beside {end}. CRASH!",
        "sea": f"{name} {verb} into the sea. Splash!",
    }[leg.ending]


def chart(snow, marks):
    rows = [list(row + "~~~") for row in snow]
    for (x, y), symbol in marks:
        rows[y][x] = symbol
    return [RULER] + [f"{y:2} " + "".join(row) for y, row in enumerate(rows)]


def slides(race):
    you = race.birds["You"]
    return {key: attempt(race.snow, you, ("slide", nudge)) for key, nudge in NUDGES.items()}


def course_chart(race):
    legs = slides(race) if race.birds["You"].status == "racing" else {}
    marks = [(leg.path[-1], key) for key, leg in legs.items() if leg and leg.ending == "clear"]
    return chart(race.snow, marks + [(race.birds[name].square, SYMBOLS[name]) for name in NAMES])


def rivals_on(race, square):
    """Lists those that aren't dazed, in the order that they move."""
    rivals = [name for name in NAMES if name != "You" and race.birds[name].status != "dazed"]
    return [name for name in rivals if race.birds[name].square == square]


def menu_snow(race, landing):
    rows, (x, y) = [list(row) for row in race.snow], landing
    for _ in rivals_on(race, landing):
        rows[y][x] = POLISHED[rows[y][x]]
    return rows


def forecast(race, leg):
    if leg is None:
        return "refused"
    end = leg.path[-1]
    if leg.ending != "clear":
        stops = {"crash": "CRASH", "sea": "the sea!", "drift": f"{text(end)} stop in drift"}
        return stops[leg.ending]

    snow, rivals = menu_snow(race, end), rivals_on(race, end)
    place = f"{text(end)} {SYMBOLS[rivals[-1]]}" if rivals else text(end)
    if all(after.ending == "crash" for after in allowed_legs(snow, Bird(end, leg.velocity))):
        return f"{place} then CRASH"
    return place + {".": "", "-": " slick", "=": " ice", "*": " drift"}[ground_at(snow, end)]


def menu(race):
    you = race.birds["You"]
    downhill, sideways = you.velocity
    bearing = f" and {abs(sideways)} {'south' if sideways > 0 else 'north'}" if sideways else ""
    under = TITLES[ground_at(race.snow, you.square)]
    heading = f"You are at {text(you.square)} on {under}, going {downhill} downhill{bearing}."
    return heading, {key: forecast(race, leg) for key, leg in slides(race).items()}


def way_out(race):
    """Returns the lines, if any, that come between the menu's slides and the prompt."""
    you = race.birds["You"]
    if not you.can_stand() or any(leg and leg.ending != "crash" for leg in slides(race).values()):
        return []
    keys = [key for key in "edc" if attempt(race.snow, you, ("waddle", NUDGES[key]))]
    waddles = ", ".join(f"waddle {key}" for key in keys)
    return [f"No slide is safe, but you can step downhill: {waddles}"]


def path_report(name, legs, start, first_snow):
    marks = [(square, "o") for leg in legs for square in leg.path]
    marks += [(leg.path[-1], "O") for leg in legs] + [(start, SYMBOLS[name])]
    marks += [(leg.path[-1], "X") for leg in legs if leg.ending == "crash"]
    stops = [f"from {text(start)}"]
    for leg in legs:
        mishap = {"drift": " drift", "crash": " crash"}.get(leg.ending, "")
        stops.append(f"> {text(leg.path[-1])}{' waddle' if leg.kind == 'waddle' else mishap}")

    heading = f"{name} took this path (o passed, O ended a move, X crashed):"
    listed = ["   " + " ".join(stops[at : at + 5]) for at in range(0, len(stops), 5)]
    return ["", heading] + chart(first_snow, marks) + listed


def report(race, starts):
    times, lines = race.times(), []
    order = sorted(NAMES, key=lambda name: times.get(name, float("inf")))
    for name in order:
        lines += path_report(name, race.birds[name].legs, starts[name], race.first_snow)
    lines += ["", "Finishing order"]
    for name in order:
        if name in times:
            lines.append(f"  {place_in(times, name)}. {name:6} {times[name] / 100:.2f} rounds")
        else:
            lines.append(f"  -  {name:6} did not finish")
    return lines


def cup_table(results, slopes):
    lines = [f"Cup after {len(results)} of {2 * slopes} races"]
    for row in cup_rows(results):
        line = f"  {row.place}. {row.name:6} {row.points} point{'' if row.points == 1 else 's'}"
        if results and row.total is not None:
            line += f", {row.total / 100:.2f} rounds"
        if results:
            line += ", places " + " ".join(str(place or "-") for place in row.places)
        lines.append(line)
    return lines


def untouched_snow(lines):
    """Reads a slope from what a single race printed."""
    # The birds have only been on the run-up, which was fresh, when the course is first drawn.
    rows = [line[3 : 3 + LENGTH] for line in lines[lines.index(RULER) + 1 :][:WIDTH]]
    return tuple(re.sub("[^#]", ".", row[:RUN_UP]) + row[RUN_UP:] for row in rows)


class Referee:
    def __init__(self, lines, typed, easy=False):
        first = next(at for at, line in enumerate(lines) if re.match(r"Round 1|Race 1 of", line))
        self.lines, self.typed = deque(lines[first - 1 :]), deque(typed)
        self.table, self.has_quit, self.easy = None, False, easy

    def read(self, count):
        return [self.lines.popleft() for _ in range(count)]

    def keep(self, races, printed):
        assert races, f"the rules don't allow this in round {self.round}: {printed}"
        by_state = {(race.snow, race.first_snow, *race.birds.values()): race for race in races}
        self.races = list(by_state.values())

    def expect(self, printed, from_race):
        self.keep([race for race in self.races if from_race(race) == printed], printed)

    def status(self, name):
        return self.races[0].birds[name].status

    def set_status(self, name, status, line):
        assert self.read(1) == [line], line
        self.races = [race.change(name, status=status) for race in self.races]
        met[status] += 1

    def rival_turn(self, name):
        eased = self.lines[0] == f"{name} looked back, and eased off."
        printed, races = self.read(1 + eased)[-1], []
        assert not (eased and "detour" in printed), printed
        line, remarked = ASIDE.subn("", printed)
        for race in self.races:
            # It may crash only if it has no safe move.
            legs = allowed_legs(race.snow, race.birds[name])
            legs = [leg for leg in legs if leg.ending != "crash"] or legs

            # An easy rival eases off exactly when it's well ahead and may brake.
            is_due = self.easy and race.is_well_ahead(name)
            brake = attempt(race.snow, race.birds[name], ("slide", NUDGES["a"]))
            if eased != (is_due and brake in legs):
                continue
            met["unsafe to ease off"] += is_due and not eased
            legs = [brake] if eased else legs

            # Otherwise it takes the sea if it can, as early as it can.
            times = {leg: race.play(name, leg, self.round).birds[name].time for leg in legs}
            earliest = min((time for time in times.values() if time is not None), default=None)
            legs = [leg for leg in legs if times[leg] == earliest]
            played = [race.play(name, leg, self.round) for leg in legs if remark(name, leg) == line]

            # It's said to have polished a bend only if it polished some snow.
            races += [after for after in played if not remarked or after.snow != race.snow]
        self.keep(races, printed)
        met["polished bend"] += remarked
        met["eased off" if eased else "rival", races[0].birds[name].legs[-1].ending] += 1
        met["eased off", self.status("You")] += eased
        met["eased off", "polished bend"] += eased and remarked

    def answer(self, question):
        """Returns the first line typed that wasn't a request for the table."""
        while True:
            assert self.lines.popleft().startswith(question)
            command = self.typed.popleft()
            self.has_quit = command == "quit"
            if command != "table":
                return command
            assert self.read(5) == self.table
            met["table", question] += 1

    def player_turn(self):
        heading, _, *rows = self.read(5)
        cells = MENU_CELL.findall("  ".join(rows))
        forecasts = {key: "refused" if cell.startswith("(") else cell for key, cell in cells}
        self.expect((heading, forecasts), menu)
        met["marked slide"] += sum(bool(re.search(r"\d [PBM]", cell)) for _, cell in cells)
        more = self.read(0 if self.lines[0].startswith("Your move?") else 1)
        self.expect(more, way_out)
        met["way out"] += len(more)
        while True:
            command = self.answer("Your move?")
            if command in ("quit", "retire"):
                return self.set_status("You", "retired", "You sat down to watch the others finish.")

            move = ("waddle" if command.startswith("waddle") else "slide", NUDGES[command[-1]])
            line = self.lines.popleft()
            tries = [(race, attempt(race.snow, race.birds["You"], move)) for race in self.races]
            if not REFUSAL.match(line):
                break
            self.keep([race for race, leg in tries if leg is None], line)
            met["refusal"] += 1

        tries = [(race, leg) for race, leg in tries if leg and remark("You", leg) == line]
        self.keep([race.play("You", leg, self.round) for race, leg in tries], line)
        met["player", tries[0][1].ending] += 1

    def race(self, snows, starts):
        """Referees one race, which has to begin on one of these slopes."""
        self.round = 0
        birds = {name: Bird(starts[name]) for name in NAMES}
        self.races = [Race(snow, birds, snow) for snow in snows]
        while any(self.status(name) in ("racing", "dazed") for name in NAMES):
            self.round += 1
            assert self.read(2) == ["", f"Round {self.round}"]
            for name in NAMES:
                if name == "You":
                    self.expect(self.read(1 + WIDTH), course_chart)
                if self.status(name) == "dazed":
                    self.set_status(name, "racing", f"{name} saw stars, and missed a turn.")
                elif self.status(name) == "racing" and name == "You":
                    self.player_turn()
                elif self.status(name) == "racing":
                    self.rival_turn(name)

        size = len(report(self.races[0], starts))
        self.expect(self.read(size), lambda race: report(race, starts))

    def single_race(self):
        self.race([untouched_snow(list(self.lines))], FIRST_STARTS)
        assert not self.lines

    def cup(self, seed, slopes):
        results = []
        self.table = cup_table(results, slopes)
        runs = [(slope, run) for slope in range(seed, seed + slopes) for run in ("first", "second")]
        for number, (slope, run) in enumerate(runs, 1):
            if self.has_quit or results and self.answer(NEXT_RACE) == "quit":
                assert list(self.lines) == ["The cup was left unfinished."]
                met["unfinished cup"] += 1
                return

            starts = cup_starts(results)
            assert self.read(3) == [
                "",
                f"Race {number} of {len(runs)}: slope {slope}, {run} run",
                "Start: " + ", ".join(f"{name} {text(at)}" for name, at in starts.items()),
            ]
            met["start", starts["You"]] += 1
            if run == "first":
                self.race([untouched_snow(play(slope, quit_after=0)[0])], starts)
            else:
                self.race({race.snow for race in self.races}, starts)

            results.append(self.races[0].times())
            self.table = cup_table(results, slopes)
            assert self.read(6) == [""] + self.table

        winners = [row.name for row in cup_rows(results) if row.place == 1]
        assert list(self.lines) == [" and ".join(winners) + " won the cup!"]
        met["complete cup", slopes] += 1


def choose(cells, may_waddle, rng):
    """Mostly takes the slide that goes furthest without a warning, and sometimes blunders."""
    if may_waddle and rng.random() < 0.3:
        return "waddle " + rng.choice("edc")
    if rng.random() < 0.1:
        return rng.choice(["", "", "waddle "]) + rng.choice("qweasdzxc")

    def appeal(letter):
        cell = cells[letter]
        if cell == "the sea!":
            return 100
        if not cell[0].isdigit() or "CRASH" in cell:
            return -1
        return int(cell.split(",")[0])

    return max(cells, key=lambda letter: appeal(letter) + rng.random())


def answer(question, cells, in_cup, rng):
    if in_cup and rng.random() < (0.3 if question == NEXT_RACE else 0.03):
        return "table"
    if question == NEXT_RACE:
        return "quit" if rng.random() < 0.03 else ""
    if in_cup and rng.random() < 0.01:
        return "retire"
    return choose(cells, "waddle" in question, rng)


def play(seed, quit_after, slopes=None, script=(), easy=False):
    """Returns the lines that the game printed, and those that were typed."""
    rng, cells, lines, typed = random.Random(seed), {}, [], []
    command, pipe = [os.environ["PROGRAM"], "--seed", str(seed)], subprocess.PIPE
    command += ["--cup", str(slopes)] if slopes else []
    command += ["--easy"] if easy else []
    with subprocess.Popen(command, stdin=pipe, stdout=pipe, text=True) as game:
        for line in game.stdout:
            line = line.rstrip("\n")
            assert len(line) <= 80, line
            assert line != "Round 300", "the race doesn't end"
            lines.append(line)
            cells.update(MENU_CELL.findall(line) if re.match("north|hold|south", line) else [])
            if line.startswith(("Your move?", NEXT_RACE)):
                if len(typed) < len(script):
                    typed.append(script[len(typed)])
                else:
                    quits = len(typed) == quit_after
                    typed.append("quit" if quits else answer(line, cells, bool(slopes), rng))
                print(typed[-1], file=game.stdin, flush=True)

    assert game.returncode == 0
    return lines, typed


def assert_met(*more_cases):
    print(met)
    hows = ("clear", "drift", "crash", "sea")
    endings = [(who, how) for who in ("rival", "player") for how in hows]
    others = ["refusal", "retired", "racing", "marked slide", "way out", "polished bend"]
    assert all(met[case] for case in [*endings, *others, *more_cases])
