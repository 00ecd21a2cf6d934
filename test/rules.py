"""A plain version of the rules in README.md and NOTES.md, for referee.py and screens.py to go by.

A square is (column, row), a velocity or a nudge is (downhill, sideways), and a move is
("slide", nudge) or ("waddle", nudge).
"""
from functools import lru_cache
from typing import NamedTuple

LENGTH, WIDTH = 72, 13
NAMES = ["Pip", "Bruno", "Mako", "You"]
FIRST_STARTS = {"Bruno": (6, 5), "Pip": (4, 3), "Mako": (2, 9), "You": (0, 7)}
POINTS = {1: 5, 2: 3, 3: 2, 4: 1, None: 0}
NUDGES = dict(zip("qweasdzxc", [(dx, dy) for dy in (-1, 0, 1) for dx in (-1, 0, 1)]))
MOVES = [(kind, nudge) for kind in ("slide", "waddle") for nudge in NUDGES.values()]
ENDINGS = ["clear", "drift", "crash", "sea"]
GLIDE = {"-": 1, "=": 2}
POLISHED = {"*": ".", ".": "-", "-": "=", "=": "="}


class Leg(NamedTuple):
    kind: str
    path: tuple
    ending: str  # one of ENDINGS
    velocity: tuple
    columns: int  # how far downhill it was aimed


class Bird(NamedTuple):
    square: tuple
    velocity: tuple = (0, 0)
    status: str = "racing"  # or dazed, finished or retired
    time: int = None
    legs: tuple = ()

    def can_stand(self):
        return max(map(abs, self.velocity)) <= 1


def plus(a, b):
    return a[0] + b[0], a[1] + b[1]


def ground_at(snow, square):
    x, y = square
    if x < 0 or not 0 <= y < WIDTH:
        return "#"
    return "~" if x >= LENGTH else snow[y][x]


@lru_cache(maxsize=None)
def offsets_along(dx, dy):
    """Samples a line finely, at points that never fall on a square's edge."""
    times = [(2 * step + 1) / 512 for step in range(256)]
    return list(dict.fromkeys((round(dx * t), round(dy * t)) for t in times))


def attempt(snow, bird, move):
    """Returns the leg that the move makes, or None if it isn't allowed."""
    kind, nudge = move
    under = ground_at(snow, bird.square)
    if kind == "waddle":
        if not bird.can_stand() or ground_at(snow, plus(bird.square, nudge)) == "#":
            return None
        velocity, travel = (0, 0), nudge
    else:
        velocity = plus(bird.velocity, nudge)
        slips = under == "=" and nudge[1] or under == "-" and all(nudge)
        if slips or not 0 <= velocity[0] <= 5 or abs(velocity[1]) > 3:
            return None
        travel = plus(velocity, (GLIDE.get(under, 0), 0))

    path = (bird.square,)
    for offset in offsets_along(*travel)[1:]:
        square = plus(bird.square, offset)
        ending = {"#": "crash", "*": "drift", "~": "sea"}.get(ground_at(snow, square))
        if ending != "crash":
            path += (square,)
        if ending:
            return Leg(kind, path, ending, (0, 0), travel[0])
    return Leg(kind, path, "clear", velocity, travel[0])


def allowed_legs(snow, bird):
    return [leg for move in MOVES if (leg := attempt(snow, bird, move))]


class Race(NamedTuple):
    snow: tuple  # a string for each row
    birds: dict
    first_snow: tuple
    has_easy_rivals: bool

    def change(self, name, **fields):
        return self._replace(birds={**self.birds, name: self.birds[name]._replace(**fields)})

    def times(self):
        return {name: bird.time for name, bird in self.birds.items() if bird.status == "finished"}

    def is_well_ahead(self, name):
        rival, you = self.birds[name], self.birds["You"]
        lead = rival.square[0] - you.square[0]
        return lead >= 5 and rival.velocity[0] >= 2 and you.status in ("racing", "dazed")

    def is_due_to_ease_off(self, name):
        return self.has_easy_rivals and self.is_well_ahead(name)

    def brake(self, name):
        return attempt(self.snow, self.birds[name], ("slide", NUDGES["a"]))

    def safest_legs(self, name):
        """A rival may crash only if it has no safe move."""
        legs = allowed_legs(self.snow, self.birds[name])
        return [leg for leg in legs if leg.ending != "crash"] or legs

    def eases_off(self, name):
        return self.is_due_to_ease_off(name) and self.brake(name) in self.safest_legs(name)

    def rival_legs(self, name, round_number):
        """Lists what a rival may do. Unless it eases off, it takes the sea as early as it can."""
        if self.eases_off(name):
            return [self.brake(name)]
        legs = self.safest_legs(name)
        times = {leg: self.play(name, leg, round_number).birds[name].time for leg in legs}
        earliest = min((time for time in times.values() if time is not None), default=None)
        return [leg for leg in legs if times[leg] == earliest]

    def play(self, name, leg, round_number):
        rows, bird = [list(row) for row in self.snow], self.birds[name]
        hopped = {other.square for other in self.birds.values()} - {bird.square}
        for x, y in leg.path[:-1]:
            if leg.kind == "slide" and (x, y) not in hopped:
                rows[y][x] = POLISHED[rows[y][x]]

        status, time = {"crash": "dazed", "sea": "finished"}.get(leg.ending, "racing"), None
        if status == "finished":
            to_edge = LENGTH - 0.5 - bird.square[0]
            time = 100 * (round_number - 1) + int(100 * to_edge) // leg.columns

        return self._replace(snow=tuple(map("".join, rows))).change(
            name, square=leg.path[-1], velocity=leg.velocity, status=status, time=time,
            legs=bird.legs + (leg,),
        )


def place_in(times, name):
    return 1 + sum(time < times[name] for time in times.values()) if name in times else None


class Row(NamedTuple):
    place: int
    name: str
    points: int
    total: int
    places: list


def cup_rows(results):
    """Returns a cup's table, from the finishing times of each race so far."""
    places = {name: [place_in(times, name) for times in results] for name in NAMES}
    points = {name: sum(POINTS[place] for place in places[name]) for name in NAMES}
    totals = {name: sum(times.get(name, float("inf")) for times in results) for name in NAMES}
    keys = {name: (-points[name], totals[name]) for name in NAMES}
    return [
        Row(1 + sorted(keys.values()).index(keys[name]), name, points[name],
            None if None in places[name] else totals[name], places[name])
        for name in sorted(NAMES, key=keys.get)
    ]


def cup_starts(results):
    if not results:
        return FIRST_STARTS
    last, third, second, leader = [row.name for row in reversed(cup_rows(results))]
    return {last: (6, 5), third: (4, 3), second: (2, 9), leader: (0, 7)}
