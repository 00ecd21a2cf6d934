"""What each screen should show for a race in rules.py, and the patterns that read one back."""
import re

from rules import LENGTH, NAMES, NUDGES, POLISHED, Bird
from rules import allowed_legs, attempt, cup_rows, ground_at, place_in

SYMBOLS = {"Pip": "P", "Bruno": "B", "Mako": "M", "You": "@"}
TITLES = {".": "fresh snow", "-": "slick snow (glide +1)", "=": "ice (glide +2)", "*": "a drift"}
ASIDE = re.compile(r" (That polished a bend on your line\.|A detour, just to polish your bend!)$")
MENU_CELL = re.compile(r"([qweasdzxc]): (.*?)(?= [qweasdzxc]:|  |$)")
REFUSAL = re.compile(r"No grip!|You can't |You're going too fast|There's a rock in the way")
RULER = "   " + "".join(f"{column:<10}" for column in range(0, LENGTH, 10)).rstrip()
NEXT_RACE = "Next race? (Enter, table, help or quit)"


def text(square):
    return "%d,%d" % square


def remark(name, leg):
    verb, end = "slid" if leg.kind == "slide" else "waddled", text(leg.path[-1])
    return {
        "clear": f"{name} {verb} to {end}." if len(leg.path) > 1 else f"{name} stayed at {end}.",
        "drift": f"{name} {verb} into a drift at {end}. Flump!",
        "crash": f"{name} hit a rock beside {end}. CRASH!",
        "sea": f"{name} {verb} into the sea. Splash!",
    }[leg.ending]


def chart(snow, marks):
    rows = [list(row + "~~~") for row in snow]
    for (x, y), symbol in marks:
        rows[y][x] = symbol
    return [RULER] + [f"{y:2} " + "".join(row) for y, row in enumerate(rows)]


def slides(race):
    you = race.birds["You"]
    return {key: attempt(race.snow, you, ("slide", nudge)) for key, nudge in NUDGES.items()}


def course_chart(race):
    legs = slides(race) if race.birds["You"].status == "racing" else {}
    marks = [(leg.path[-1], key) for key, leg in legs.items() if leg and leg.ending == "clear"]
    return chart(race.snow, marks + [(race.birds[name].square, SYMBOLS[name]) for name in NAMES])


def rivals_on(race, square):
    """Lists those that aren't dazed, in the order that they move."""
    rivals = [name for name in NAMES if name != "You" and race.birds[name].status != "dazed"]
    return [name for name in rivals if race.birds[name].square == square]


def menu_snow(race, landing):
    rows, (x, y) = [list(row) for row in race.snow], landing
    for _ in rivals_on(race, landing):
        rows[y][x] = POLISHED[rows[y][x]]
    return rows


def forecast(race, leg):
    if leg is None:
        return "refused"
    end = leg.path[-1]
    if leg.ending != "clear":
        stops = {"crash": "CRASH", "sea": "the sea!", "drift": f"{text(end)} stop in drift"}
        return stops[leg.ending]

    snow, rivals = menu_snow(race, end), rivals_on(race, end)
    place = f"{text(end)} {SYMBOLS[rivals[-1]]}" if rivals else text(end)
    if all(after.ending == "crash" for after in allowed_legs(snow, Bird(end, leg.velocity))):
        return f"{place} then CRASH"
    return place + {".": "", "-": " slick", "=": " ice", "*": " drift"}[ground_at(snow, end)]


def menu(race):
    you = race.birds["You"]
    downhill, sideways = you.velocity
    bearing = f" and {abs(sideways)} {'south' if sideways > 0 else 'north'}" if sideways else ""
    under = TITLES[ground_at(race.snow, you.square)]
    heading = f"You are at {text(you.square)} on {under}, going {downhill} downhill{bearing}."
    return heading, {key: forecast(race, leg) for key, leg in slides(race).items()}


def way_out(race):
    """Returns the lines, if any, that come between the menu's slides and the prompt."""
    you = race.birds["You"]
    if not you.can_stand() or any(leg and leg.ending != "crash" for leg in slides(race).values()):
        return []
    keys = [key for key in "edc" if attempt(race.snow, you, ("waddle", NUDGES[key]))]
    waddles = ", ".join(f"waddle {key}" for key in keys)
    return [f"No slide is safe, but you can step downhill: {waddles}"]


def path_report(name, legs, start, first_snow):
    marks = [(square, "o") for leg in legs for square in leg.path]
    marks += [(leg.path[-1], "O") for leg in legs] + [(start, SYMBOLS[name])]
    marks += [(leg.path[-1], "X") for leg in legs if leg.ending == "crash"]
    stops = [f"from {text(start)}"]
    for leg in legs:
        mishap = {"drift": " drift", "crash": " crash"}.get(leg.ending, "")
        stops.append(f"> {text(leg.path[-1])}{' waddle' if leg.kind == 'waddle' else mishap}")

    heading = f"{name} took this path (o passed, O ended a move, X crashed):"
    listed = ["   " + " ".join(stops[at : at + 5]) for at in range(0, len(stops), 5)]
    return ["", heading] + chart(first_snow, marks) + listed


def report(race, starts):
    times, lines = race.times(), []
    order = sorted(NAMES, key=lambda name: times.get(name, float("inf")))
    for name in order:
        lines += path_report(name, race.birds[name].legs, starts[name], race.first_snow)
    lines += ["", "Finishing order"]
    for name in order:
        if name in times:
            lines.append(f"  {place_in(times, name)}. {name:6} {times[name] / 100:.2f} rounds")
        else:
            lines.append(f"  -  {name:6} did not finish")
    return lines


def cup_table(results, slopes):
    lines = [f"Cup after {len(results)} of {2 * slopes} races"]
    for row in cup_rows(results):
        line = f"  {row.place}. {row.name:6} {row.points} point{'' if row.points == 1 else 's'}"
        if results and row.total is not None:
            line += f", {row.total / 100:.2f} rounds"
        if results:
            line += ", places " + " ".join(str(place or "-") for place in row.places)
        lines.append(line)
    return lines
