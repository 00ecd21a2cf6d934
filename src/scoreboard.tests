import ./cup { SlopeCount }
import ./helpers { waddle }
import ./motion
import ./race { Penguin }
import ./slope { length }

// Plays the next race at a waddle. Each bird first waits so as to finish in the given round, or
// else retires.
fn Cup.waddle_home(edit self, rounds: [Int?]) {
  var race = @next_race()
  while not race.is_over() {
    for at, penguin in Penguin.all {
      if not race.bird(penguin).is_on_course() { continue }
      round = rounds[at] else {
        race.retire(penguin)
        continue
      }

      if race.bird(penguin).pose.square.column + round - race.round >= length { continue }
      moves = [waddle(1, 0), waddle(1, -1), waddle(1, 1)]
      step = moves.first_where(
        move => motion.is_allowed(race.course, race.bird(penguin).pose, move)
      ) else panic("there's always a step downhill")
      _ = race.play(penguin, step)
    }

    race.end_round()
  }

  @record(race)
}

fn cup_after(slopes: SlopeCount, races: [[Int?; 4]]) -> Cup {
  var cup = Cup.new(7, slopes)
  for rounds in races { cup.waddle_home(rounds) }
  cup
}

test "a race opens with its number, its slope and its starts from front to back" {
  expect opening(cup_after(2, []))
    == ["Race 1 of 4: slope 7, first run", "Start: Bruno 6,5, Pip 4,3, Mako 2,9, You 0,7"]
  expect opening(cup_after(2, [[83, 84, 82, 81]]))
    == ["Race 2 of 4: slope 7, second run", "Start: Bruno 6,5, Pip 4,3, Mako 2,9, You 0,7"]
  expect opening(cup_after(2, [[81, 82, 83, 84], [81, 82, 83, 84]]))
    == ["Race 3 of 4: slope 8, first run", "Start: You 6,5, Mako 4,3, Bruno 2,9, Pip 0,7"]
}

test "the table has shared places, a single point, and no total after a missed finish" {
  expect cup_table(cup_after(1, [[81, 81, 83, 84]])) == [
    "Cup after 1 of 2 races",
    "  1. Pip    5 points, 80.50 rounds, places 1",
    "  1. Bruno  5 points, 80.50 rounds, places 1",
    "  3. Mako   2 points, 82.50 rounds, places 3",
    "  4. You    1 point, 83.50 rounds, places 4",
  ]
  expect cup_table(cup_after(1, [[81, 82, 83, 84], [81, 82, 83, none]]))[4]
    == "  4. You    1 point, places 4 -"
}

test "birds who are level at the top all win, once the cup is complete" {
  expect last_line(cup_after(1, [[81, 82, 83, 84]])) == "The cup was left unfinished."
  expect last_line(cup_after(1, [[81, 83, 84, 82], [83, 84, 85, 81]])) == "You won the cup!"
  expect last_line(cup_after(1, [[81, 83, 84, 82], [82, 84, 85, 81]])) == "Pip and You won the cup!"
  expect last_line(cup_after(1, [[81; 4], [81; 4]]))
    == "Pip and Bruno and Mako and You won the cup!"
}
