// What a cup prints around its races: each opening, the table, and who won.
import ./cup { Cup }
import ./race { starting_squares }
import ./results
import ./standings { Standing }

// Introduces the next race.
pub fn opening(cup: Cup) -> List<Text> {
  run = if cup.is_second_run_next() { "second" } else { "first" }
  var starts = List<Text>()
  for position, penguin in cup.next_start_order() {
    starts.push("{penguin.title} {starting_squares[position]}")
  }

  [
    "Race {cup.races.size + 1} of {cup.race_count()}: slope {cup.next_seed()}, {run} run",
    "Start: " + starts.join(", "),
  ]
}

fn row(bird: Standing, place: Int) -> Text {
  var line = "  {place}. {bird.penguin.title.pad_end(6)} {bird.points.with_noun("point", "points")}"
  if bird.places.is_empty() { return line }

  if bird.total_time is some(time) { line.add(", {results.in_rounds(time)}") }
  places = bird.places.map(earned => if earned is some(number) { "{number}" } else { "-" })
  "{line}, places {places.join(" ")}"
}

pub fn cup_table(cup: Cup) -> List<Text> {
  everyone = standings.after(cup.races)
  var lines: List<Text> = ["Cup after {cup.races.size} of {cup.race_count()} races"]
  for bird in everyone { lines.push(row(bird, bird.place_among(everyone))) }
  lines
}

pub fn last_line(cup: Cup) -> Text {
  if not cup.is_complete() { return "The cup was left unfinished." }

  everyone = standings.after(cup.races)
  winners = everyone.filter(bird => bird.place_among(everyone) == 1)
  winners.map(bird => bird.penguin.title).join(" and ") + " won the cup!"
}
