// What's printed when the race is over: everyone's path, and the finishing order.
import ./chart { Chart }
import ./race { Bird, Leg, Penguin, Race }
import ./slope { Slope }

const stops_per_line = 5

// Paths are drawn on the slope as it was before the race, since they'd be lost among the polish.
pub fn report(race: Race) -> List<Text> {
  order = race.finishing_order()
  var lines = List<Text>()
  for penguin in order {
    bird = race.bird(penguin)
    lines.push("")
    lines.push("{penguin.title} took this path (o passed, O ended a move, X crashed):")
    lines.append(draw_path(race.starting_course, penguin, bird))
    lines.append(list_stops(bird))
  }

  lines.push("")
  lines.push("Finishing order")
  for penguin in order { lines.push(standing(race, penguin)) }
  lines
}

fn draw_path(course: Slope, penguin: Penguin, bird: Bird) -> List<Text> {
  legs = bird.legs
  var picture = Chart.new(course)
  for leg in legs {
    for square in leg.outcome.path { picture.mark(square, 'o') }
  }

  for leg in legs { picture.mark(leg.outcome.pose.square, 'O') }
  picture.mark(bird.start, penguin.symbol)
  for leg in legs {
    if leg.outcome.ending == :crashed { picture.mark(leg.outcome.pose.square, 'X') }
  }

  picture.lines()
}

fn describe_stop(leg: Leg) -> Text {
  square = leg.outcome.pose.square
  if leg.move is :waddle(_) { return "{square} waddle" }
  match leg.outcome.ending {
    :clear | :ashore => "{square}"
    :in_drift => "{square} drift"
    :crashed => "{square} crash"
  }
}

fn list_stops(bird: Bird) -> List<Text> {
  var stops: List<Text> = ["from {bird.start}"]
  for leg in bird.legs { stops.push("> {describe_stop(leg)}") }
  stops.chunks(stops_per_line).map(chunk => "   " + chunk.join(" "))
}

fn standing(race: Race, penguin: Penguin) -> Text {
  name = penguin.title.pad_end(6)
  (:finished(time), some(place)) =
    (race.bird(penguin).status, race.place(penguin)) else return "  -  {name} did not finish"

  "  {place}. {name} {in_rounds(time)}"
}

pub fn in_rounds(time: Int) -> Text { "{time / 100}.{(time % 100).zero_pad(2)} rounds" }
