// belly-race [--seed N]
//
// Only this module reads and prints. The others take values and return values.
import cli
import io
import ./commands
import ./commentary
import ./motion { Move }
import ./race { Bird, Penguin, Race }
import ./results
import ./rivals
import ./terrain
import ./view

// A seed that the program picks is short, so that it's easy to type again.
const random_seeds = 100_000

// Race three computer penguins down a snowy slope to the shore.
data Options {
  seed: Int?,  // choose the slope, which is otherwise random
}

Options is cli.Cli { seed as "--seed N" }

// This is only what the proof needs. A rival usually takes about 18 rounds.
const last_round = 1250

// Whatever the player does, every rival reaches the sea. So after that round, the game goes on only
// while the player is still racing.
claim before play_round(race, _) {
  if race.round >= last_round {
    race.bird(:you).is_on_course() and every rival: Penguin {
      if rival != :you { race.bird(rival).status is :finished(_) }
    }
  }
}

// Nor does it end early: the results wait for every rival, and for a player who is still racing.
claim before results.report(race) {
  race.bird(:you).status is :finished(_) | :retired and every rival: Penguin {
    if rival != :you { race.bird(rival).status is :finished(_) }
  }
}

// Every move that's played is allowed, and a rival's is safe if any is.
claim before Race.play(race, penguin, move) {
  pose = race.bird(penguin).pose
  race.bird(penguin).status == :racing
    and motion.is_allowed(race.course, pose, move)
    and every other: Move {
      if penguin != :you and rivals.is_safe(race.course, pose, other) {
        rivals.is_safe(race.course, pose, move)
      }
    }
}

fn print_lines(lines: [Text]) {
  for line in lines { Console.print(line) }
}

// Asks until the player gives a move that's allowed. Returns none if they quit or the input ends.
fn ask_for_move(race: Race, edit input: io.Reader) -> Move? {
  print_lines(view.menu(race))
  loop {
    Console.print(view.prompt(race))
    line = try input.read_line()
    match commands.parse(line) {
      none => Console.print("Type one of q w e a s d z x c, or two numbers from -1 to 1.")
      some(:quit) => return none
      some(:help) => {
        Console.print(commentary.help)
        print_lines(view.course(race) + view.menu(race))
      }
      some(:play(move)) => {
        refusal = motion.refusal(race.course, race.bird(:you).pose, move) else return move
        Console.print(refusal.reason)
      }
    }
  }
}

fn take_turn(edit race: Race, penguin: Penguin, edit input: io.Reader) {
  proved require race.course.is_passable() and race.bird(penguin).is_on_course()
  claim race.course.is_passable() and race.keeps_others(old race, penguin)
  claim if penguin != :you {
    race.bird(penguin).status != :retired
      and rivals.turns_left(race.bird(penguin)) < rivals.turns_left((old race).bird(penguin))
  }

  if race.bird(penguin).status == :dazed {
    race.recover(penguin)
    Console.print(commentary.dazed(penguin))
  } else if rivals.style_of(penguin) is some(style) {
    choice = rivals.choose(race, penguin, style)
    leg = race.play(penguin, choice.move)
    Console.print(commentary.describe(penguin, leg) + commentary.aside(choice.mischief))
  } else if ask_for_move(race, edit input) is some(move) {
    Console.print(commentary.describe(penguin, race.play(penguin, move)))
  } else {
    race.retire(penguin)
    Console.print("You sat down to watch the others finish.")
  }
}

spec fn is_on_time(rival: Bird, round: Int) -> Bool {
  rival.status is :finished(_)
    or (rival.is_on_course() and round + rivals.turns_left(rival) <= last_round)
}

spec fn are_rivals_on_time(race: Race, round: Int) -> Bool {
  every rival: Penguin {
    if rival != :you { is_on_time(race.bird(rival), round) }
  }
}

fn play_round(edit race: Race, edit input: io.Reader) {
  proved require race.course.is_passable() and are_rivals_on_time(race, race.round)
  claim if succeeds {
    race.course.is_passable() and are_rivals_on_time(race, race.round)
  }

  // A limit on the round's number only ends the game if every round counts, and quitting is final.
  claim if succeeds { race.round == (old race).round + 1 }
  claim if not (old race).bird(:you).is_on_course() { race.bird(:you) == (old race).bird(:you) }

  Console.print("\nRound {race.round}")
  for penguin in Penguin.all {
    if penguin == :you { print_lines(view.course(race)) }
    if race.bird(penguin).is_on_course() { take_turn(edit race, penguin, edit input) }
  }

  race.end_round()
}

fn main() -> u8 {
  options = cli.read<Options>("belly-race") catch e { return cli.report(e) }
  seed = options.seed else Random.below(random_seeds)
  Console.print("BELLY RACE TO SHORE, on slope {seed}\n")
  Console.print(commentary.help)

  var race = Race.new(terrain.generate(seed)), input = io.stdin()
  while not race.is_over() {
    invariant race.course.is_passable() and are_rivals_on_time(race, race.round)

    play_round(edit race, edit input) catch e { return io.report(1, "belly-race: {e}") }
  }

  print_lines(results.report(race))
  0
}
