// belly-race [--seed N] [--cup N] [--easy]
//
// Only this module reads and prints. The others take values and return values.
import cli
import io
import ./commands { Command }
import ./commentary
import ./cup { Cup, SlopeCount, has_seeds }
import ./motion { Move }
import ./race { Penguin, Race, is_fit_to_race }
import ./results
import ./rivals
import ./scoreboard
import ./termination { are_rivals_on_time, last_round, turns_left }
import ./terrain
import ./view

// A seed that the program picks is short, so that it's easy to type again.
const random_seeds = 100_000

// Race three computer penguins down a snowy slope to the shore.
data Options {
  seed: Int?,        // choose the slope, which is otherwise random
  cup: SlopeCount?,  // race a cup for points: two runs on each of N slopes, from 1 to 5
  easy: Bool,        // a gentler game: a rival who is well ahead of you eases off
}
  where not (seed is some(first) and cup is some(slopes) and not has_seeds(first, slopes)),
    "--seed is too large for that many slopes"

Options is cli.Cli { seed as "--seed N", cup as "--cup N", easy as "--easy" }

// The person at the keyboard, who has quit once they've typed that, or their input has ended.
type Player { input: io.Reader, has_quit: Bool = false }

// The kind of game that's being played. `cup` has the races so far, and is none in a single race.
type Game { has_easy_rivals: Bool, cup: read Cup? }

// Whatever the player does, every rival reaches the sea. So from `last_round` on, the game goes on
// only while the player is still racing. src/termination.stet has the argument.
claim before play_round(race, _) {
  if race.round >= last_round {
    race.bird(:you).is_on_course() and every rival: Penguin {
      if rival != :you { race.bird(rival).status is :finished(_) }
    }
  }
}

// Nor does it end early: the results wait for every rival, and for a player who is still racing.
claim before results.report(race) {
  race.bird(:you).status is :finished(_) | :retired and every rival: Penguin {
    if rival != :you { race.bird(rival).status is :finished(_) }
  }
}

// Every move that's played is allowed, and a rival's is safe if any is.
claim before Race.play(race, penguin, move) {
  pose = race.bird(penguin).pose
  race.bird(penguin).status == :racing
    and motion.is_allowed(race.course, pose, move)
    and every other: Move {
      if penguin != :you and motion.is_safe(race.course, pose, other) {
        motion.is_safe(race.course, pose, move)
      }
    }
}

// The rivals are easy exactly when the command line asks for that, in every race.
claim before rivals.choose(_, _, _, is_easy) {
  any cli.read<Options>(_, _, _, _, _) returned options { is_easy == options.easy }
}

// A rival plays the move that it has just chosen, so `choose`'s claims hold of the game itself.
claim before Race.play(race, penguin, move) {
  if penguin != :you {
    last rivals.choose(race, penguin, _, _) returned choice and choice.move == move
  }
}

fn print_lines(lines: [Text]) {
  for line in lines { Console.print(line) }
}

// Returns none if the answer isn't understood.
fn Player.ask(edit self, question: Str) -> Command? {
  Console.print(question)
  command = if @input.read_line() is some(line) { commands.parse(line) } else { Command.quit }
  if command == :quit { @has_quit = true }
  command
}

fn print_help(game: Game) {
  Console.print(commentary.help)
  if game.has_easy_rivals { Console.print("\n{commentary.easy_help}") }
  if game.cup is not none { Console.print("\n{commentary.cup_help}") }
}

// Asks until the player gives a move that's allowed. Returns none if they give up the race.
fn ask_for_move(race: Race, game: Game, edit player: Player) -> Move? {
  print_lines(view.menu(race))
  loop {
    match player.ask(view.prompt(race)) {
      some(:quit) => return none
      some(:retire) if game.cup is not none => return none
      some(:show_table) if game.cup is some(cup) => print_lines(scoreboard.cup_table(cup))
      some(:help) => {
        print_help(game)
        print_lines(view.course(race) + view.menu(race))
      }
      some(:play(move)) => {
        refusal = motion.refusal(race.course, race.bird(:you).pose, move) else return move
        Console.print(refusal.reason)
      }
      none | some(:retire | :show_table | :blank) => {
        Console.print("Type one of q w e a s d z x c, or two numbers from -1 to 1.")
      }
    }
  }
}

fn take_turn(edit race: Race, penguin: Penguin, game: Game, edit player: Player) {
  proved require race.course.is_passable() and race.bird(penguin).is_on_course()
  claim race.course.is_passable() and race.keeps_others(old race, penguin)
  claim race.starting_course == (old race).starting_course
  claim if penguin != :you {
    race.bird(penguin).status != :retired
      and turns_left(race.bird(penguin)) < turns_left((old race).bird(penguin))
  }

  if race.bird(penguin).status == :dazed {
    race.recover(penguin)
    Console.print(commentary.dazed(penguin))
  } else if rivals.style_of(penguin) is some(style) {
    choice = rivals.choose(race, penguin, style, is_easy: game.has_easy_rivals)
    if choice.eases_off { Console.print(commentary.eased_off(penguin)) }
    leg = race.play(penguin, choice.move)
    Console.print(commentary.describe(penguin, leg) + commentary.aside(choice.mischief))
  } else if ask_for_move(race, game, edit player) is some(move) {
    Console.print(commentary.describe(penguin, race.play(penguin, move)))
  } else {
    race.retire(penguin)
    Console.print("You sat down to watch the others finish.")
  }
}

fn play_round(edit race: Race, game: Game, edit player: Player) {
  proved require race.course.is_passable() and are_rivals_on_time(race, race.round)
  claim if succeeds {
    race.course.is_passable() and are_rivals_on_time(race, race.round)
  }

  claim race.starting_course == (old race).starting_course

  // A limit on the round's number only ends the game if every round counts, and quitting is final.
  claim if succeeds { race.round == (old race).round + 1 }
  claim if not (old race).bird(:you).is_on_course() { race.bird(:you) == (old race).bird(:you) }

  Console.print("\nRound {race.round}")
  for penguin in Penguin.all {
    if penguin == :you { print_lines(view.course(race)) }
    if race.bird(penguin).is_on_course() { take_turn(edit race, penguin, game, edit player) }
  }

  race.end_round()
}

fn play_race(start: Race, game: Game, edit player: Player) -> Race {
  proved require start.is_at_start() and is_fit_to_race(start.course)
  claim if succeeds {
    result.is_over() and result.starting_course == start.course and is_fit_to_race(result.course)
  }

  var race = start
  while not race.is_over() {
    invariant race.course.is_passable() and are_rivals_on_time(race, race.round)

    play_round(edit race, game, edit player)
  }

  print_lines(results.report(race))
  race
}

fn play_single_race(seed: Int, has_easy_rivals: Bool, edit player: Player) {
  game = Game { has_easy_rivals, cup: none }
  print_help(game)
  _ = play_race(Race.new(terrain.generate(seed)), game, edit player)
}

// Asks until the player starts the next race, or quits.
fn wait_for_next_race(game: Game, edit player: Player) {
  while not player.has_quit {
    match player.ask("Next race? (Enter, table, help or quit)") {
      some(:blank) => return
      some(:show_table) if game.cup is some(cup) => print_lines(scoreboard.cup_table(cup))
      some(:help) => print_help(game)
      none | some(:quit | :retire | :show_table | :play(_)) => {}
    }
  }
}

fn play_cup(first_seed: Int, slopes: SlopeCount, has_easy_rivals: Bool, edit player: Player) {
  // Each race that's played is counted once, just as it ended.
  claim before Cup.record(_, race) { last play_race returned race }
  claim before play_race(_, _, _) { Cup.record.calls.size == play_race.calls.size }
  claim if succeeds { Cup.record.calls.size == play_race.calls.size }

  var cup = Cup.new(first_seed, slopes)
  print_help(Game { has_easy_rivals, cup })
  while not cup.is_complete() and not player.has_quit {
    Console.print("")
    print_lines(scoreboard.opening(cup))
    cup.record(play_race(cup.next_race(), Game { has_easy_rivals, cup }, edit player))
    Console.print("")
    print_lines(scoreboard.cup_table(cup))
    if not cup.is_complete() {
      wait_for_next_race(Game { has_easy_rivals, cup }, edit player)
    }
  }

  Console.print(scoreboard.last_line(cup))
}

fn main() -> u8 {
  options = cli.read<Options>("belly-race") catch e { return cli.report(e) }
  seed = options.seed else Random.below(random_seeds)
  level = if options.easy { ", with easy rivals" } else { "" }
  Console.print("BELLY RACE TO SHORE, on slope {seed}{level}\n")

  var player = Player { input: io.stdin() }
  {
    if options.cup is some(slopes) {
      play_cup(seed, slopes, options.easy, edit player)
    } else {
      play_single_race(seed, options.easy, edit player)
    }
  } catch e {
    return io.report(1, "belly-race: {e}")
  }

  0
}
