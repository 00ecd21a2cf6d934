// belly-race [--seed N]
//
// Only this module reads and prints. The others take values and return values.
import cli
import ./race { Race }
import ./terrain
import ./view

// A seed that the program picks is short, so that it's easy to type again.
const random_seeds = 100_000

// Race three computer penguins down a snowy slope to the shore.
data Options {
  seed: Int?,  // choose the slope, which is otherwise random
}

Options is cli.Cli { seed as "--seed N" }

fn print_lines(lines: [Text]) {
  for line in lines { Console.print(line) }
}

fn main() -> u8 {
  options = cli.read<Options>("belly-race") catch e { return cli.report(e) }
  seed = options.seed else Random.below(random_seeds)
  Console.print("BELLY RACE TO SHORE, on slope {seed}")
  race = Race.new(terrain.generate(seed))
  print_lines(view.course(race))
  print_lines(view.menu(race))
  0
}
