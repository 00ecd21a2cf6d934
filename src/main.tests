// These tests run the real main on a simulated machine.
import server/scenarios { run_command }

fn with_game(scene: fn()) { scenarios.run(main, autostart: false, scene) }

test "a random slope names the seed that repeats it" with scenarios {
  with_game(() => {
    first = run_command("")
    seed = first.stdout.lines()[0].trim_prefix("BELLY RACE TO SHORE, on slope ")
    expect run_command("--seed {seed}") == first
  })
}

test "a seed has to be a whole number" with scenarios {
  with_game(() => {
    expect run_command("--seed -5").exit_code == 0
    expect run_command("--seed snow").exit_code == 2
  })
}
