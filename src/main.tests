// These tests run the real main on a simulated machine.
import random
import system { FakeDisk, FakeStdin }
import server/scenarios { becomes_true, run_command, start_command }
import ./helpers { polish_at_random, pose_at, snow_squares }
import ./motion { Pose }
import ./slope { Slope }

fn with_game(scene: fn()) { scenarios.run(main, autostart: false, scene) }

// Types these words, one to a line, and returns what the game printed. A waddle's letter stays
// beside it, "Enter" is a blank line, and "_" is a space within a line.
fn play_words(options: Str, words: Str) -> Text {
  input = words.words().map(word => "{word.trim_prefix("Enter")}\n").join("")
  game = run_command(options, input: input.replace("waddle\n", "waddle ").replace("_", " "))
  expect game.exit_code == 0 and game.stderr == ""
  expect game.stdout.lines().all(line => line.size <= 80)
  game.stdout
}

// Returns what's printed from the last time that this appears.
fn from_last(output: Str, text: Str) -> Text {
  expect output.contains(text)
  "{text}{output.split_text(text).last() else panic("a split has a part")}"
}

// Returns what's printed in this round of the last race that reached it.
fn round_of(output: Str, round: Int) -> Text {
  from_last(output, "Round {round}\n").cut_text("\nRound ").0
}

// Returns the last menu that was printed, up to its prompt.
fn last_menu(output: Str) -> Text { from_last(output, "You are at").cut_text("\nYour move?").0 }

// Returns the lines that end a single race, below their heading.
fn finishing_order(output: Str) -> List<Text> {
  from_last(output, "\nFinishing order\n").lines()[2..].map(line => "{line}")
}

// Returns the lines that end a cup: its last table, and who won.
fn cup_result(output: Str) -> List<Text> {
  from_last(output, "\nCup after ").lines()[1..].map(line => "{line}")
}

// Returns the lines that say what happened to the player, or why a move was refused.
fn about_the_player(output: Str) -> List<Text> {
  output.lines()
    .filter(line => line.starts_with("You ") and not line.starts_with("You are at"))
    .map(line => "{line}")
}

// ---- A single race ----

test "a random slope names the seed that repeats it" with scenarios {
  with_game(() => {
    first = run_command("")
    seed = first.stdout.lines()[0].trim_prefix("BELLY RACE TO SHORE, on slope ")
    expect run_command("--seed {seed}") == first
  })
}

test "a seed has to be a whole number" with scenarios {
  with_game(() => {
    expect run_command("--seed -5").exit_code == 0
    expect run_command("--seed snow").exit_code == 2
  })
}

test "the player keeps their speed from turn to turn" with scenarios {
  with_game(() => {
    expect about_the_player(play_words("--seed 7", "waddle d d 1_0 s quit")) == [
      "You waddled to 1,7.",
      "You slid to 2,7.",
      "You slid to 4,7.",
      "You slid to 6,7.",
      "You sat down to watch the others finish.",
      "You took this path (o passed, O ended a move, X crashed):",
    ]
  })
}

test "a crash costs the next turn" with scenarios {
  with_game(() => {
    expect about_the_player(play_words("--seed 7", "x x s"))[1..4] == [
      "You hit a rock beside 0,9. CRASH!",
      "You saw stars, and missed a turn.",
      "You stayed at 0,9.",
    ]
  })
}

test "the rivals finish after the input ends, with the course printed each round" with scenarios {
  with_game(() => {
    output = play_words("--seed 7", "")
    expect output.count("Splash!") == 3
    expect output.split_text("\nRound ").list()[1..].all(round => round.contains("\n12 ###"))
  })
}

test "a player who keeps typing letters gets a race that repeats exactly" (
  seed: Int,
  letters: List<commands.Letter>,
) with scenarios {
  words = letters.map(letter => letter.name).join(" ")
  with_game(() => {
    output = play_words("--seed {seed}", words)
    expect finishing_order(output)[0].starts_with("  1. ")
    expect play_words("--seed {seed}", words) == output
  })
}

// ---- What the player types ----

test "the prompt is shown before the game waits for a line" with scenarios {
  with_game(() => {
    game = start_command("--seed 7")
    expect becomes_true(1s, () => game.stdout().count("Your move?") == 1)
    game.type_text("d\n")
    expect becomes_true(1s, () => game.stdout().count("Your move?") == 2)
    game.close_input()
    expect game.wait_for_exit(1m) == 0
  })
}

test "capitals, extra spaces, CR LF and a missing last line ending are all read" with scenarios {
  with_game(() => {
    game = run_command("--seed 7", input: "D\r\n  1   0 \r\nWADDLE  d\r\n-1 0\r\nwaddle 1 -1")
    answers = game.stdout.split_text("help or quit)\n").map(rest => "{rest.cut('\n').0}")
    expect answers[1..] == [
      "You slid to 1,7.",
      "You slid to 3,7.",
      "You're going too fast to stand up. Slow down first.",
      "You slid to 4,7.",
      "You waddled to 5,6.",
      "You sat down to watch the others finish.",
    ]
  })
}

test "help, nonsense and refused moves don't cost a turn" with scenarios {
  with_game(() => {
    first_round = round_of(play_words("--seed 7", "help fly Enter a d"), 1)
    expect first_round.count("Type one of") == 2
    expect first_round.contains("You can't slide uphill.")
    expect first_round.contains("You slid to 1,7.")
  })
}

// ---- The menu ----

test "a whole round is printed as README.md shows it" with scenarios {
  with_game(() => {
    expect round_of(play_words("--seed 3094", "e e c"), 4).starts_with("""
      Round 4
      Pip slid to 14,3. That polished a bend on your line.
      Bruno slid to 16,4.
      Mako slid to 11,2. A detour, just to polish your bend!
         0         10        20        30        40        50        60        70
       0 ########################################################################~~~
       1 ##########.....#########################################################~~~
       2 #########.-M....#########...#############.......###########......#######~~~
       3 ....-=@-==x=-=P..#######..***###########**.......######......##.....####~~~
       4 ...--..==.***.--B..............########................***.*.##......###~~~
       5 ..-...=....#....................######...........*......................~~~
       6 .-...-....*#*.......**......#***........................................~~~
       7 -...-......**..............*#*..**......................................~~~
       8 ...-......#####.......................*.................................~~~
       9 ..-......#######.........###.............#######...........######.......~~~
      10 #################***....#####...........#########...***#############....~~~
      11 ###############################...#....##############################...~~~
      12 ################################......##################################~~~
      You are at 6,3 on slick snow (glide +1), going 3 downhill and 1 north.
                 brake -1               coast 0                paddle +1
      north -1   q: (no grip)           w: CRASH               e: (no grip)
      hold   0   a: CRASH               s: CRASH               d: 11,2 M then CRASH
      south +1   z: (no grip)           x: 10,3 ice            c: (no grip)
      Your move? (a letter, help or quit)
      """)
  })
}

test "help explains the menu's warnings" with scenarios {
  with_game(() => {
    (_, asked) = play_words("--seed 7", "help").cut_text("Your move?")
    help = asked else panic("the game asks for a move")
    expect help.contains(`"then CRASH" means`) and help.contains("a rival that you'd land on")
  })
}

test "at top speed, each refusal has its own label and reason" with scenarios {
  with_game(() => {
    round = round_of(play_words("--seed 6", "d d e e e w d e waddle d"), 6)
    prompt = "Your move? (a letter, help or quit)"
    expect round.ends_with("""
      You are at 15,1 on fresh snow, going 5 downhill and 3 north.
                 brake -1               coast 0                paddle +1
      north -1   q: (too sharp)         w: (too sharp)         e: (too fast)
      hold   0   a: 16,0 stop in drift  s: 16,0 stop in drift  d: (too fast)
      south +1   z: 16,0 stop in drift  x: 16,0 stop in drift  c: (too fast)
      {prompt}
      You can't go sideways any faster.
      {prompt}
      You can't paddle any faster.
      {prompt}
      You can't paddle any faster.
      {prompt}
      You're going too fast to stand up. Slow down first.
      {prompt}
      You sat down to watch the others finish.\n
      """)
  })
}

test "a slide that's uphill and has no grip is refused for its grip" with scenarios {
  (letter, label, reason) = each(
    ("a", "uphill", "You can't slide uphill."),
    ("q", "no grip", "No grip! Slick snow allows one change at a time, and ice no steering."),
  )
  with_game(() => {
    output = play_words("--seed 293", "d e c e d x w {letter}")
    expect last_menu(output).starts_with("You are at 24,4 on ice (glide +2), going 0 downhill.")
    expect last_menu(output).contains(" {letter}: ({label})")
    expect round_of(output, 9).contains("help or quit)\n{reason}\nYour move?")
  })
}

test "the menu shows a rival on the landing square, unless it's dazed or in a drift"
    with scenarios {
  (seed, letters, cell) = each(
    (3094, "e e c", "d: 11,2 M then CRASH"),
    (3094, "e e c", "x: 10,3 ice"),
    (23, "e d c d", "d: 17,5 P slick"),
    (203, "e d c d", "s: 17,5 M then CRASH"),
    (98, "e d c x w d d s", "s: 38,6 M ice"),
    (262, "e d c d x d e d d a d a", "a: 44,0"),
    (145, "e d s c x", "x: 16,7 stop in drift"),
  )
  with_game(() => {
    menu = last_menu(play_words("--seed {seed}", letters))
    expect menu.lines().any(line => line.split_text("  ").any(part => part.trim() == cell))
  })
}

test "the forecast names the wrong ground if the rival waddles off" with scenarios {
  with_game(() => {
    output = play_words("--seed 3552", "d c e e d w")
    expect round_of(output, 6).contains(" w: 21,4 P slick ")
    expect round_of(output, 7).contains("\nPip waddled to 20,4.\n")
    expect round_of(output, 7).contains("\nYou are at 21,4 on fresh snow")
  })
}

test "the forecast misses a crash that polish elsewhere brings" with scenarios {
  with_game(() => {
    output = play_words("--seed 2441", "e c c c e q")
    expect round_of(output, 6).contains(" q: 19,10  ")
    expect round_of(output, 7).count(": CRASH") == 9
  })
}

test "the forecast's warning is a false alarm if the rival waddles off" with scenarios {
  with_game(() => {
    output = play_words("--seed 559", "d c d d w q")
    expect round_of(output, 6).contains(" q: 18,9 B then CRASH ")
    expect round_of(output, 7).contains("\nBruno waddled to 19,8.\n")
    expect round_of(output, 7).contains(" q: 20,7 M slick ")
  })
}

test "when no slide is safe, the menu ends with the waddles that go downhill" with scenarios {
  (options, words, place, waddles) = each(
    ("--seed 293", "d e c e d x w", "24,4 on ice", "waddle c"),
    ("--cup 1 --seed 293", "d e c e d x w", "24,4 on ice", "waddle c"),
    ("--easy --seed 490", "c d w d w d a e", "22,6 on ice", "waddle e, waddle d, waddle c"),
    ("--seed 255", "e d d z a", "10,4 on slick snow", "waddle c"),
  )
  with_game(() => {
    menu = last_menu(play_words(options, words))
    expect menu.starts_with("You are at {place}")
    expect menu.lines()[5..] == ["No slide is safe, but you can step downhill: {waddles}"]
  })
}

test "help repeats the way out, and a refused move doesn't" with scenarios {
  with_game(() => {
    round = round_of(play_words("--seed 293", "d e c e d x w help waddle e waddle c"), 9)
    prompt = "Your move? (a letter, waddle and a letter, help or quit)"
    ending = """
      south +1   z: (no grip)           x: (no grip)           c: (no grip)
      No slide is safe, but you can step downhill: waddle c
      {prompt}
      """
    expect round.count(ending) == 2
    expect round.ends_with("{ending}\nThere's a rock in the way.\n{prompt}\nYou waddled to 25,5.\n")
  })
}

test "the menu names no waddle when a slide is safe, or the player is too fast" with scenarios {
  (seed, words, place, cell, crashes) = each(
    (293, "d e c e d x w waddle c", "25,5", "s: 27,5 slick", 0),
    (255, "e d d z a waddle c", "11,5", "x: 12,6 slick", 3),
    (2441, "e c c c e q", "19,10", "going 4 downhill", 9),
    (559, "d c d d w", "15,10", "q: 18,9 B then CRASH", 8),
  )
  with_game(() => {
    menu = last_menu(play_words("--seed {seed}", words))
    expect menu.starts_with("You are at {place}") and menu.contains(cell)
    expect menu.count(": CRASH") == crashes and menu.lines().size == 5
  })
}

// ---- The rivals ----

test "a move that spoils the player's line is remarked on, as a detour if it was one"
    with scenarios {
  with_game(() => {
    expect round_of(play_words("--seed 3094", "e e c"), 4).lines()[..4] == [
      "Round 4",
      "Pip slid to 14,3. That polished a bend on your line.",
      "Bruno slid to 16,4.",
      "Mako slid to 11,2. A detour, just to polish your bend!",
    ]
  })
}

test "a move that doesn't spoil the player's line gets no remark" with scenarios {
  with_game(() => {
    expect round_of(play_words("--seed 3094", ""), 1).lines()[..4]
      == ["Round 1", "Pip slid to 5,3.", "Bruno slid to 7,4.", "Mako slid to 3,8."]
  })
}

test "a detour can lead a rival into a crash" with scenarios {
  with_game(() => {
    output = play_words("--seed 294", "d e d d")
    expect round_of(output, 4)
      .contains("\nBruno slid to 16,1. A detour, just to polish your bend!\n")
    expect round_of(output, 5).contains("\nBruno hit a rock beside 18,1. CRASH!\n")
  })
}

test "a rival takes the sea, and the win, over a detour" with scenarios {
  with_game(() => {
    output = play_words(
      "--easy --seed 60709",
      """
        d waddle e d waddle q waddle s e d x w c x x c waddle c c waddle e
        e s d d d x d s s w x z x quit
        """,
    )
    expect round_of(output, 31).starts_with("""
      Round 31
      Pip slid to 70,7. A detour, just to polish your bend!
      Bruno slid into the sea. Splash!
      Mako slid into the sea. Splash!\n
      """)
    expect round_of(output, 32)
      .contains("Pip looked back, and eased off.\nPip slid into the sea. Splash!\n")
    expect finishing_order(output) == [
      "  1. Bruno  30.90 rounds",
      "  2. Mako   30.91 rounds",
      "  3. Pip    31.37 rounds",
      "  -  You    did not finish",
    ]
  })
}

test "a rival takes the sea over a detour into a drift" with scenarios {
  with_game(() => {
    output = play_words(
      "--easy --seed 30345",
      "d d c q w d d a d e s x waddle c d x x d e q q d d d d x s c x c",
    )
    expect round_of(output, 28).contains("\nBruno slid into the sea. Splash!\n")
    expect finishing_order(output) == [
      "  1. Mako   26.50 rounds",
      "  2. Pip    27.50 rounds",
      "  3. Bruno  27.62 rounds",
      "  4. You    28.75 rounds",
    ]
  })
}

test "a slide into the sea can still earn a remark" with scenarios {
  with_game(() => {
    output = play_words("--seed 51", "e d c x d a d waddle e d d d d s waddle e d d d e c w s")
    expect output.contains("\nPip slid into the sea. Splash! That polished a bend on your line.\n")
    expect finishing_order(output) == [
      "  1. Mako   16.70 rounds",
      "  2. Pip    17.91 rounds",
      "  3. You    21.07 rounds",
      "  4. Bruno  23.58 rounds",
    ]
  })
}

test "spite can still choose between equally early ways into the sea" with scenarios {
  with_game(() => {
    output = play_words("--seed 6224", "d e d q s x x d d w s w x x a waddle c waddle e e d w x")
    expect output.contains(
      "\nMako slid into the sea. Splash! A detour, just to polish your bend!\n"
    )
    expect output.contains("  3. Mako   17.62 rounds")
  })
}

// Plays the game's own rounds from these poses. There's no input, so the player quits at once.
fn expect_rivals_to_finish(course: Slope, poses: [Pose]) {
  // Standard input may be a file, so its reader needs a disk too, though nothing is read from it.
  with Stdin = FakeStdin.new([]), Fs, Disk, FileInfo, FileControl = FakeDisk.new() {
    var race = Race.starting_at(course, poses), player = Player { input: io.stdin() }
    while not race.is_over() {
      expect race.round <= slope.length + 10  // That's time enough to waddle all the way.
      play_round(edit race, Game { has_easy_rivals: false, cup: none }, edit player)
    }

    expect [Penguin.pip, :bruno, :mako].all(rival => race.bird(rival).status is :finished(_))
  }
}

test "a rival doesn't wait forever behind a player who quit on its only way down" {
  (seed, pip, you) = each(
    (2, pose_at(43, 11), pose_at(44, 10)),
    (37, pose_at(41, 11), pose_at(42, 10)),
    (274, pose_at(62, 3), pose_at(63, 4)),
  )
  course = terrain.generate(seed)
  by_the_sea = pose_at(71, course.columns[71].find(:fresh) else panic("the valley has an end"))
  expect_rivals_to_finish(course, [pip, by_the_sea, by_the_sea, you])
}

test "the rivals finish from any places and speeds, however the snow is polished" (seed: Int) {
  set_time_limit(120s)
  var course = terrain.generate(seed), rng = random.new(seed)
  polish_at_random(edit course, edit rng)
  snow = snow_squares(course)

  // The birds start close together, so that they get in each other's way.
  first = rng.below(snow.size - 20)
  poses = Penguin.all.map(_ => {
    square = snow[first + rng.below(21)]
    pose_at(square.column, square.row, rng.between(0, 5), rng.between(-3, 3))
  })

  expect_rivals_to_finish(course, poses)
}

// ---- Easy rivals ----

// Lists the round of each time that a rival eases off.
fn easing_rounds(output: Str) -> List<Int> {
  var rounds = List<Int>()
  for round, text in output.split_text("\nRound ").list() {
    rounds.grow_by(text.count("eased off"), round)
  }

  rounds
}

test "easy rivals ease off from exactly 5 columns ahead, until the player quits" with scenarios {
  with_game(() => {
    output = play_words("--easy --seed 7", "s s s quit")
    expect output.lines()[0] == "BELLY RACE TO SHORE, on slope 7, with easy rivals"
    expect round_of(output, 3).starts_with("""
      Round 3
      Pip looked back, and eased off.
      Pip slid to 8,3.
      Bruno looked back, and eased off.
      Bruno slid to 10,3.
      Mako looked back, and eased off.
      Mako slid to 6,9.\n
      """)
    expect easing_rounds(output) == [3, 3, 3]
  })
}

test "an easy rival that's only 4 columns ahead doesn't ease off" with scenarios {
  with_game(() => {
    output = play_words("--easy --seed 7", "d d d quit")
    expect round_of(output, 3).starts_with("""
      Round 3
      Pip slid to 10,2.
      Bruno looked back, and eased off.
      Bruno slid to 10,3.
      Mako slid to 8,8.\n
      """)
    expect finishing_order(output) == [
      "  1. Mako   16.10 rounds",
      "  2. Pip    22.75 rounds",
      "  3. Bruno  26.10 rounds",
      "  -  You    did not finish",
    ]
  })
}

test "the player can crash, and still beat easy rivals" with scenarios {
  with_game(() => {
    output = play_words("--easy --seed 14", "e d c d d s s x a d d d s w d e x")
    expect round_of(output, 9).contains("You hit a rock")
    expect round_of(output, 3).contains("Bruno looked back")
    expect easing_rounds(output) == [3, 11, 11, 11, 12, 12, 12, 13, 13, 13, 14, 14, 14]
    expect round_of(output, 12).contains("\nPip slid to 51,6. That polished a bend on your line.\n")
    expect finishing_order(output) == [
      "  1. You    17.90 rounds",
      "  2. Mako   18.30 rounds",
      "  3. Bruno  18.50 rounds",
      "  4. Pip    19.62 rounds",
    ]
  })
}

test "easy rivals race as usual if the player quits at once" with scenarios {
  with_game(() => {
    output = play_words("--easy --seed 14", "quit")
    expect easing_rounds(output) == []
    expect finishing_order(output) == [
      "  1. Bruno  15.30 rounds",
      "  1. Mako   15.30 rounds",
      "  3. Pip    15.50 rounds",
      "  -  You    did not finish",
    ]
    expect from_last(output, "Round 1\n") == from_last(play_words("--seed 14", "quit"), "Round 1\n")
  })
}

test "the rivals are easy in every race of a cup" with scenarios {
  with_game(() => {
    output = play_words(
      "--easy --cup 1 --seed 9",
      "e d c d d s s s x w s s s s q d Enter d d e e s c d w d d d s s s s",
    )
    expect output.contains("second run\nStart: Pip 6,5, Bruno 4,3, You 2,9, Mako 0,7\n")
    expect output.split_text("Race 2 of 2").map(run => run.count("eased off")) == [1, 5]
    expect cup_result(output) == [
      "Cup after 2 of 2 races",
      "  1. Mako   10 points, 29.74 rounds, places 1 1",
      "  2. You    6 points, 30.17 rounds, places 2 2",
      "  3. Pip    3 points, 31.85 rounds, places 4 3",
      "  4. Bruno  3 points, 33.51 rounds, places 3 4",
      "Mako won the cup!",
    ]
  })
}

test "with --easy, every help says when a rival eases off" with scenarios {
  (options, words, helps) = each(("", "help", 2), ("--cup 1", "help retire help", 3))
  with_game(() => {
    output = play_words("--easy --seed {Int.min_value()} {options}", words)
    for topic in ["eases off if it's at least 5 columns ahead", "at least 2 downhill"] {
      expect output.count(topic) == helps
    }
  })
}

test "without --easy, nobody eases off, and the help doesn't speak of it" with scenarios {
  (options, words) = each(("", "s s s quit"), ("", "help"), ("--cup 1", "s s s help retire help"))
  with_game(() => {
    output = play_words("--seed 7 {options}", words)
    expect output.lines()[0] == "BELLY RACE TO SHORE, on slope 7"
    expect not output.lower_ascii().contains("eas")
  })
}

test "easing off can lead a rival into a crash" with scenarios {
  with_game(() => {
    output = play_words("--easy --seed 831", "d d q a")
    eased_off = "Pip looked back, and eased off."
    expect round_of(output, 4).starts_with("Round 4\n{eased_off}\nPip slid to 12,8.\n")
    expect round_of(output, 5)
      .starts_with("Round 5\n{eased_off}\nPip hit a rock beside 12,8. CRASH!\n")
    expect round_of(output, 6).starts_with("Round 6\nPip saw stars, and missed a turn.\n")
  })
}

// ---- The cup ----

const next_race = "Next race? (Enter, table, help or quit)"

const table_after_first_race = """
  Cup after 1 of 4 races
    1. Bruno  5 points, 19.10 rounds, places 1
    2. Mako   3 points, 21.10 rounds, places 2
    3. Pip    2 points, 21.30 rounds, places 3
    4. You    0 points, places -
  """

test "the table costs no turn, and retiring gives up one race" with scenarios {
  with_game(() => {
    output = play_words("--cup 2 --seed 7", "table retire")
    expect output.contains("""
      Race 1 of 4: slope 7, first run
      Start: Bruno 6,5, Pip 4,3, Mako 2,9, You 0,7

      Round 1
      """)
    expect round_of(output, 1).contains("""
      Cup after 0 of 4 races
        1. Pip    0 points
        1. Bruno  0 points
        1. Mako   0 points
        1. You    0 points
      Your move? (a letter, waddle and a letter, help or quit)
      You sat down to watch the others finish.
      """)
    expect output.contains("did not finish\n\n{table_after_first_race}\n{next_race}\n")
  })
}

test "the second run has a reversed start, on polished snow" with scenarios {
  with_game(() => {
    output = play_words("--cup 2 --seed 7", "table retire d Enter retire")
    expect output.contains("""
      {next_race}
      {next_race}

      Race 2 of 4: slope 7, second run
      Start: You 6,5, Pip 4,3, Mako 2,9, Bruno 0,7

      Round 1
      Pip slid to 6,3.
      Bruno slid to 1,7.
      Mako slid to 4,9.
      """)
    second = from_last(output, "Race 2 of 4")
    expect second.contains("You are at 6,5 on slick snow (glide +1), going 0 downhill.")
    expect second.contains("\n   from 6,5\n\nFinishing order")
    expect second.contains("""
      Cup after 2 of 4 races
        1. Bruno  7 points, 42.88 rounds, places 1 3
        2. Pip    7 points, 43.05 rounds, places 3 1
        3. Mako   6 points, 43.97 rounds, places 2 2
        4. You    0 points, places - -
      """)
  })
}

test "the next slope is fresh, and quitting in the last race completes the cup" with scenarios {
  with_game(() => {
    output = play_words("--cup 2 --seed 7", "table retire d Enter retire Enter retire Enter quit")
    third = from_last(output, "Race 3 of 4: slope 8, first run").cut_text("Race 4 of 4").0
    expect third.lines()[1] == "Start: You 6,5, Mako 4,3, Pip 2,9, Bruno 0,7"
    expect round_of(third, 1).contains("You are at 6,5 on fresh snow")
    expect cup_result(output) == [
      "Cup after 4 of 4 races",
      "  1. Pip    14 points, 76.20 rounds, places 3 1 3 1",
      "  2. Bruno  13 points, 77.70 rounds, places 1 3 2 2",
      "  3. Mako   13 points, 79.77 rounds, places 2 2 1 3",
      "  4. You    0 points, places - - - -",
      "Pip won the cup!",
    ]
  })
}

test "a dead heat shares its points, and its birds start in the reverse of their listing"
    with scenarios {
  with_game(() => {
    output = play_words("--cup 1 --seed 14", "retire Enter")
    expect output.contains("""
      Cup after 1 of 2 races
        1. Bruno  5 points, 15.30 rounds, places 1
        1. Mako   5 points, 15.30 rounds, places 1
        3. Pip    2 points, 15.50 rounds, places 3
        4. You    0 points, places -
      """)
    expect output.contains("second run\nStart: You 6,5, Pip 4,3, Mako 2,9, Bruno 0,7\n")
  })
}

test "between races, anything but a blank line or quit gets the question again" with scenarios {
  (word, answer) = each(
    ("table", "{table_after_first_race}\n"),
    ("help", "{commentary.help}\n\n{commentary.cup_help}\n"),
    ("retire", ""),
    ("fly", ""),
  )
  with_game(() => {
    expect play_words("--cup 2 --seed 7", "retire {word} quit")
      .ends_with("places -\n{next_race}\n{answer}{next_race}\nThe cup was left unfinished.\n")
  })
}

test "a blank line at the player's turn in a cup isn't understood" with scenarios {
  with_game(() => {
    round = round_of(play_words("--cup 1 --seed 7", "Enter d"), 1)
    expect round.count("Type one of") == 1 and round.contains("You slid to 1,7.")
  })
}

test "a cup's help, at the start and when asked for, explains the cup" with scenarios {
  with_game(() => {
    output = play_words("--cup 1 --seed 7", "help")
    for topic in ["5, 3, 2 and 1 points", "reverse", "second run is", "  table ", "  retire "] {
      expect output.count(topic) == 2
    }
  })
}

test "a single race knows nothing of the cup" with scenarios {
  with_game(() => {
    output = play_words("--seed 7", "table retire help quit")
    expect output.count("Type one of q w e a s d z x c, or two numbers from -1 to 1.") == 2
    expect output.count("Your move?") == 4 and not output.lower_ascii().contains("cup")
  })
}

test "the player can win a cup, and equal points go by total time" with scenarios {
  with_game(() => {
    output = play_words(
      "--cup 1 --seed 19",
      "e d d d x a z s d d w w d x x w w Enter d d w s d d x d x w s s c d d e d",
    )
    expect output.contains("second run\nStart: Bruno 6,5, Pip 4,3, You 2,9, Mako 0,7\n")
    expect cup_result(output) == [
      "Cup after 2 of 2 races",
      "  1. You    8 points, 32.38 rounds, places 2 1",
      "  2. Mako   8 points, 35.40 rounds, places 1 2",
      "  3. Pip    3 points, 40.95 rounds, places 3 4",
      "  4. Bruno  3 points, 41.40 rounds, places 4 3",
      "You won the cup!",
    ]
  })
}

test "quitting scores the race under way, and leaves the cup unfinished" with scenarios {
  (words, questions) =
    each(("quit", 0), ("", 0), ("quit Enter", 0), ("retire quit", 1), ("retire", 1))
  with_game(() => {
    output = play_words("--cup 2 --seed 7", words)
    asked = "{next_race}\n".repeat(questions)
    expect output.ends_with("{table_after_first_race}\n{asked}The cup was left unfinished.\n")
    expect output.count("Cup after") == 1 and not output.contains("Race 2")
  })
}

test "a cup has 1 to 5 slopes, whose numbers are all in range" with scenarios {
  options = each(
    "--cup 0",
    "--cup 6",
    "--cup -1",
    "--cup two",
    "--cup",
    "--cup 2 --seed 9223372036854775807",
    "--cup 5 --seed 9223372036854775804",
  )
  with_game(() => {
    game = run_command(options)
    expect game.exit_code == 2 and game.stdout == ""
  })
}

test "a cup can end on the slope with the largest number" with scenarios {
  with_game(() => {
    output = play_words("--cup 1 --seed 9223372036854775807", "retire Enter")
    expect output.contains("\nRace 2 of 2: slope 9223372036854775807, second run\n")
    expect output.ends_with(" won the cup!\n")
  })
}

test "a random cup names the seed that repeats it" with scenarios {
  with_game(() => {
    first = play_words("--cup 2", "")
    seed = first.lines()[0].trim_prefix("BELLY RACE TO SHORE, on slope ")
    expect play_words("--cup 2 --seed {seed}", "") == first
  })
}

test "polish that's laid after every rival is home reaches the second run" with scenarios {
  (last_move, landing) = each(("x", "2,7"), ("", "1,7"))
  with_game(() => {
    output = play_words("--cup 1 --seed 7", "{"s ".repeat(25)} {last_move} retire Enter")
    expect output.cut_text("\nRound 23\n").0.count("Splash!") == 3
    second = from_last(output, "Race 2 of 2")
    expect second.lines()[1].ends_with("Bruno 0,7")
    expect round_of(second, 1).contains("\nBruno slid to {landing}.\n")
  })
}
