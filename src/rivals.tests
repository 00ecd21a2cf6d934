import random
import ./helpers { polish_at_random, pose_at, race_on, slide, snow_squares }
import ./planning { all_moves }
import ./terrain
import ./slope

const stand_in = Style { foresight: 3, spite: 0 }

fn race_after(race: Race, penguin: Penguin, move: Move) -> Race {
  var after = copy race
  _ = after.play(penguin, move)
  after
}

// Whether the player, holding the line that's expected now, would go wide once this move is played.
fn spoils_line(race: Race, penguin: Penguin, move: Move) -> Bool {
  goes_wide(race_after(race, penguin, move).course, race.bird(:you).pose, expected_line(race))
}

// Runs a whole race with a stand-in for the player, and shows each choice to `watch` first.
fn watch_race(seed: Int, watch: fn(Race, Penguin, Choice)) {
  var race = Race.new(terrain.generate(seed))
  while not race.is_over() {
    expect race.round <= slope.length  // Waddling all the way would have got there by now.
    for penguin in Penguin.all {
      if race.bird(penguin).status == :dazed {
        race.recover(penguin)
      } else if race.bird(penguin).status == :racing {
        choice = choose(race, penguin, style_of(penguin) else stand_in)
        watch(race, penguin, choice)
        _ = race.play(penguin, choice.move)
      }
    }

    race.end_round()
  }
}

test "a rival finds the one safe move" {
  race = race_on(["....#", "#####"], you: pose_at(0, 10), pip: pose_at(0, 0, 4))
  style = style_of(each(:pip, :bruno, :mako)) else panic("a rival has a style")
  expect choose(race, :pip, style).move == slide(-1, 0)
}

test "a rival that has to crash still moves" {
  var race = race_on([".#", "##"], you: pose_at(0, 10), pip: pose_at(0, 0, 4))
  expect race.play(:pip, choose(race, :pip, stand_in).move).outcome.ending == :crashed
}

test "a rival brakes for a wall that is three moves away" {
  race = race_on([".......#", "########"], you: pose_at(0, 10), pip: pose_at(0, 0, 4))
  expect choose(race, :pip, Style { foresight: 1, spite: 0 }).move == slide(1, 0)
  expect choose(race, :pip, Style { foresight: 3, spite: 0 }).move == slide(-1, 0)
}

test "a rival will leave its best line just to send the player wide" {
  set_time_limit(120s)
  var traps = 0
  for seed in 1..=6 {
    watch_race(seed, (race, penguin, choice) => {
      if choice.mischief != :on_purpose { return }
      traps += 1

      style = style_of(penguin) else panic("the stand-in has no spite")
      expect choose(race, penguin, Style { ..style, spite: 0 }).move != choice.move
      expect not goes_wide(race.course, race.bird(:you).pose, expected_line(race))
      expect spoils_line(race, penguin, choice.move)
    })
  }

  expect traps > 0
}

test "a move is mischief when it spoils the player's line, and on purpose when spite chose it" {
  set_time_limit(120s)
  var seen = List<Mischief>()
  for seed in 1..=6 {
    watch_race(seed, (race, penguin, choice) => {
      style = style_of(penguin) else return
      if spoils_line(race, penguin, choice.move) {
        best = choose(race, penguin, Style { ..style, spite: 0 }).move
        expect choice.mischief == if choice.move == best { :in_passing } else { :on_purpose }
        expect race_after(race, penguin, choice.move).course != race.course
      } else {
        expect choice.mischief == :harmless
      }

      seen.push_unique(choice.mischief)
    })
  }

  expect seen.size == Mischief.all.size
}

test "every bird reaches the shore, and crashes only when it has to" {
  set_time_limit(120s)
  watch_race(each(10..20), (race, penguin, choice) => {
    pose = race.bird(penguin).pose
    if motion.outcome(race.course, pose, choice.move).ending != :crashed { return }
    for move in all_moves.filter(move => motion.is_allowed(race.course, pose, move)) {
      expect motion.outcome(race.course, pose, move).ending == :crashed
    }
  })
}

fn time_after(race: Race, penguin: Penguin, move: Move) -> Int? {
  if not motion.is_allowed(race.course, race.bird(penguin).pose, move) { return none }
  :finished(time) = race_after(race, penguin, move).bird(penguin).status else return none
  time
}

test "a rival that can reach the sea finishes as early as it can, however spiteful it is" (
  seed: Int,
  is_easy: Bool,
) {
  set_time_limit(120s)
  var course = terrain.generate(seed), rng = random.new(seed)
  polish_at_random(edit course, edit rng)
  last_stretch = snow_squares(course).filter(square => square.column >= slope.length - 8)
  for _ in 0..10 {
    poses = rng.sample(last_stretch, 4).map(square => {
      pose_at(square.column, square.row, rng.between(0, 5), rng.between(-1, 1))
    })

    race = Race.starting_at(course, poses)
    earliest = all_moves.filter_map(move => time_after(race, :pip, move)).min() else continue
    choice = choose(race, :pip, Style { foresight: 3, spite: rng.below(100) }, is_easy)
    expect choice.eases_off or time_after(race, :pip, choice.move) == earliest
  }
}

const eased_off = Choice { move: slide(-1, 0), mischief: :harmless, eases_off: true }

fn easy_choice(race: Race) -> Choice { choose(race, :pip, stand_in, is_easy: true) }

fn expect_usual_choice(race: Race) {
  expect not easy_choice(race).eases_off and easy_choice(race) == choose(race, :pip, stand_in)
}

test "an easy rival eases off from 5 columns ahead and 2 downhill, whatever its glide" {
  (lead, speed) = (each(-5, 4, 5, 6), each(1, 2, 5))
  race = race_on([each(".", "-", "=").repeat(20)], pose_at(10, 6), pose_at(10 + lead, 0, speed))
  expect not choose(race, :pip, stand_in).eases_off
  if lead >= 5 and speed >= 2 {
    expect easy_choice(race) == eased_off
  } else {
    expect_usual_choice(race)
  }
}

test "an easy rival eases off for a dazed player, but not for one who has left the race" {
  var race = race_on([], pose_at(0, 0, 0, -1), pose_at(5, 6, 2))
  expect race.play(:you, slide(0, 0)).outcome.ending == :crashed
  expect easy_choice(race) == eased_off
  race.retire(:you)
  expect_usual_choice(race)
}

test "an easy rival doesn't brake into a rock that it can steer around" {
  var race = race_on([".......#"], pose_at(0, 6), pose_at(5, 0, 3))
  expect motion.outcome(race.course, race.bird(:pip).pose, brake).ending == :crashed
  expect_usual_choice(race)
  expect race.play(:pip, easy_choice(race).move).outcome.ending == :clear
}

test "an easy rival brakes into a drift, the sea, a dead end or a crash that it can't avoid" {
  (snow, column, ending) = each(
    ("......*", 5, motion.Ending.in_drift),
    ("", 70, :ashore),
    ("........=#", 5, :clear),
    (".....=#", 5, :crashed),
  )
  var race = race_on([snow], pose_at(0, 6), pose_at(column, 0, 4))
  expect easy_choice(race) == eased_off
  expect race.play(:pip, brake).outcome.ending == ending
}

test "an easy rival eases off even when it could reach the sea" {
  race = race_on([], pose_at(0, 6), pose_at(67, 0, 4))
  expect time_after(race, :pip, choose(race, :pip, stand_in).move) == 90
  expect easy_choice(race) == eased_off and time_after(race, :pip, brake) is none
}

test "an easy rival that's out of patience still eases off, even if that gains no ground" {
  var race = race_on(["", "", "", "", "", "", "", "........*"], pose_at(0, 9), pose_at(5, 0))
  for _ in 0..patience { _ = race.play(:pip, slide(0, 0)) }
  for move in [slide(0, 1), slide(1, 1), slide(1, 1)] { _ = race.play(:pip, move) }
  start = race.bird(:pip).pose
  expect start == pose_at(8, 6, 2, 3)
  expect motion.outcome(race.course, start, slide(1, 0)).gains_on(start)
  expect not motion.outcome(race.course, start, brake).gains_on(start)
  expect easy_choice(race) == eased_off
}

test "easing off is remarked on when it spoils the player's line, but never as a detour" {
  set_time_limit(120s)
  var seen = List<Mischief>()
  for seed in 1..=6 {
    watch_race(seed, (race, penguin, usual) => {
      style = style_of(penguin) else return
      choice = choose(race, penguin, style, is_easy: true)
      if not choice.eases_off {
        expect choice == usual
        return
      }

      spoils = spoils_line(race, penguin, choice.move)
      expect choice.mischief == if spoils { :in_passing } else { :harmless }
      seen.push_unique(choice.mischief)
    })
  }

  expect seen.size == 2
}
