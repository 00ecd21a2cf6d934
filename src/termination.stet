// Why every rival reaches the sea, whatever the player does. None of this is run.
//
// 1. `turns_left` bounds the turns that a rival can still need.
// 2. Each of its turns brings that down, as `take_turn` claims in src/main.stet. That rests on a
//    claim of `rivals.choose`: a slow rival that's out of patience always gains ground.
// 3. So rivals that start a race on time stay on time, as `play_round` claims there, and they have
//    all finished by `last_round`.
import ./motion { Pose }
import ./race { Bird, Penguin, Race }
import ./rivals { patience }
import ./slope

// This is only what the proof needs. A rival usually takes about 18 rounds.
pub const last_round = 1250

// The most turns that a rival can still need, which each of its turns brings down. A turn gains a
// column, or uses up patience, or else brings the bird nearer to being able to waddle: if it's too
// fast for that and gains nothing, it's sliding sideways toward an edge.
pub spec fn turns_left(bird: Bird) -> Int {
  if bird.status is :finished(_) { return 0 }

  Pose { square, velocity } = bird.pose
  rows_to_edge = if velocity.sideways > 0 { slope.width - 1 - square.row } else { square.row }
  to_slow_down = if motion.is_slow(velocity) { 0 } else { 2 + rows_to_edge }
  to_recover = if bird.status == :dazed { 1 } else { 0 }

  // A stall counts double, since it may be a waddle uphill. No bird needs 16 turns to get on its
  // feet.
  16 * (slope.length - square.column + 2 * max(0, patience - bird.stalls))
    + to_slow_down
    + to_recover
}

spec fn is_on_time(rival: Bird, round: Int) -> Bool {
  rival.status is :finished(_) or (rival.is_on_course() and round + turns_left(rival) <= last_round)
}

pub spec fn are_rivals_on_time(race: Race, round: Int) -> Bool {
  every rival: Penguin {
    if rival != :you { is_on_time(race.bird(rival), round) }
  }
}
