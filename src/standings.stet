// How the birds stand after some races: their points, their total times and their order.
import ./race { Penguin, Race }

const points_by_place = [5, 3, 2, 1]

// A bird that has missed a finish has no `total_time`, and no place in that race.
pub data Standing { penguin: Penguin, places: List<Int?>, points: Int, total_time: Int? }

// This repeats the numbers on purpose, so that a slip in the constant is caught.
spec fn earned(race: Race, penguin: Penguin) -> Int {
  if race.bird(penguin).status is not :finished(_) { return 0 }
  match race.place_by_the_clock(penguin) {
    1 => 5
    2 => 3
    3 => 2
    else => 1
  }
}

fn points_in(race: Race, penguin: Penguin) -> Int {
  claim result == earned(race, penguin)

  place = race.place(penguin) else return 0
  points_by_place[place - 1]
}

// It never pays to be slower, or to give up.
pub proof fn a_better_finish_earns_more(race: Race, penguin: Penguin, other: Penguin) {
  claim if race.bird(penguin).status is :finished(time) {
    match race.bird(other).status {
      :finished(other_time) if other_time <= time =>
        points_in(race, other) >= points_in(race, penguin)
      else => points_in(race, other) < points_in(race, penguin)
    }
  }
}

fn total_time(races: [Race], penguin: Penguin) -> Int? {
  var total = 0
  for race in races {
    :finished(time) = race.bird(penguin).status else return none
    total += time
  }

  total
}

fn standing(races: [Race], penguin: Penguin) -> Standing {
  Standing {
    penguin,
    places: races.map(race => race.place(penguin)),
    points: races.sum(race => points_in(race, penguin)),
    total_time: total_time(races, penguin),
  }
}

// A lower key ranks higher: more points, then having a total time, then a lower one.
fn Standing.rank_key(self) -> (Int, Bool, Int) {
  (-@points, @total_time is none, @total_time else 0)
}

// Birds who are level share a place.
pub fn Standing.place_among(self, everyone: [Standing]) -> Int {
  1 + everyone.count(other => other.rank_key() < @rank_key())
}

// Lists the birds with the leader first. Those who are level are in the order of their turns.
pub fn after(races: [Race]) -> List<Standing> {
  claim result.size == 4 and every penguin: Penguin {
    any bird in result { bird.penguin == penguin }
  }

  claim every bird in result { bird.points == races.sum(race => earned(race, bird.penguin)) }
  claim every below in 0..result.size {
    every above in 0..below { result[above].points >= result[below].points }
  }

  Penguin.all.map(penguin => standing(races, penguin)).sorted_by(bird => bird.rank_key())
}
