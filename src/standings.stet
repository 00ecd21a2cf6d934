// How the birds stand after some races: their points, their total times and their order.
import ./race { Penguin, Race }

const points_by_place = [5, 3, 2, 1]

// A bird that has missed a finish has no `total_time`, and no place in that race.
pub data Standing { penguin: Penguin, places: List<Int?>, points: Int, total_time: Int? }

fn points_in(race: Race, penguin: Penguin) -> Int {
  place = race.place(penguin) else return 0
  points_by_place[place - 1]
}

fn total_time(races: [Race], penguin: Penguin) -> Int? {
  var total = 0
  for race in races {
    :finished(time) = race.bird(penguin).status else return none
    total += time
  }

  total
}

fn standing(races: [Race], penguin: Penguin) -> Standing {
  Standing {
    penguin,
    places: races.map(race => race.place(penguin)),
    points: races.sum(race => points_in(race, penguin)),
    total_time: total_time(races, penguin),
  }
}

fn Standing.is_ahead_of(self, other: Standing) -> Bool {
  if @points != other.points { return @points > other.points }
  time = @total_time else return false
  other_time = other.total_time else return true
  time < other_time
}

// Birds who are level share a place.
pub fn Standing.place_among(self, everyone: [Standing]) -> Int {
  1 + everyone.count(other => other.is_ahead_of(self))
}

// Lists the birds with the leader first. Those who are level are in the order of their turns.
pub fn after(races: [Race]) -> List<Standing> {
  everyone = Penguin.all.map(penguin => standing(races, penguin))
  everyone.sorted_by(bird => bird.place_among(everyone))
}
