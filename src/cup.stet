// The state of a cup: the races that are over, and how the next one starts.
import ./race { Penguin, Race, is_fit_to_race, rivals_first }
import ./slope { Slope }
import ./standings
import ./terrain

pub type SlopeCount = Int where 1 <= it <= 5, "has to be from 1 to 5"

// Whether each of these slopes has a number that an Int can hold.
pub fn has_seeds(first_seed: Int, slopes: SlopeCount) -> Bool {
  first_seed <= Int.max_value() - (slopes - 1)
}

// The points and the snow are worked out from `races`, so they can't fall out of step with it.
pub type Cup { first_seed: Int, slopes: SlopeCount, pub readonly races: List<Race> }
  claim has_seeds(@first_seed, @slopes) and @races.size <= 2 * @slopes
  claim every race in @races { is_fit_to_race(race.course) }

pub fn Cup.new(first_seed: Int, slopes: SlopeCount) -> Cup {
  require has_seeds(first_seed, slopes)
  claim result.races.is_empty()

  Cup { first_seed, slopes, races: [] }
}

pub fn Cup.race_count(self) -> Int { 2 * @slopes }

pub fn Cup.is_complete(self) -> Bool { @races.size == @race_count() }

pub fn Cup.next_seed(self) -> Int { @first_seed + @races.size / 2 }

pub fn Cup.is_second_run_next(self) -> Bool { @races.size % 2 == 1 }

fn Cup.next_course(self) -> Slope {
  if @is_second_run_next() { return @races[@races.size - 1].course }
  terrain.generate(@next_seed())
}

// Lists the birds from front to back.
pub fn Cup.next_start_order(self) -> List<Penguin> {
  if @races.is_empty() { return rivals_first }
  standings.after(@races).map(standing => standing.penguin).reversed()
}

// A second run is on exactly the snow that the first left. A first run is on the slope that its
// number makes, so no polish reaches it.
pub spec fn Cup.is_next_snow(self, course: Slope) -> Bool {
  done = @races.size
  if done % 2 == 1 { return course == @races[done - 1].course }
  if terrain.generate(@first_seed + done / 2) returns untouched { course == untouched }
}

pub fn Cup.next_race(self) -> Race uses nothing {
  require not @is_complete()
  claim result.is_at_start() and is_fit_to_race(result.course)
  claim @is_next_snow(result.course)

  Race.new(@next_course(), @next_start_order())
}

pub fn Cup.record(edit self, take race: Race) {
  proved require race.is_over() and not @is_complete()
  proved require @is_next_snow(race.starting_course) and is_fit_to_race(race.course)
  claim @races == old @races + [race]
  claim @first_seed == old @first_seed and @slopes == old @slopes

  @races.push(race)
}
