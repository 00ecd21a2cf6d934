// The state of a race. Only this module can change it.
import ./grid { Square }
import ./motion { Move, Outcome, Pose }
import ./slope { Slope, polished }

// The birds move in this order, so the player sees the rivals' polish before choosing a move.
pub table Penguin | title: Str | symbol: Char {
  pip             | "Pip"      | 'P'
  bruno           | "Bruno"    | 'B'
  mako            | "Mako"     | 'M'
  you             | "You"      | '@'
}

// These go from front to back, as a start order does.
pub const starting_squares = [
  Square { column: 6, row: 5 },
  Square { column: 4, row: 3 },
  Square { column: 2, row: 9 },
  Square { column: 0, row: 7 },
]

// The rivals start ahead, since a bird can only polish the snow for those behind it.
pub const rivals_first: List<Penguin> = [:bruno, :pip, :mako, :you]

// A time is in hundredths of a round.
pub type Status = racing | dazed | finished(time: Int) | retired

// One move that a bird has made.
pub data Leg { round: Int, move: Move, outcome: Outcome }

// `stalls` counts the moves that have taken it no further downhill.
pub data Bird {
  start: Square,
  pose: Pose,
  status: Status = :racing,
  legs: List<Leg> = [],
  stalls: Int = 0,
}

pub fn Bird.is_on_course(self) -> Bool { @status is :racing | :dazed }

spec fn Bird.has_slid_on(self, square: Square) -> Bool {
  any leg in @legs { leg.move is :slide(_) and leg.outcome.path.has(square) }
}

pub type Race {
  pub readonly starting_course: Slope,
  pub readonly course: Slope,
  pub readonly round: Int,
  birds: List<Bird>,
} where birds.size == Penguin.all.size
  claim every bird in @birds { is_sound(@course, bird) }

  // The snow is as it was at the start, except where a bird has slid.
  claim every square: Square {
    if @course.at(square) != @starting_course.at(square) {
      any bird in @birds { bird.has_slid_on(square) }
    }
  }

  // Polish never makes a rock or takes one away, so a second run can use the same starts.
  claim every square: Square {
    (@course.at(square) == :rock) == (@starting_course.at(square) == :rock)
  }

  claim every method { @starting_course == old @starting_course }

  // Only a move changes the snow.
  claim every method except [play] { @course == old @course }

pub spec fn is_on_snow(course: Slope, square: Square) -> Bool {
  course.at(square) is :fresh | :slick | :ice | :drift
}

// No bird is ever inside a rock or over the speed limit, and it's in the sea once it has finished
// and not before.
pub spec fn is_sound(course: Slope, bird: Bird) -> Bool {
  motion.is_within_limits(bird.pose.velocity.downhill, bird.pose.velocity.sideways)
    and course.at(bird.pose.square) != :rock
    and (course.at(bird.pose.square) == :sea) == (bird.status is :finished(_))
}

pub spec fn is_fit_to_race(course: Slope) -> Bool {
  course.is_passable() and every square in starting_squares { is_on_snow(course, square) }
}

// Whether nobody has moved yet, and every bird is at rest on one of the starting squares.
pub spec fn Race.is_at_start(self) -> Bool {
  @round == 1 and @course == @starting_course and every penguin: Penguin {
    bird = @bird(penguin)
    starting_squares.has(bird.start)
      and bird == Bird { start: bird.start, pose: Pose { square: bird.start } }
  }
}

pub fn Race.new(course: Slope, start_order: [Penguin] = rivals_first) -> Race {
  proved require every square in starting_squares { is_on_snow(course, square) }
  claim result.course == course and result.is_at_start()

  poses = Penguin.all.map(penguin => {
    position = start_order.find(penguin) else panic("a start order has every bird")
    Pose { square: starting_squares[position] }
  })

  Race.starting_at(course, poses)
}

pub fn Race.starting_at(course: Slope, poses: [Pose]) -> Race {
  proved require every pose in poses {
    is_on_snow(course, pose.square)
      and motion.is_within_limits(pose.velocity.downhill, pose.velocity.sideways)
  }

  birds = poses.map(pose => Bird { start: pose.square, pose })
  Race { starting_course: course, course, round: 1, birds }
}

pub fn Race.bird(self, penguin: Penguin) -> read Bird { @birds[Int(penguin)] }

pub fn Race.is_over(self) -> Bool {
  claim result == every penguin: Penguin { @bird(penguin).status is :finished(_) | :retired }

  not @birds.any(bird => bird.is_on_course())
}

// Whether this move leaves the square by sliding, without hopping over a bird there.
spec fn Race.is_polished_by(self, move: Move, outcome: Outcome, square: Square) -> Bool {
  move is :slide(_)
    and outcome.path.has(square)
    and square != outcome.pose.square
    and (square == outcome.path[0] or every bird in @birds { bird.pose.square != square })
}

// Whether the round, and every bird but this one, is just as it was.
pub spec fn Race.keeps_others(self, before: Race, penguin: Penguin) -> Bool {
  @round == before.round and every other: Penguin {
    if other != penguin { @bird(other) == before.bird(other) }
  }
}

// Returns the slope as this move would leave it. A slide polishes each square that it leaves, apart
// from one where it hops over another bird. It does polish a square that it was sharing, or else
// the bird behind could copy its every move for a dead heat.
pub fn Race.course_after(self, move: Move, outcome: Outcome) -> Slope {
  proved require outcome.path.size >= 1 and grid.has_no_repeats(outcome.path)
  claim if @course.is_passable() { result.is_passable() }
  claim every square: Square {
    result.at(square)
      == if @is_polished_by(move, outcome, square) {
        polished(@course.at(square))
      } else {
        @course.at(square)
      }
  }

  var course = @course
  if move is :slide(_) {
    start = outcome.path[0]
    var spared = @birds.map(bird => bird.pose.square).filter(square => square != start)
    spared.push(outcome.pose.square)
    course.polish(outcome.path, spared)
  }

  course
}

// Returns the time that a move into the sea would earn. The clock stops partway through a round, as
// the bird crosses the water's edge.
pub fn Race.finishing_time(self, penguin: Penguin, move: Move) -> Int {
  start = @bird(penguin).pose
  hundredths_to_edge = 100 * (slope.length - start.square.column) - 50
  100 * (@round - 1) + hundredths_to_edge / motion.travel(@course, start, move).columns
}

pub fn Race.play(edit self, penguin: Penguin, move: Move) -> Leg uses nothing {
  require @bird(penguin).status == :racing
  require motion.is_allowed(@course, @bird(penguin).pose, move)

  claim result.outcome == motion.outcome(old @course, (old self).bird(penguin).pose, move)
  claim result.move == move and result.round == @round
  claim @bird(penguin).pose == result.outcome.pose
  claim @bird(penguin).legs == (old self).bird(penguin).legs + [result]
  claim @bird(penguin).stalls
    == (old self).bird(penguin).stalls
      + if result.outcome.gains_on((old self).bird(penguin).pose) { 0 } else { 1 }
  claim @keeps_others(old self, penguin)
  claim if (old @course).is_passable() { @course.is_passable() }
  claim match result.outcome.ending {
    :clear | :in_drift => @bird(penguin).status == :racing
    :crashed => @bird(penguin).status == :dazed
    :ashore => @bird(penguin).status == :finished((old self).finishing_time(penguin, move))
  }

  // A finishing time falls in the round that's being played, so an earlier round always wins.
  claim if (old @course).is_passable() and @bird(penguin).status is :finished(time) {
    100 * (@round - 1) <= time < 100 * @round
  }

  // Each square that it polishes goes up by exactly one grade, and the rest stay as they were.
  claim every square: Square {
    @course.at(square)
      == if (old self).is_polished_by(move, result.outcome, square) {
        polished((old @course).at(square))
      } else {
        (old @course).at(square)
      }
  }

  // Snow changes only where this bird has just slid, and no rock comes or goes.
  claim every square: Square {
    if @course.at(square) != (old @course).at(square) {
      move is :slide(_) and result.outcome.path.has(square)
    }
  }

  claim every square: Square {
    (@course.at(square) == :rock) == ((old @course).at(square) == :rock)
  }

  start = @bird(penguin).pose
  outcome = motion.outcome(@course, start, move)
  leg = Leg { round: @round, move, outcome }
  status: Status = match outcome.ending {
    :clear | :in_drift => :racing
    :crashed => :dazed
    :ashore => :finished(@finishing_time(penguin, move))
  }

  @course = @course_after(move, outcome)

  edit bird = @birds[Int(penguin)]
  bird.pose = outcome.pose
  bird.legs.push(leg)
  if not outcome.gains_on(start) { bird.stalls += 1 }
  bird.status = status

  leg
}

// A bird that has crashed spends its next turn on this.
pub fn Race.recover(edit self, penguin: Penguin) {
  require @bird(penguin).status == :dazed
  claim @keeps_others(old self, penguin)
  claim @bird(penguin) == Bird { ..(old self).bird(penguin), status: :racing }

  @birds[Int(penguin)].status = :racing
}

pub fn Race.retire(edit self, penguin: Penguin) {
  require @bird(penguin).is_on_course()
  claim @keeps_others(old self, penguin)
  claim @bird(penguin) == Bird { ..(old self).bird(penguin), status: :retired }

  @birds[Int(penguin)].status = :retired
}

pub fn Race.end_round(edit self) {
  claim @birds == old @birds and @round == old @round + 1

  @round += 1
}

spec fn Race.one_if_beaten_by(self, penguin: Penguin, other: Penguin) -> Int {
  if @bird(penguin).status is :finished(time)
      and @bird(other).status is :finished(other_time)
      and other_time < time {
    1
  } else {
    0
  }
}

pub spec fn Race.place_by_the_clock(self, penguin: Penguin) -> Int {
  1
    + @one_if_beaten_by(penguin, :pip)
    + @one_if_beaten_by(penguin, :bruno)
    + @one_if_beaten_by(penguin, :mako)
    + @one_if_beaten_by(penguin, :you)
}

// Birds with the same time share a place. One that hasn't finished has none.
pub fn Race.place(self, penguin: Penguin) -> Int? {
  claim (result is none) == (@bird(penguin).status is not :finished(_))
  claim if result is some(place) { place == @place_by_the_clock(penguin) and 1 <= place <= 4 }

  :finished(time) = @bird(penguin).status else return none
  1 + @birds.count(other => other.status is :finished(other_time) and other_time < time)
}

pub fn Race.finishing_order(self) -> List<Penguin> {
  Penguin.all.sorted_by(penguin => @place(penguin) else (@birds.size + 1))
}
