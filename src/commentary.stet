// The words that explain the game, and say what each bird has just done.
import ./motion { top_sideways_speed, top_speed, waddling_speed }
import ./race { Leg, Penguin }
import ./rivals { Mischief, easing_lead, easing_speed }

pub const help: Text = """
  Race Pip (P), Bruno (B) and Mako (M) to the sea on the right. You are @.

  On your belly you keep your velocity, up to {top_speed} downhill and {top_sideways_speed} sideways. Each
  round, change it a little by typing a letter. The map shows where each lands.

      q w e    The left column brakes, and the right one paddles faster.
      a s d    The top row steers north, and the bottom row south.
      z x c    Or type the change as two numbers: "1 -1" is the same as "e".

  At a speed of {waddling_speed} or less you can waddle one step with full control: "waddle d".

  A slide polishes the snow behind it. What you START a slide on matters:
    .  fresh snow   full grip
    -  slick snow   you glide 1 further, and can steer or change speed, not both
    =  ice          you glide 2 further, and can't steer
    *  drift        stops you dead
    #  rock         stops you dead, and you miss a turn

  In the menu, "then CRASH" means that no move would be safe on your next turn.
  A letter after the square, as in "17,5 M ice", is a rival that you'd land on.
  It moves before you do, so the forecast counts on it polishing that square.
  """

pub const easy_help: Text = """
  While you're in the race, a rival eases off if it's at least {easing_lead} columns ahead
  of you, and going at least {easing_speed} downhill, not counting glide. It brakes as your
  "a" does, unless that would crash and another move wouldn't.
  """

pub const cup_help: Text = """
  In the cup, first to fourth earn 5, 3, 2 and 1 points, and not finishing earns
  none. On equal points, the lower total time ranks higher, and a bird that has
  missed a finish ranks lower. After the first race, the birds start in the
  reverse of the table's order, with the leader at the back. Each slope is raced
  twice, and the second run is on the snow as the first left it.
    table    shows the cup so far, and costs no turn
    retire   gives up this race alone
    quit     leaves the cup, once the rivals have finished any race under way
    Enter    between races, starts the next one
  """

pub fn describe(penguin: Penguin, leg: Leg) -> Text {
  name = penguin.title
  verb = if leg.move is :waddle(_) { "waddled" } else { "slid" }
  square = leg.outcome.pose.square
  match leg.outcome.ending {
    :clear if leg.outcome.path.size == 1 => "{name} stayed at {square}."
    :clear => "{name} {verb} to {square}."
    :in_drift => "{name} {verb} into a drift at {square}. Flump!"
    :crashed => "{name} hit a rock beside {square}. CRASH!"
    :ashore => "{name} {verb} into the sea. Splash!"
  }
}

pub table aside(mischief: Mischief) -> Str {
  :harmless   => ""
  :in_passing => " That polished a bend on your line."
  :on_purpose => " A detour, just to polish your bend!"
}

pub fn eased_off(penguin: Penguin) -> Text { "{penguin.title} looked back, and eased off." }

pub fn dazed(penguin: Penguin) -> Text { "{penguin.title} saw stars, and missed a turn." }
