// A wash day as it's played: the rules' Day, the player's hand, and the real time that passes.
import shading { Vec2 }
import ./controls { Act, Input, Setting, Settings }
import ./hand { Hand }
import ./handling { Handling }
import ./inspection { Inspection, are_true }
import ./picture/pose { Pose }
import ./picture/robin { Robin }
import ./picture/staging
import ./pointing
import ./rules/arrangement { Arrangement, are_placed_alike, placing_of }
import ./rules/day { Day, changes_only, holds_the_same, is_only_rearranged }
import ./rules/dryness { is_dry_through }
import ./rules/gran { is_untouched }
import ./rules/weather
import ./rules/week { Weekday }

// At the usual speed, an hour passes in half a minute.
const steps_per_second: F32 = 12

// These are multiples of the usual speed. The cloth and the mist never move as fast as a hurried
// clock, or they'd be a blur.
const hurried_speed: F32 = 5
const racing_speed: F32 = 12
const fastest_shown: F32 = 1.8

// When Gran is in charge, she leaves the verdicts up for this long before she starts the next day.
const seconds_to_read: F32 = 9

// `chosen` is the garment that was last touched. `unspent` is the part of a step that has passed
// since the last one. `before_move` is how things were before the player's last move, or before the
// drag that's going on.
pub type World {
  pub readonly day: Day,
  pub readonly settings: Settings,
  pub readonly poses: List<Pose>,
  pub readonly hand: Hand = Hand(),
  pub readonly chosen: Size? = none,
  pub readonly inspection: Inspection? = none,
  pub readonly robin: Robin = Robin {},
  pub readonly unspent: F32 = 0,
  pub readonly time: F64 = 0,
  pub readonly travel: F64 = 0,
  before_move: Arrangement? = none,
}
  // What's in the hand is off its line, and Gran isn't there to peg it out again.
  claim @hand.agrees_with(@day)
  claim if @hand.carried() is not none { not @settings.is_gran_helping }
  // The verdicts are true for as long as they're shown, so the score always agrees with them.
  claim if @inspection is some(inspection) {
    @day.is_over() and are_true(inspection.findings, @day)
  }
  claim if @inspection is not none { @chosen is none and @hand.held() is none }
  claim if @before_move is some(before) { before.suits(@day) and @inspection is none }

pub fn World.new(weekday: Weekday, settings: Settings = Settings {}) -> World {
  claim result.before_move is none

  var day = Day.new(weekday, weekday.washing())
  gran.make_a_start(edit day)
  World {
    day,
    settings,
    poses: List.filled_by(day.garments.size, number => staging.resting_pose(day, number)),
  }
}

pub fn World.hear(edit self, input: Input) {
  claim match input {
    :undo => @is_undone(old self)
    :start(_) => @before_move is none
    else => @remembers_the_move(old self)
  }

  claim if old @inspection is not none and input is :act(_) | :undo { identical(self, old self) }

  match input {
    // Nothing can be touched once it's on the table.
    :act(_) | :undo if @inspection is not none => return
    :act(act) => @act(act)
    :undo => @undo()
    :toggle(setting) => @toggle(setting)
    :start(weekday) => @start(weekday)
    :lay_table(plan) => if edit @inspection is some(inspection) { inspection.follow(plan) }
  }
}

fn World.toggle(edit self, setting: Setting) {
  match setting {
    :gran => @settings.is_gran_helping = not @settings.is_gran_helping and @hand.carried() is none
    :pause => @settings.is_paused = not @settings.is_paused
    :hurry => @settings.is_hurrying = not @settings.is_hurrying
    :show_water => @settings.shows_water = not @settings.shows_water
  }
}

fn World.start(edit self, weekday: Weekday) {
  self = World.new(weekday, Settings { ..@settings, is_paused: false })
}

// ## The player's acts

// If this begins a move, how things were is kept for Undo.
fn World.act(edit self, act: Act) {
  proved require @inspection is none
  claim @remembers_the_move(old self)

  (before, was_dragging) = (Arrangement.of(@day), @hand.carried() is not none)
  @carry_out(act)

  // A drag is one move, from the lift to whatever ends it.
  if was_dragging { return }
  if @hand.carried() is not none or not before.changed(@day).is_empty() { @before_move = before }
}

// Lifting, moving or folding anything begins a new move, unless it's part of a drag. Whatever
// leaves the washing just as it was leaves the last move alone too.
spec fn World.remembers_the_move(self, was: World) -> Bool {
  is_new = @before_move is some(before) and before.is_that_of(was.day)
  if was.hand.carried() is not none {
    @before_move == was.before_move
  } else if @hand.carried() is not none or not are_placed_alike(@day, was.day) {
    is_new
  } else {
    @before_move == was.before_move or (@day.order != was.day.order and is_new)
  }
}

fn World.carry_out(edit self, act: Act) {
  proved require @inspection is none

  match act {
    :point(at) => @point(at)
    :press(at, pixel) => @press(at, pixel)
    :release => @release()
    :cancel => @hand.put_back(edit @day)
    :choose(item) => @chosen = @day.garments.find_where(it => it.item == item)
    :choose_next => @chosen = ((@chosen else -1) + 1) % @day.garments.size
    :choose_none => @chosen = none
    :handle(how) => @handle_chosen(how)
    :bring_all_in => @bring_all_in()
  }
}

fn World.point(edit self, at: Vec2) {
  proved require @inspection is none

  @hand.move(edit @day, at)
  if @hand.is_pulling() or @hand.carried() is not none { @settings.send_gran_away() }
}

fn World.press(edit self, at: Vec2, pixel: F32) {
  proved require @inspection is none

  @point(at)
  if pointing.garment_at(self, at) is some(number) {
    @hand.grasp(@day, number, @poses[number], pixel)
  } else {
    @chosen = none
  }
}

// The first tap chooses a garment, and each one after that folds it.
fn World.release(edit self) {
  proved require @inspection is none

  number = @hand.held() else return
  is_tap = @hand.release(edit @day) is not none
  if is_tap and @chosen == number { @handle_chosen(:fold) }
  @chosen = number
}

fn World.handle_chosen(edit self, how: Handling) {
  proved require @inspection is none

  // While a garment is in the hand, no key moves or folds any other.
  claim if old @hand.held() is some(number) {
    changes_only(number, @day.garments, old @day.garments)
  }

  // Folding it doesn't make the hand let go. A ticked one is never lifted in the first place.
  claim if how == :fold
      and old @hand.held() is some(number)
      and not old @day.garments[number].is_ticked {
    @hand.carried() == number
      and @day.garments[number].fold == old @day.garments[number].fold.next()
  }

  if @hand.held() is some(number) { @chosen = number }
  number = @chosen else return
  @settings.send_gran_away()
  if how == :fold and @hand.held() is not none {
    @hand.fold(edit @day)
  } else {
    @hand.put_back(edit @day)
    handling.handle(edit @day, number, how)
  }
}

fn World.bring_all_in(edit self) {
  proved require @inspection is none

  // Nothing is left out for the rain, or in the hand.
  claim every garment in @day.garments { not garment.is_hung() }
  claim @hand.carried() is none

  @hand.put_back(edit @day)
  for number in 0..@day.garments.size {
    if @day.garments[number].is_hung() { @day.move(number, :brought_in) }
  }

  @settings.send_gran_away()
}

// ## Undo

// A tick is for good, so a move that only brought in what it ticked leaves nothing to take back.
pub fn World.can_undo(self) -> Bool {
  claim if @before_move is some(before) {
    if @hand.carried() is not none or any number, garment in @day.garments {
      not garment.is_ticked and placing_of(garment) != before.placings[number]
    } {
      result
    }
  } else {
    not result
  }

  before = @before_move else return false
  @hand.carried() is not none
    or before.changed(@day).any(number => not @day.garments[number].is_ticked)
}

spec fn World.is_undone(self, was: World) -> Bool {
  is_only_rearranged(@day, was.day)
    and not @can_undo()
    and if was.can_undo() {
      was.before_move is some(before)
        and before.is_restored(@day, was.day)
        and @hand.held() is none
        and not @settings.is_gran_helping
    } else {
      identical(self, was)
    }
}

fn World.undo(edit self) {
  claim @is_undone(old self)

  if @can_undo() and @before_move.take() is some(before) {
    @hand.let_go()
    before.restore(edit @day)
    @settings.send_gran_away()
  }
}

// ## Time

pub fn World.advance(edit self, seconds: F32) {
  // Nothing dries, spreads or gets rained on in the hand.
  claim if old @hand.carried() is some(number) {
    holds_the_same(old @day.garments[number], @day.water, old @day.water)
  }

  // Nor is it hung up again as the day ends, and then said to have been left out.
  claim if old @hand.carried() is some(number) { not @day.garments[number].is_hung() }

  // The last move is only kept while nothing else has moved, so Undo can't touch what Gran did.
  claim if @before_move is not none {
    @before_move == old @before_move and is_untouched(@day, old @day)
  }

  // Without her, it's kept until the day ends.
  claim if not old @settings.is_gran_helping and not @day.is_over() {
    @before_move == old @before_move
  }

  @pass_time(seconds)
  if @day.is_over() { @inspect(seconds) }
  @ease_poses(seconds)
}

fn World.inspect(edit self, seconds: F32) {
  proved require @day.is_over()

  if edit @inspection is some(inspection) {
    inspection.advance(seconds)
    if @settings.is_gran_helping
        and not @settings.is_paused
        and inspection.seconds_since_done() > seconds_to_read {
      @start(@day.weekday.next())
    }
  } else {
    // What's in the hand goes straight to the table.
    (@inspection, @chosen, @hand, @before_move) = (Inspection.of(@day), none, Hand(), none)
  }
}

// Once everything is in and dry there's nothing to wait for, so the day races on until the rain.
fn World.speed(self) -> F32 {
  spec is_all_done = every garment in @day.garments {
    garment.place == :brought_in and is_dry_through(garment, @day.water.cloth)
  }

  // The claims spell the speeds out, so that they don't share a slip in the constants.
  claim (result == 12) == (is_all_done and @day.minute() < 16 * 60 and not @settings.is_paused)

  // While anything is wet, no drying time is lost that the player didn't ask to hurry through.
  claim if any garment in @day.garments { not is_dry_through(garment, @day.water.cloth) } {
    result <= if @settings.is_hurrying { 5 } else { 1 }
  }

  if @settings.is_paused { return 0 }
  if @day.minute() < weather.rain_starts and day.are_in_and_dry(@day.garments, @day.water.cloth) {
    return racing_speed
  }

  if @settings.is_hurrying { hurried_speed } else { 1 }
}

fn World.pass_time(edit self, seconds: F32) {
  shown = seconds * min(@speed(), fastest_shown)
  @time += shown
  @travel += @day.weather().wind * shown * 14
  @robin.advance(@day, @hand.at, shown)
  @unspent += seconds * @speed() * steps_per_second

  // After the last step, the time is left to mount up, which keeps the clouds moving.
  while @unspent >= 1 and not @day.is_over() {
    invariant if @hand.carried() is some(number) {
      identical(@day.garments, old @day.garments)
        and holds_the_same(@day.garments[number], @day.water, old @day.water)
    }

    @day.step()
    if @settings.is_gran_helping and gran.potter(edit @day) { @before_move = none }
    @unspent -= 1
  }
}

fn World.ease_poses(edit self, seconds: F32) {
  for number, edit pose in @poses {
    goal = if @inspection is some(inspection) and inspection.plan is some(plan) {
      inspection.findings[number].pose_in(plan.places[number])
    } else if @hand.carried() == number {
      @hand.pose_of(@day.garments[number])
    } else {
      staging.resting_pose(@day, number)
    }

    pose.ease_toward(goal, seconds)
  }
}
