// The player's hand, which picks garments up, carries them and lets them go. Points are in the
// garden's units.
import shading { Vec2, vec2 }
import ./picture/pose { Pose }
import ./rules/day { Day }
import ./rules/garden { Line }
import ./rules/garment { Garment, Place }

// A press is a tap until it has moved both this far in the garden and this far on the screen.
const tap_radius: F32 = 1.5
const tap_pixels: F32 = 10.5

// Below this, a garment is dropped in a basket and not pegged.
const basket_level: F32 = 63

// `offset` leads from the hand to the middle of the garment's top edge. `slack` is how far the
// hand can go from `pressed_at` without lifting it.
pub data Grip {
  number: Size,
  from: Place,
  pressed_at: Vec2,
  slack: F32,
  offset: Vec2,
  is_lifted: Bool = false,
}

pub type Hand { pub readonly at: Vec2 = Vec2.zero(), grip: Grip? = none }

pub fn Hand.new() -> Hand { Hand {} }

// The garment that's being pressed or dragged, if any.
pub fn Hand.held(self) -> Size? { @grip?.number }

// The garment that has been taken off its line or out of its basket, if any.
pub fn Hand.carried(self) -> Size? {
  grip = try @grip
  if grip.is_lifted { grip.number } else { none }
}

// To the rules, a garment that's being carried is in the basket, so it doesn't dry.
pub spec fn Hand.agrees_with(self, day: Day) -> Bool {
  if @carried() is some(number) {
    number < day.garments.size and day.garments[number].place == :basket
  }
}

pub fn Hand.grasp(edit self, day: Day, number: Size, pose: Pose, pixel: F32) {
  garment = day.garments[number]
  offset = if garment.is_hung() { pose.at - @at } else { vec2(0, -3) }
  slack = max(tap_radius, tap_pixels * pixel)
  @grip = Grip { number, from: garment.place, pressed_at: @at, slack, offset }
}

pub fn Hand.move(edit self, edit day: Day, to: Vec2) {
  claim if old @agrees_with(day) { @agrees_with(day) }

  @at = to
  if @is_pulling() { @lift(edit day) }
}

// Whether a press has gone too far to be a tap.
pub fn Hand.is_pulling(self) -> Bool {
  @grip is some(grip) and (@at - grip.pressed_at).length() > grip.slack
}

// A ticked garment can be pressed, but it doesn't come out of its basket.
fn Hand.lift(edit self, edit day: Day) {
  if edit @grip is some(grip) and not grip.is_lifted and not day.garments[grip.number].is_ticked {
    // Gran may have moved it since it was pressed.
    grip.from = day.garments[grip.number].place
    grip.is_lifted = true
    day.move(grip.number, :basket)
  }
}

// The grip slides in or out with the cloth, so that the garment stays under the hand.
pub fn Hand.fold(edit self, edit day: Day) {
  @lift(edit day)
  if edit @grip is some(grip) {
    was = day.garments[grip.number].fold
    day.fold(grip.number, was.next())
    grip.offset.x *= F32(was.panels) / F32(was.next().panels)
  }
}

// Returns the garment that was tapped, if this press was only a tap.
pub fn Hand.release(edit self, edit day: Day) -> Size? {
  grip = try @grip
  if grip.is_lifted {
    day.move(grip.number, @destination(day.garments[grip.number]))
  }

  @grip = none
  if grip.is_lifted { none } else { grip.number }
}

pub fn Hand.put_back(edit self, edit day: Day) {
  if @grip.take() is some(grip) and grip.is_lifted { day.move(grip.number, grip.from) }
}

// For when the garment is being put somewhere by other means.
pub fn Hand.let_go(edit self) { @grip = none }

fn Hand.top_of_garment(self) -> Vec2 { @at + (@grip?.offset else Vec2.zero()) }

// Where the garment would go if it were let go now.
pub fn Hand.destination(self, carried: Garment) -> Place {
  if @at.y > basket_level {
    return if @at.x < garden.width / 2 { :basket } else { :brought_in }
  }

  top = @top_of_garment()
  line = if top.y < F32(Line.high.y + Line.low.y) / 2 + 3 { Line.high } else { Line.low }
  left = (top.x - F32(carried.span()) / 2).round().to_int_clamped(0, garden.width)
  garment.fitted(:hung(line, left), carried.span())
}

// A garment shrinks over a basket, to show that it will go in.
pub fn Hand.pose_of(self, carried: Garment) -> Pose {
  pose = Pose.of(carried.item.kind, carried.fold, @top_of_garment())
  if @at.y > basket_level { Pose { ..pose, at: @at - vec2(0, 4), scale: 0.55 } } else { pose }
}
