// A wash day as it's played: the rules' Day, the real time that passes, and the picture of it.
import browser
import graphics { Frame }
import shading { Vec2 }
import ./hand { Hand }
import ./handling { Handling }
import ./picture/cloth { Cloth }
import ./picture/fabric { Fabric }
import ./picture/picture { Carrying, Cast }
import ./picture/pose { Pose }
import ./picture/scene { Scene }
import ./picture/staging
import ./rules/day { Day }
import ./rules/garment { Place }
import ./rules/gran
import ./rules/shapes { Kind }
import ./rules/week { Weekday }

// At the usual speed, an hour passes in half a minute.
const ticks_per_second: F32 = 12

// Points are in the garden's units.
pub type Input = point(Vec2) | press(Vec2) | release | cancel | command(Command)

pub type Command = gran | pause | hurry | show_water | choose_next | handle(Handling)

// Gran helps until the player picks something up, so that there's something to watch.
pub data Settings {
  is_gran_helping: Bool = true,
  is_paused: Bool = false,
  is_hurrying: Bool = false,
  shows_water: Bool = false,
}

fn Settings.speed(self) -> F32 {
  if @is_paused { 0 } else if @is_hurrying { 5 } else { 1 }
}

// `chosen` is the garment that was last touched. `unspent` is the part of a tick that has passed
// since the last one.
pub type World {
  pub readonly day: Day,
  pub readonly settings: Settings,
  poses: List<Pose>,
  hand: Hand = Hand(),
  pub readonly chosen: Size? = none,
  unspent: F32 = 0,
  time: F64 = 0,
  travel: F64 = 0,
}

pub fn World.new(weekday: Weekday, settings: Settings = Settings {}) -> World {
  var day = Day.new(weekday, weekday.washing())
  make_a_start(edit day)
  World {
    day,
    settings,
    poses: List.filled_by(day.garments.size, number => staging.resting_pose(day, number)),
  }
}

// The day opens with one garment of each kind already out.
fn make_a_start(edit day: Day) {
  openers: List<(Kind, Place)> = [
    (:jeans, :hung(:high, 19)),
    (:shirt, :hung(:high, 35)),
    (:sheet, :hung(:high, 57)),
    (:towel, :hung(:low, 24)),
    (:dress, :hung(:low, 40)),
    (:sock, :hung(:low, 62)),
  ]
  for (kind, place) in openers {
    if day.garments.find_where(garment => garment.item.kind == kind) is some(number) {
      day.move(number, place)
    }
  }
}

pub fn World.hear(edit self, input: Input) {
  match input {
    :point(at) => @hand.move(edit @day, at)
    :press(at) => @press(at)
    :release => @release()
    :cancel => @hand.put_back(edit @day)
    :command(command) => @obey(command)
  }

  if @hand.carried() is not none { @settings.is_gran_helping = false }
}

fn World.obey(edit self, command: Command) {
  match command {
    :gran => @settings.is_gran_helping = not @settings.is_gran_helping
    :pause => @settings.is_paused = not @settings.is_paused
    :hurry => @settings.is_hurrying = not @settings.is_hurrying
    :show_water => @settings.shows_water = not @settings.shows_water
    :choose_next => @chosen = ((@chosen else -1) + 1) % @day.garments.size
    :handle(how) => @handle_chosen(how)
  }
}

fn World.handle_chosen(edit self, how: Handling) {
  number = @chosen else return
  @hand.put_back(edit @day)
  handling.handle(edit @day, number, how)
  @settings.is_gran_helping = false
}

fn World.press(edit self, at: Vec2) {
  @hand.move(edit @day, at)
  if @garment_at(at) is some(number) {
    @hand.grasp(@day, number, @poses[number])
  } else {
    @chosen = none
  }
}

// The first tap chooses a garment, and each one after that folds it.
fn World.release(edit self) {
  carried = @hand.carried()
  tapped = @hand.release(edit @day)
  if tapped is not none and tapped == @chosen { @handle_chosen(:fold) }
  @chosen = if carried is none { tapped } else { carried }
}

// A near miss counts too, but only if nothing is right under the point.
fn World.garment_at(self, at: Vec2) -> Size? {
  order = @back_to_front()
  if order.last_where(number => @cloth(number).distance_to(at) < 0.3) is some(number) {
    return number
  }

  nearest = try order.min_by(number => @cloth(number).distance_to(at))
  if @cloth(nearest).distance_to(at) < 2.5 { nearest } else { none }
}

pub fn World.step(edit self, seconds: F32) {
  @pass_time(seconds)
  @ease_poses(seconds)
}

// When the day is hurried, the cloth and the mist only move a little faster, or they'd be a blur.
fn World.pass_time(edit self, seconds: F32) {
  shown = seconds * min(@settings.speed(), 1.8)
  @time += shown
  @travel += @day.weather().wind * shown * 14
  @unspent += seconds * @settings.speed() * ticks_per_second
  while @unspent >= 1 {
    @day.step()
    if @settings.is_gran_helping { gran.potter(edit @day) }
    @unspent -= 1
  }
}

fn World.ease_poses(edit self, seconds: F32) {
  for number, edit pose in @poses {
    goal = if @hand.carried() == number {
      @hand.pose_of(@day.garments[number])
    } else {
      staging.resting_pose(@day, number)
    }

    pose.ease_toward(goal, seconds)
  }
}

pub fn World.draw(self, canvas: HTMLCanvasElement) {
  frame = Frame.new(canvas)
  view = scene.view_for(F32(frame.width) / F32(frame.height))
  now = Scene {
    view,
    pixel: view.size.y / F32(frame.height),
    weather: @day.weather(@unspent),
    time: F32(@time),
    travel: F32(@travel),
  }

  cloths = @back_to_front().map(number => @cloth(number))
  picture.draw(frame, now, @day, Cast {
    cloths,
    carrying: @carrying(),
    shows_water: @settings.shows_water,
  })
}

fn World.carrying(self) -> Carrying? {
  number = try @hand.carried()
  Carrying { cloth: @cloth(number), destination: @hand.destination(@day.garments[number]) }
}

// The garments that are at rest. Those on the lines are behind those in the baskets.
fn World.back_to_front(self) -> List<Size> {
  hung = @day.order.reversed().filter(number => @day.garments[number].is_hung())
  in_baskets = @day.order.sorted().filter(number => not @day.garments[number].is_hung())
  hung + in_baskets.filter(number => @hand.carried() != number)
}

fn World.cloth(self, number: Size) -> Cloth {
  Cloth {
    number: F32(number),
    fabric: Fabric.of(@day.garments[number].item),
    pose: @poses[number],
    is_chosen: @chosen == number,
    is_dry: @day.is_dry(number),
    shows_water: @settings.shows_water,
  }
}
