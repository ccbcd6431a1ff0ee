// A wash day as it's played: the rules' Day, the real time that passes, and the picture of it.
import browser
import graphics { Frame }
import ./picture/cloth { Cloth }
import ./picture/fabric { Fabric }
import ./picture/picture
import ./picture/pose { Pose }
import ./picture/scene { Scene }
import ./picture/staging
import ./rules/day { Day }
import ./rules/garment { Place }
import ./rules/shapes { Kind }
import ./rules/week { Weekday }

// At the usual speed, an hour passes in half a minute.
const ticks_per_second: F32 = 12

// `unspent` is the part of a tick that has passed since the last one.
pub type World {
  pub readonly day: Day,
  poses: List<Pose>,
  unspent: F32 = 0,
  time: F64 = 0,
  travel: F64 = 0,
}

pub fn World.new(weekday: Weekday) -> World {
  var day = Day.new(weekday, weekday.washing())
  make_a_start(edit day)
  World {
    day,
    poses: List.filled_by(day.garments.size, number => staging.resting_pose(day, number)),
  }
}

// The day opens with one garment of each kind already out.
fn make_a_start(edit day: Day) {
  openers: List<(Kind, Place)> = [
    (:jeans, :hung(:high, 19)),
    (:shirt, :hung(:high, 35)),
    (:sheet, :hung(:high, 57)),
    (:towel, :hung(:low, 24)),
    (:dress, :hung(:low, 40)),
    (:sock, :hung(:low, 62)),
  ]
  for (kind, place) in openers {
    if day.garments.find_where(garment => garment.item.kind == kind) is some(number) {
      day.move(number, place)
    }
  }
}

pub fn World.step(edit self, seconds: F32) {
  @time += seconds
  @travel += @day.weather().wind * seconds * 14
  @unspent += seconds * ticks_per_second
  while @unspent >= 1 {
    @day.step()
    @unspent -= 1
  }

  for number, edit pose in @poses {
    pose.ease_toward(staging.resting_pose(@day, number), seconds)
  }
}

pub fn World.draw(self, canvas: HTMLCanvasElement) {
  frame = Frame.new(canvas)
  view = scene.view_for(F32(frame.width) / F32(frame.height))
  now = Scene {
    view,
    pixel: view.size.y / F32(frame.height),
    weather: @day.weather(@unspent),
    time: F32(@time),
    travel: F32(@travel),
  }

  picture.draw(frame, now, @day, @back_to_front().map(number => @cloth(number)))
}

// The garments on the lines are behind those in the baskets.
fn World.back_to_front(self) -> List<Size> {
  hung = @day.order.reversed().filter(number => @day.garments[number].is_hung())
  hung + @day.order.sorted().filter(number => not @day.garments[number].is_hung())
}

fn World.cloth(self, number: Size) -> Cloth {
  Cloth { number: F32(number), fabric: Fabric.of(@day.garments[number].item), pose: @poses[number] }
}
