// A wash day as it's played: the rules' Day, the real time that passes, and the picture of it.
import browser
import graphics { Frame }
import shading { vec2 }
import ./picture/cloth { Cloth }
import ./picture/fabric { Fabric }
import ./picture/picture
import ./picture/pose { Pose }
import ./picture/scene { Scene }
import ./rules/day { Day }
import ./rules/garment { Place }
import ./rules/shapes { Kind }
import ./rules/week { Weekday }

// At the usual speed, an hour passes in half a minute.
const ticks_per_second: F32 = 12

// `unspent` is the part of a tick that has passed since the last one.
pub type World { pub readonly day: Day, unspent: F32 = 0, time: F64 = 0, travel: F64 = 0 }

pub fn World.new(weekday: Weekday) -> World {
  var day = Day.new(weekday, weekday.washing())
  make_a_start(edit day)
  World { day }
}

// The day opens with one garment of each kind already out.
fn make_a_start(edit day: Day) {
  openers: List<(Kind, Place)> = [
    (:jeans, :hung(:high, 19)),
    (:shirt, :hung(:high, 35)),
    (:sheet, :hung(:high, 57)),
    (:towel, :hung(:low, 24)),
    (:dress, :hung(:low, 40)),
    (:sock, :hung(:low, 62)),
  ]
  for (kind, place) in openers {
    if day.garments.find_where(garment => garment.item.kind == kind) is some(number) {
      day.move(number, place)
    }
  }
}

pub fn World.step(edit self, seconds: F32) {
  @time += seconds
  @travel += @day.weather().wind * seconds * 14
  @unspent += seconds * ticks_per_second
  while @unspent >= 1 {
    @day.step()
    @unspent -= 1
  }
}

pub fn World.draw(self, canvas: HTMLCanvasElement) {
  frame = Frame.new(canvas)
  view = scene.view_for(F32(frame.width) / F32(frame.height))
  now = Scene {
    view,
    pixel: view.size.y / F32(frame.height),
    weather: @day.weather(@unspent),
    time: F32(@time),
    travel: F32(@travel),
  }

  picture.draw(frame, now, @day, @cloths())
}

// What's on the lines, from back to front.
fn World.cloths(self) -> List<Cloth> {
  @day.order.reversed().filter_map(number => {
    garment = @day.garments[number]
    :hung(line, left) = garment.place else return none
    pose = Pose.of(garment, vec2(F32(left) + F32(garment.span()) / 2, F32(line.y)))
    Cloth {
      number: F32(number),
      fabric: Fabric.of(garment.item),
      pose: Pose { ..pose, hanging: 1 },
    }
  })
}
