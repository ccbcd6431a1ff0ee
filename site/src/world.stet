// A wash day as it's played: the rules' Day, the real time that passes, and the picture of it.
import browser
import graphics { Frame }
import shading { black }
import ./picture/land
import ./picture/lines
import ./picture/scene { Scene }
import ./rules/day { Day }
import ./rules/week { Weekday }

// At the usual speed, an hour passes in half a minute.
const ticks_per_second: F32 = 12

// `unspent` is the part of a tick that has passed since the last one.
pub type World { pub readonly day: Day, unspent: F32 = 0, time: F64 = 0, travel: F64 = 0 }

pub fn World.new(weekday: Weekday) -> World { World { day: Day.new(weekday, weekday.washing()) } }

pub fn World.step(edit self, seconds: F32) {
  @time += seconds
  @travel += @day.weather().wind * seconds * 14
  @unspent += seconds * ticks_per_second
  while @unspent >= 1 {
    @day.step()
    @unspent -= 1
  }
}

pub fn World.draw(self, canvas: HTMLCanvasElement) {
  frame = Frame.new(canvas)
  view = scene.view_for(F32(frame.width) / F32(frame.height))
  now = Scene {
    view,
    pixel: view.size.y / F32(frame.height),
    weather: @day.weather(@unspent),
    time: F32(@time),
    travel: F32(@travel),
  }

  frame.render_to_screen(black, (edit pass) => {
    pass.camera = view
    pass.fill(pixel => land.color_at(now, pixel.position_2d()))
    lines.draw(edit pass, now)
  })
}
