// Runs the world, frame after frame. The views send it input, and never hold the world itself.
import browser
import gpu
import graphics
import ./controls { Input, Overlay }
import ./keeping
import ./rules/stars { Outcome }
import ./showing
import ./status { Status }
import ./world { World }

pub var has_gpu: Bool? = none
pub var shown: Status? = none

// Whether the latest day to be inspected was a new best.
pub var is_new_best = false

pub var overlay: Overlay? = none

var screen: HTMLCanvasElement? = none
var inputs: List<Input> = []

pub fn draw_on(canvas: HTMLCanvasElement) { @screen = canvas }

// The world hears of it at the next frame.
pub fn send(input: Input) { @inputs.push(input) }

pub fn open(overlay: Overlay) {
  @overlay = overlay
  if overlay.cancels_a_drag { send(:act(:cancel)) }
}

pub fn close_overlay() { @overlay = none }

// A browser may take its GPU away, as after a long sleep, and then have none for a while.
task find_gpu {
  loop {
    @has_gpu = await gpu.start()
    if @has_gpu == true {
      await gpu.lost()
      @has_gpu = none
    }

    await sleep(2s)
  }
}

// The world keeps nothing on the GPU, so if that goes, the day just waits for it to come back.
task run_world {
  run while @screen is some(canvas)

  keeping.catch_up()
  var world = World.new(keeping.known.opening_day())
  var last_frame = await Window.next_frame()
  loop {
    now = await Window.next_frame()

    // A hidden tab gets no frames, so the gap is limited.
    seconds = F32(min(now - last_frame, 250.0) / 1000.0)
    last_frame = now
    for input in replace(edit @inputs, []) { world.hear(input) }
    if @has_gpu != true { continue }
    graphics.resize_to_display(canvas)
    was_in_play = world.inspection is none
    if @overlay is none { world.advance(seconds) }
    if was_in_play and world.inspection is not none {
      @is_new_best = keeping.count(Outcome.of(world.day))
    }

    showing.draw(world, canvas)
    latest = Status.of(world)
    if @shown != latest { @shown = latest }
  }
}
