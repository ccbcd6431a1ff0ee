// The page: a canvas that the world is drawn on at each frame.
import browser
import gpu
import graphics
import ./world { World }

var screen: HTMLCanvasElement? = none
var has_gpu: Bool? = none

// A browser may take its GPU away, as after a long sleep, and then have none for a while.
task find_gpu {
  loop {
    @has_gpu = await gpu.start()
    if @has_gpu == true {
      await gpu.lost()
      @has_gpu = none
    }

    await sleep(2s)
  }
}

// The world keeps nothing on the GPU, so if that goes, the day just waits for it to come back.
task play {
  run while @screen is some(canvas)

  var world = World.new(:monday)
  var last_frame = await Window.next_frame()
  loop {
    now = await Window.next_frame()

    // A hidden tab gets no frames, so the gap is limited.
    seconds = F32(min(now - last_frame, 250.0) / 1000.0)
    last_frame = now
    if @has_gpu != true { continue }
    graphics.resize_to_display(canvas)
    world.step(seconds)
    world.draw(canvas)
  }
}

view Page() {
  <main>
    <canvas
      role="img"
      aria-label="A garden with two washing lines."
      on.mount={@screen = element}
    ></canvas>
    if @has_gpu == false { <p class="no-gpu">"This page needs WebGPU."</p> }
  </main>
}
