// The page: a canvas that fills the window, and passes the pointer to the world.
import browser
import shading { Vec2, vec2 }
import widgets/shortcuts
import widgets/tooltips { Tooltips }
import ./picture/scene
import ./play
import ./views/help { Help }
import ./views/inspection { Verdicts }
import ./views/lawn_card { LawnCard }
import ./views/top_bar { TopBar }
import ./views/week_board { WeekBoard }

fn canvas_size(event: PointerEvent) -> Vec2 {
  vec2(F32(max(event.width, 1.0)), F32(max(event.height, 1.0)))
}

fn in_garden(event: PointerEvent) -> Vec2 {
  scene.in_garden(vec2(F32(event.x), F32(event.y)), canvas_size(event))
}

view Page() {
  var listener = shortcuts.Listener()

  <main
    class="light"
    on.keydown={
      shortcut = @listener.press(event, help.keys) else return
      if event.repeat and not shortcut.repeats() { return }
      match shortcut {
        :send(input) => play.send(input)
        :open(overlay) => play.open(overlay)
      }
    }
  >
    <Garden/>
    if play.has_gpu == false {
      <p class="no-gpu">"This page needs WebGPU."</p>
    } else if play.shown is some(status) {
      <TopBar status={status}/>
      if status.findings is some(findings) {
        <Verdicts findings={findings} count={status.garments}/>
      }
      <LawnCard status={status}/>
    }
    if play.overlay == :help { <Help on.close={play.close_overlay()}/> }
    if play.overlay == :week { <WeekBoard on.close={play.close_overlay()}/> }
    <Tooltips/>
  </main>
}

view Garden() {
  // Only one pointer holds the washing at a time, so a second finger can't snatch it.
  var pressed: Int? = none

  <canvas
    class.can-grab={play.shown?.is_over_garment == true}
    class.is-pressed={@pressed is not none}
    role="img"
    aria-label="Washing on two lines in a windy garden. Press N to choose a garment, and see How to play for the other keys."
    on.mount={play.draw_on(element)}
    on.pointerdown={
      if @pressed is none and event.button == 0 {
        @pressed = event.id
        play.send(:act(:press(in_garden(event), scene.pixel_size(canvas_size(event)))))
      }
    }
    on.pointermove={
      if (@pressed else event.id) == event.id { play.send(:act(:point(in_garden(event)))) }
    }
    on.pointerup={
      if @pressed == event.id {
        @pressed = none
        play.send(:act(:release))
      }
    }
    on.pointercancel={
      if @pressed == event.id {
        @pressed = none
        play.send(:act(:cancel))
      }
    }
  ></canvas>
}
