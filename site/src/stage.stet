// The canvas. It steps the world 60 times a second, and draws it on each frame.
import browser
import gpu
import graphics
import shading { vec2 }
import ./bench
import ./chamber { Position }
import ./cursor
import ./draw/picture { Picture }
import ./labels { Fit }
import ./layout
import ./overlay { Overlay }
import ./player
import ./roaster
import ./session
import ./sound

const step_ms = 1000.0 / F64(roaster.steps_a_second)
const fast_pace = 3.0

// A hidden tab gets no frames, and a slow machine can't catch up, so a frame has only so many
// steps.
const most_steps = 6.25

var screen: HTMLCanvasElement? = none
var has_gpu: Bool? = none
var label_fit = Fit.of_stage(680.0, 800.0)

// A browser may take its GPU away, as after a long sleep, and then have none for a while.
task find_gpu {
  loop {
    @has_gpu = await gpu.start()
    if @has_gpu == true {
      await gpu.lost()
      @has_gpu = none
    }

    await sleep(2s)
  }
}

task play {
  run while @has_gpu == true and @screen is some(canvas)

  var picture = Picture()
  var last_frame = await Window.next_frame(), steps_due = 0.25
  loop {
    now = await Window.next_frame()
    pace = if session.is_paused { 0.0 } else if session.is_fast { fast_pace } else { 1.0 }
    steps_due = min(steps_due + (now - last_frame) / step_ms * pace, most_steps)
    last_frame = now
    cracks = session.world.puffs.cracks
    while steps_due >= 1.0 {
      session.step()
      steps_due -= 1.0
    }

    sound.crackle(session.world.puffs.cracks - cracks)
    graphics.resize_to_display(canvas)
    @label_fit = Fit.of_stage(F64(canvas.client_width), F64(canvas.client_height))
    picture.draw(session.world, player.setup, canvas)
  }
}

fn place_of(event: PointerEvent) -> Position {
  camera = layout.camera(F32(event.width), F32(event.height))
  uv = vec2(F32(event.x / max(event.width, 1.0)), F32(event.y / max(event.height, 1.0)))
  (camera.top_left + uv * camera.size).to_f64()
}

pub view Stage() {
  <div class="stage">
    <canvas
      role="application"
      tabindex="0"
      aria-label="Coffee beans roasting on jets of hot air, above a tray."
      on.mount={@screen = element}
      on.pointerdown={
        cursor.hide()
        if event.button == 0 { bench.press(:pointer(event.id), place_of(event)) }
      }
      on.pointermove={bench.move(:pointer(event.id), place_of(event))}
      on.pointerup={bench.release(:pointer(event.id))}
      on.pointercancel={bench.release(:pointer(event.id))}
      on.pointerleave={bench.leave()}
      on.keydown={cursor.press_key(event)}
      on.keyup={if event.key == "Tab" { cursor.show() }}
      on.blur={cursor.hide()}
    ></canvas>
    <Overlay fit={@label_fit}/>
    if @has_gpu == false { <p class="alert">"This page needs WebGPU."</p> }
  </div>
}
