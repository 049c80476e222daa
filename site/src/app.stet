// The page: it steps the world 60 times a second, and draws it on each frame.
import browser
import gpu
import graphics
import ./draw/picture { Picture }
import ./roaster { Setup }
import ./world { World }

const step_ms = 1000.0 / F64(roaster.steps_a_second)

var screen: HTMLCanvasElement? = none
var has_gpu: Bool? = none
var setup = Setup.of(:fountain)
var world = World.new(1)

// A browser may take its GPU away, as after a long sleep, and then have none for a while.
task find_gpu {
  loop {
    @has_gpu = await gpu.start()
    if @has_gpu == true {
      await gpu.lost()
      @has_gpu = none
    }

    await sleep(2s)
  }
}

task play {
  run while @has_gpu == true and @screen is some(canvas)

  var shown = Picture()
  var last_frame = await Window.next_frame(), unspent = step_ms / 4.0
  loop {
    now = await Window.next_frame()

    // Steps are all the same length. A hidden tab gets no frames, so the gap is limited.
    unspent = min(unspent + now - last_frame, 4.25 * step_ms)
    last_frame = now
    while unspent >= step_ms {
      @world.step(@setup)
      unspent -= step_ms
    }

    graphics.resize_to_display(canvas)
    shown.draw(@world, @setup, canvas)
  }
}

view Page() {
  <main>
    <canvas
      role="img"
      aria-label="Coffee beans roasting on a jet of hot air."
      on.mount={@screen = element}
    ></canvas>
    if @has_gpu == false { <p>"This page needs WebGPU."</p> }
  </main>
}
