// The page: it steps the world 60 times a second, and draws it on each frame.
import browser
import gpu
import graphics
import ./designs { Design }
import ./scene
import ./surface { Surface }
import ./world { World }

const step_seconds = F64(world.step_seconds)

var screen: HTMLCanvasElement? = none
var has_gpu: Bool? = none

// A browser may take its GPU away, as after a long sleep, and then have none for a while.
task find_gpu {
  loop {
    @has_gpu = await gpu.start()
    if @has_gpu == true {
      await gpu.lost()
      @has_gpu = none
    }

    await sleep(2s)
  }
}

// The world doesn't live on the GPU, so it waits unharmed while there is none.
task play {
  run while @screen is some(canvas)

  var cliff = World(Design.arch.block(0)), uploaded: (Int, Surface)? = none
  var last_frame = await Window.next_frame(), unspent = step_seconds / 4
  loop {
    now = await Window.next_frame()
    seconds = (now - replace(edit last_frame, now)) / 1000
    if @has_gpu != true {
      uploaded = none
      continue
    }

    // Steps are all the same length. A hidden tab gets no frames, so the gap is limited.
    unspent = min(unspent + seconds, 4.25 * step_seconds)
    while unspent >= step_seconds {
      cliff.step()
      unspent -= step_seconds
    }

    if uploaded?.0 != cliff.revision { uploaded = (cliff.revision, Surface.of(cliff.land)) }
    graphics.resize_to_display(canvas, most_pixels: 2_500_000)
    if uploaded is some((_, rock)) { scene.draw(canvas, cliff, rock) }
  }
}

view Page() {
  <main>
    <canvas
      role="img"
      aria-label="A sandstone cliff in a desert"
      on.mount={@screen = element}
    ></canvas>
    if @has_gpu == false { <p>"This page needs WebGPU."</p> }
  </main>
}
