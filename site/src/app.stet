// The page: it steps the world 60 times for each second of age, and draws it on each frame.
import browser
import gpu
import graphics
import widgets/tooltips
import ./controls
import ./frames { BrowserFrames, Frames, next_frame }
import ./framing
import ./inbox
import ./landscape { Tally }
import ./moves { Target }
import ./pacer { Pacer }
import ./pointer
import ./scene { Cursor, Upload }
import ./tab_sync
import ./time_controls
import ./timeline { Timeline }
import ./world { World }

with Frames = BrowserFrames {}

var screen: HTMLCanvasElement? = none
var has_gpu: Bool? = none
var tally = Tally { standing: 0, loose: 0, departed: 0 }
var drawings = List<Int>()
var is_breezy = true

// A browser may take its GPU away, as after a long sleep, and then have none for a while.
task find_gpu {
  loop {
    @has_gpu = await gpu.start()
    if @has_gpu == true {
      await gpu.lost()
      @has_gpu = none
    }

    await sleep(2s)
  }
}

fn restock(edit time: Timeline) {
  if tab_sync.load() is some(shelf) { time.restock(shelf) }
}

// Takes each of the viewer's moves just as if it had had a frame to itself.
fn take_moves(edit time: Timeline) {
  var target = Target.open_block
  for entry in inbox.take_all() {
    // A tab can miss the news of another's drawing, so it always looks before it draws.
    if entry.move is :draw(_) or tab_sync.should_load { restock(edit time) }
    target = target.after(entry.move, time.now.world.shelf)
    if not target.allows(entry.move) { continue }

    time.respond(entry.move, is_paused: entry.is_paused)
    if entry.move is :draw(_) { tab_sync.save(time.now.world.shelf) }
  }
}

// Shows the world as it is now, in the controls and on the canvas.
fn show(time: Timeline, canvas: HTMLCanvasElement, edit upload: Upload?) {
  shown = time.now.world
  is_paused = time_controls.is_paused
  @is_breezy = time.now.is_breezy
  time_controls.show(time)
  if upload?.revision != shown.revision or upload?.is_paused != is_paused {
    upload = Upload.of(shown, is_paused)
    @tally = shown.land.tally()
  }

  graphics.resize_to_display(canvas, most_pixels: 2_500_000)
  cursor = pointer.at.map(at => Cursor { at, radius: controls.tool.radius })
  if upload is some(held) {
    scene.draw(canvas, framing.camera(), shown, time.storm(), held, cursor, controls.shows_load)
  }
}

// The world doesn't live on the GPU, so it waits unharmed while there is none.
task play {
  run while @screen is some(canvas)

  var time = Timeline(World.of(:arch)), upload: Upload? = none
  var pacer = Pacer(await Window.next_frame())
  loop {
    frame = await next_frame()
    if @has_gpu != true {
      inbox.drop_strokes()
      upload = none
      continue
    }

    pointer.repeat_stroke()
    take_moves(edit time)
    if tab_sync.should_load { restock(edit time) }
    @drawings = time.now.world.shelf.numbers()

    now = frame else continue
    for _ in 0..pacer.steps_for(now, time_controls.speed.factor, time_controls.is_paused) {
      time.step(controls.tool.draws, held: pointer.held_stroke())
    }

    show(time, canvas, edit upload)
  }
}

view Page() {
  <main class="dark" on.keydown={controls.press_key(event)}>
    <canvas
      role="application"
      tabindex="0"
      aria-label="A sandstone cliff in a desert, wearing into pillars and arches. Drag across it to use the chosen tool, or aim with the arrow keys and hold Space."
      on.mount={@screen = element}
      on.pointerdown={pointer.press(event)}
      on.pointermove={pointer.move(event)}
      on.pointerup={pointer.lift(event)}
      on.pointercancel={pointer.lift(event)}
      on.pointerleave={pointer.leave()}
      on.keydown={pointer.press_key(event)}
      on.keyup={if event.key == " " { pointer.lift_space() }}
      on.blur={pointer.lift_space()}
    ></canvas>
    if @has_gpu == false {
      <p class="no-gpu">"This page needs WebGPU."</p>
    } else {
      <controls.Header tally={@tally} drawings={@drawings} is_breezy={@is_breezy}/>
      <controls.Toolbar/>
    }
    <tooltips.Tooltips/>
  </main>
}
