// Waits for the browser's frames.
import browser

// Gives the time of the next frame, in milliseconds. It's a port so that a test can do several
// things between two frames, as a person can on a slow device.
pub port Frames {
  next() within forever -> F64
}

pub data BrowserFrames {}

pub BrowserFrames is Frames {
  fn next(self) -> Frames.next { :ok(await Window.next_frame()) }
}

// It's none if the page is hidden or closed first, since there may then be no next frame.
pub fn next_frame() -> F64? {
  await race(
    () => {
      :ok(now) = await Frames.next() else panic("the frames have stopped")
      some(now)
    },
    () => {
      await Window.wait_for(["pagehide", "visibilitychange"])
      none
    },
  )
}
