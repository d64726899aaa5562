# Reviews

## 2027-01-09, of 64dfd50
Three bugs were seen. Places are in the world's cells, as (across, up).

### 1. On a slow device, a stroke made just after picking a block changes the one before
- **Input.** Have two drawings, with Erase picked. Drawing 3 is open and fresh, and is a tower of Stone from (128, 0) to (128, 60). Pick Drawing 1 from New block, and click at (128, 20) before the next frame. I used the built page in Chromium at 1280 by 720, where the software GPU gave a frame every 0.7 s, and left 0.4 s between the two clicks.
- **Right answer.** Drawing 3 stays as it was, since the viewer had left it. README.md says "Only your strokes on a drawing change it" and "What's done between two frames is taken in order."
- **What it did.** Drawing 1 appeared, untouched. The stored Drawing 3 went from 18,644 grains to 16,632, out of sight and with no way back. It lost grains in three tries out of three.
- **Again does the same.** Pause the Arch at 0:03, pick Stone, click Again, and dab at (10, 40) 0.4 s later. The whole Arch should be back, with 216,754 grains standing. The page kept the weathered remains as Drawing 1, with 204,022 standing and the dab, so Again restored nothing.
- **Two more,** in a test's tab with its frames held. Bare ground and then a dab of Stone gave empty ground, and a Drawing 1 made of the Arch. Hoodoos and then Again gave the Arch, and the Hoodoos never came.

### 2. A kept drawing is deleted to make way for one that was never stored
- **Input.** Make ten drawings, and then fill the site's `localStorage` to its real quota with another key. On Bare ground, dab Stone at (128, 40), which is Drawing 11 and brings up "Not saved". Erase it to nothing, and reload.
- **Right answer.** Drawings 10 to 1 are listed, as they are after a reload with no erasing. README.md says "a kept drawing is never pushed out for one that was refused."
- **What it did.** Only 10 to 2 are listed. Drawing 1 was still stored after the dab, and was gone after the erasing. A test's `set_storage_full` doesn't show this, so it needs a real browser.

### 3. A drawing's 0:00 has the wrong Breeze if that was switched during a pause (minor)
- **Input.** Pause, pick Bare ground, and dab Stone at (128, 4). Switch Breeze off, pick Wind, and play for three seconds. Go back to 0:00.
- **Right answer.** Breeze is off. README.md says that a drawn block's 0:00 is "the moment when the weather starts on it, with the sky and the Breeze switch as they were then", and that "The weather doesn't start while it's paused".
- **What it did.** Breeze is on at 0:00, though it was off for all of the block's life. README.md's other rule, that a second comes back as it was before anything done there, points this way, so the owner may prefer to change the words.

### For the owner to decide
- While the browser refuses an eleventh drawing, the oldest kept one is missing from New block until a reload, and the reload loses the eleventh.
- Wind is the tool at the start, so one click on the picture during a replay throws away all that came later, with no warning or way back. README.md says so.
- At 568 by 320 the time controls cover the lowest 30 or so cells, which is where Sweep uncovers the feet. At 667 by 331 they're clear. At 480 by 320 and 500 by 400, one control runs off the screen.
- Rock that should break waited up to 16 rounds (1.3 s) for its loads in a maze of chisel cuts, where README.md says a second. In the second after a cut through a ready-made block, a load was up to 14 grains' weights from the settled one. Neither seems likely to hurt.

### Tried, with nothing found
- **Without the page:** 120 blocks each of five ready-made designs start whole, and stay so for four calm rounds. In 40 random sessions of drawing, weather, cuts, sweeps and going back, the grains added up, nothing panicked, and no boulder or flying grain was left after 70 calm seconds. The loads settled in 48 mazes of cuts and cracks that fill the grid.
- **In a test's tab:** after three random sessions of weather, cuts, sweeps and Breeze, each second that was revisited had the same ledger, and so did the end. No controls overlap at 24 window sizes.
- **In the built page:** P with nothing focused, S, capital S and Ctrl+S, sweeping twice in the past, a drag on the timeline while playing, a stroke that ends over a button, and two tabs that draw at once.
- **Not tried:** a real GPU, a real phone and its memory, and a crash of the browser.
