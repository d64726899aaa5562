# Reviews
Bugs 1, 2, 4 and 5 are fixed, and so are the controls on a small phone. The owner has kept bug 3 as it is, and README.md says so.

## 2027-01-09, of 64dfd50
Three bugs were seen. Places are in the world's cells, as (across, up).

### 1. On a slow device, a stroke made just after picking a block changes the one before
- **Input.** Have two drawings, with Erase picked. Drawing 3 is open and fresh, and is a tower of Stone from (128, 0) to (128, 60). Pick Drawing 1 from New block, and click at (128, 20) before the next frame. I used the built page in Chromium at 1280 by 720, where the software GPU gave a frame every 0.7 s, and left 0.4 s between the two clicks.
- **Right answer.** Drawing 3 stays as it was, since the viewer had left it. README.md says "Only your strokes on a drawing change it" and "What's done between two frames is taken in order."
- **What it did.** Drawing 1 appeared, untouched. The stored Drawing 3 went from 18,644 grains to 16,632, out of sight and with no way back. It lost grains in three tries out of three.
- **Again does the same.** Pause the Arch at 0:03, pick Stone, click Again, and dab at (10, 40) 0.4 s later. The whole Arch should be back, with 216,754 grains standing. The page kept the weathered remains as Drawing 1, with 204,022 standing and the dab, so Again restored nothing.
- **Two more,** in a test's tab with its frames held. Bare ground and then a dab of Stone gave empty ground, and a Drawing 1 made of the Arch. Hoodoos and then Again gave the Arch, and the Hoodoos never came.

### 2. A kept drawing is deleted to make way for one that was never stored
- **Input.** Make ten drawings, and then fill the site's `localStorage` to its real quota with another key. On Bare ground, dab Stone at (128, 40), which is Drawing 11 and brings up "Not saved". Erase it to nothing, and reload.
- **Right answer.** Drawings 10 to 1 are listed, as they are after a reload with no erasing. README.md says "a kept drawing is never pushed out for one that was refused."
- **What it did.** Only 10 to 2 are listed. Drawing 1 was still stored after the dab, and was gone after the erasing. A test's `set_storage_full` doesn't show this, so it needs a real browser.

### 3. A drawing's 0:00 has the wrong Breeze if that was switched during a pause (minor)
- **Input.** Pause, pick Bare ground, and dab Stone at (128, 4). Switch Breeze off, pick Wind, and play for three seconds. Go back to 0:00.
- **Right answer.** Breeze is off. README.md says that a drawn block's 0:00 is "the moment when the weather starts on it, with the sky and the Breeze switch as they were then", and that "The weather doesn't start while it's paused".
- **What it did.** Breeze is on at 0:00, though it was off for all of the block's life. README.md's other rule, that a second comes back as it was before anything done there, points this way, so the owner may prefer to change the words.

### For the owner to decide
- While the browser refuses an eleventh drawing, the oldest kept one is missing from New block until a reload, and the reload loses the eleventh.
- Wind is the tool at the start, so one click on the picture during a replay throws away all that came later, with no warning or way back. README.md says so.
- At 568 by 320 the time controls cover the lowest 30 or so cells, which is where Sweep uncovers the feet. At 667 by 331 they're clear. At 480 by 320 and 500 by 400, one control runs off the screen.
- Rock that should break waited up to 16 rounds (1.3 s) for its loads in a maze of chisel cuts, where README.md says a second. In the second after a cut through a ready-made block, a load was up to 14 grains' weights from the settled one. Neither seems likely to hurt.

### Tried, with nothing found
- **Without the page:** 120 blocks each of five ready-made designs start whole, and stay so for four calm rounds. In 40 random sessions of drawing, weather, cuts, sweeps and going back, the grains added up, nothing panicked, and no boulder or flying grain was left after 70 calm seconds. The loads settled in 48 mazes of cuts and cracks that fill the grid.
- **In a test's tab:** after three random sessions of weather, cuts, sweeps and Breeze, each second that was revisited had the same ledger, and so did the end. No controls overlap at 24 window sizes.
- **In the built page:** P with nothing focused, S, capital S and Ctrl+S, sweeping twice in the past, a drag on the timeline while playing, a stroke that ends over a button, and two tabs that draw at once.
- **Not tried:** a real GPU, a real phone and its memory, and a crash of the browser.

## 2027-01-09, second review, of 4782591
Two more bugs were seen, both in the built page in Chromium. The code hasn't changed, so the three above are still open.

### 4. A leg that hangs in midair keeps an arch from toppling
- **Input.** Switch Breeze off. On Bare ground, drag Stone through (120, 0), (120, 30), (150, 30) and (150, 0), which is an arch of 24,478 grains. Chisel through its left leg from (106, 4) to (133, 4). Then notch its right leg from (136, 12) to (150, 12), which leaves a neck of about 8 cells at that leg's outer edge.
- **Right answer.** The neck snaps, since nearly all of the arch is off to one side of it. README.md says that "rock that leans or reaches too far snaps", and SPEC.md that one careless notch can bring a span down. The program itself brings down a lighter arch on a thicker neck. Make the first cut at a height of 14 and stop the notch at (146, 12), and Standing falls to 6,073.
- **What it did.** Nothing fell, and 21,784 grains still stood 30 seconds later, with clear air under the left leg. Trimming the tip of that hanging leg, from (106, 8) to (133, 8), then brought it all down to 3,010. So taking weight off the overhang is what topples it. Without the page, three more arches, wider or taller, also stood with the low cut on necks that snapped with the high one.

### 5. When storage is full, erasing a drawing makes no room, and the erased one comes back (minor)
- **Input.** On Bare ground, dab Stone at (128, 5), which is Drawing 1. Fill the site's `localStorage` to within 1,000 characters of its real quota with another key. On Bare ground, dab at (60, 5), which is Drawing 2 and brings up "Not saved". Pick Drawing 1 and erase it to nothing. Pick Drawing 2, dab Stone at (60, 15), and reload.
- **Right answer.** Only Drawing 2 is listed, with 5,533 grains. README.md says that a drawing "that's erased to nothing leaves the list", and that the page "tries again with each stroke". There's room for it, since that's just what happens if the erasing comes before Drawing 2 is begun.
- **What it did.** "Not saved" stayed up. After the reload Drawing 2 was gone, and Drawing 1 was listed again, as the last 20 grains that the eraser had taken. So the viewer who gives up one drawing to save another loses both. It happened in three tries out of three, one of them with a third drawing kept. Bug 2 has the same setting and the opposite fault, so try each one's cure on the other.

### For the owner to decide
- The Plain block is never swapped, though README.md says that a sandstorm follows a ready-made block and makes no exception. It had worn flat by 9:00, and the desert was still empty at 25:00. The code means this, so it may be the words that should change.
- If a drawing is refused and another tab then takes its number, it's never stored, even once there's room. That tab goes on saying "Not saved", and lists its own drawing in place of the other tab's.

### Tried, with nothing found
The built page ran with its draw calls skipped except for pictures, so its frames came far faster than in the last review.
- **Keeping drawings:** killing the browser 0.3, 2 and 8 seconds after a stroke, and a second after erasing a drawing. No stroke was lost, and no number was used again. Also storage that's blocked altogether, and leaving the page and coming Back after another tab had drawn.
- **The GPU:** destroying its device and crashing its process, twice each, a hidden canvas, and windows from 1 by 1 to 9,000 by 40. The world went on each time.
- **Input:** both mouse buttons at once, two fingers, a canceled touch, turning the phone during a stroke, a click or tap on the picture to close New block, and the shortcuts, Page Up and Page Down with the slider focused.
- **Time:** after rain, wind, a collapse and a sweep, two moments that were revisited were the same pixel for pixel. Replaying a minute of chiseling from one pause held up a frame for 0.4 s. No listeners or elements gathered in 75 seconds of frames.
- **Size:** a full grid of Seam, 511,810 grains, cut off at its foot and run at 4× to 4:49. The grains added up, the longest frame was 0.3 s, and memory was under 200 MB at each of five readings.
- **Without the page:** six later blocks each of the four designs that are swapped lasted from 3:54 to 9:23.
- **Not tried:** a real GPU, a real phone, and any browser but Chromium.
