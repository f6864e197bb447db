# Reviews

## 2027-01-08, at 76a250d (sending a bat)

Two small bugs. I found no panic, no bat that was stuck for good, and no proved rule that failed.

**What I tried**
- About 60,000 journeys of a lone bat after one to four sendings, on all three nights, out and home.
  Every journey that I followed ended. Of 4,867 sendings with a clear line, all but 2 got there.
- Two nights of all 3,000 bats with random input, checking on every tick the energy, the slowing, the
  steps in pitch, the choruses, whose echoes show, and when a sending starts and ends.
- Four choruses at the mouth for a whole night, which then took 5 minutes.
- In Chromium: sending by mouse and by finger, T again and again, keys after the slider, Escape in
  About, the loss of the GPU during a sending, and a hidden tab. The card in its four windows, the
  tools from 1,000 to 1,920 wide, and the figures in eight low windows. I had no real GPU or sound.

**Bugs, worst first**
1. **In a very wide, low window, the figures hide part of the river.**
   - *Input:* a window of 1920 by 400, 20 seconds into the first dusk.
   - *Right:* README.md says that they keep off the river, on a strip over the ground, "in any window
     that's at least 760 wide and 380 to 499 high".
   - *Seen:* the dark strip lies across the bottom of the chamber, and covers 15 flying bats. With
     moths and a chorus it reaches into the throat. It covers 13 at 2560 by 480, and 4 at 1920 by 499
     and at 1366 by 400. It covers none at 780 by 390, 932 by 430 or 1280 by 450.
2. **In a pause, T picks the same bat every time.**
   - *Input:* with hundreds of bats over the valley, press L and P, and then T three times.
   - *Right:* another bat each time, as in play. About says "To pick another bat, pause and tap it, or
     press T", and README.md that T picks one at any time. The ticket keeps T as it was, so it may be
     About's words that should change.
   - *Seen:* the card says "Bat 165" after each press, and the second and third do nothing.

**For the owner to decide**
- **One tap can trap your bat for four minutes,** which is longer than a night. A lone bat 16 seconds
  into the first dusk, at (161, 51), is sent to (165, 105), between the last two trees. After the
  sending it takes 242 seconds to leave the valley. README.md admits this hollow, but the ticket says
  that the bat "goes on with its night like any other". Of 41,000 journeys, about half of them aimed
  near the ground, 4 took over 150 seconds, all from there.
- **A sending can make a bat leave by the wrong edge,** which ends the viewer's ride. A lone bat on its
  way home, at (161, 53) on the first night, is sent to (19, 72) in the chamber. It slides over the
  hill instead, and just after its 10 seconds goes out by the left edge and counts as afield. Of 9,067
  journeys after one sending, 72 ended with a homing bat afield, or an outbound one leaving by the top
  or the left.
