# Reviews

## 2027-01-08, at 76a250d (sending a bat)

Two small bugs. I found no panic, no bat that was stuck for good, and no proved rule that failed.

**What I tried**
- About 60,000 journeys of a lone bat after one to four sendings, on all three nights, out and home.
  Every journey that I followed ended. Of 4,867 sendings with a clear line, all but 2 got there.
- Two nights of all 3,000 bats with random input, checking on every tick the energy, the slowing, the
  steps in pitch, the choruses, whose echoes show, and when a sending starts and ends.
- Four choruses at the mouth for a whole night, which then took 5 minutes.
- In Chromium: sending by mouse and by finger, T again and again, keys after the slider, Escape in
  About, the loss of the GPU during a sending, and a hidden tab. The card in its four windows, the
  tools from 1,000 to 1,920 wide, and the figures in eight low windows. I had no real GPU or sound.

**Bugs, worst first**
1. **In a very wide, low window, the figures hide part of the river.**
   - *Input:* a window of 1920 by 400, 20 seconds into the first dusk.
   - *Right:* README.md says that they keep off the river, on a strip over the ground, "in any window
     that's at least 760 wide and 380 to 499 high".
   - *Seen:* the dark strip lies across the bottom of the chamber, and covers 15 flying bats. With
     moths and a chorus it reaches into the throat. It covers 13 at 2560 by 480, and 4 at 1920 by 499
     and at 1366 by 400. It covers none at 780 by 390, 932 by 430 or 1280 by 450.
2. **In a pause, T picks the same bat every time.**
   - *Input:* with hundreds of bats over the valley, press L and P, and then T three times.
   - *Right:* another bat each time, as in play. About says "To pick another bat, pause and tap it, or
     press T", and README.md that T picks one at any time. The ticket keeps T as it was, so it may be
     About's words that should change.
   - *Seen:* the card says "Bat 165" after each press, and the second and third do nothing.

**For the owner to decide**
- **One tap can trap your bat for four minutes,** which is longer than a night. A lone bat 16 seconds
  into the first dusk, at (161, 51), is sent to (165, 105), between the last two trees. After the
  sending it takes 242 seconds to leave the valley. README.md admits this hollow, but the ticket says
  that the bat "goes on with its night like any other". Of 41,000 journeys, about half of them aimed
  near the ground, 4 took over 150 seconds, all from there.
- **A sending can make a bat leave by the wrong edge,** which ends the viewer's ride. A lone bat on its
  way home, at (161, 53) on the first night, is sent to (19, 72) in the chamber. It slides over the
  hill instead, and just after its 10 seconds goes out by the left edge and counts as afield. Of 9,067
  journeys after one sending, 72 ended with a homing bat afield, or an outbound one leaving by the top
  or the left.

## 2027-01-08, at c619d13 (the rest: long runs, the other tools, and the browser's settings)

Three small bugs, all in the page. I found no panic, and no night that failed to end. I didn't try
sending again, and the code hasn't changed, so the last review's findings still stand.

**What I tried**
- All 3,000 bats, left alone for 51 nights at rushes of 2, 20, 45 and 70. Everyone got home each time.
- 50 placings of branches, pairs of choruses and moths, for 8 minutes each, and three heaps in the
  cave or at its mouth. I cleared two of the heaps after 10 minutes, and everyone got home that night.
- In Chromium: 60 and 144 frames a second, drags that end on the figures or under About, a second
  button or finger, held keys, full zoom and larger text. The layout in 532 windows, by mouse and by
  touch, with the card and without. When notes play, and the memory over five nights, which stayed
  at 7 or 8 MB. With ten branches and 120 moths in the cave, a frame took 12 ms before drawing.
  I had no real GPU, and didn't listen to the sound.

**Bugs, worst first**
1. **With larger text, controls go off the screen,** and the page can't be scrolled to them.
   - *Input:* set the browser's font size to 20 pixels in place of 16, and choose Crickets, at 780 by
     390 with a touch screen. Or do the same at 1024 by 768 with a mouse.
   - *Right:* README.md has "all the words and controls" on the screen "from 480 by 280 up with a touch
     screen", and makes no exception for the size of the text.
   - *Seen:* at 780 by 390, Pause, the sound and About are wholly below the window. At 1024 by 768,
     all but 5 pixels of About are past its right edge. With 24-pixel text at 780 by 390, the whole
     bar is below the window even with Branch, so a finger can't choose a tool. At 16 pixels, all fits.
2. **On a phone, pausing for a close look slides your bat out of the picture.**
   - *Input:* at 390 by 844, press L and T 18 seconds into the first dusk. Two seconds later pinch
     right in, and then tap Pause while the bat is flying level.
   - *Right:* the bat that you're with stays in view, as it does in play at that zoom.
   - *Seen:* the view goes on drifting in the pause. Two seconds later, only a sliver of the bat is
     left, at the window's left edge. It stays in view at 780 by 390.
3. **Holding P flips between pause and play.**
   - *Input:* hold P until the key repeats.
   - *Right:* one press pauses once, as a held Enter on the crosshair taps once.
   - *Seen:* each repeat flips it, so whether it ends up paused depends on when you let go.

**For the owner to decide**
- **One branch in the cave sends hundreds of bats away by the wrong edge.** Hang one at (30, 52), 12
  seconds into the first dusk. That night 272 outbound bats leave by the left edge, behind the hill,
  and 94 by the top, and all count as afield. With no input it's 4 in all, and at a rush of 70 about
  90 a night. So this doesn't need a sending, which is where the last review saw it.
- **At 832 by 520, one chorus puts the figures across the cave and the river.** Set one down at
  (115, 76), 20 seconds into the first dusk. The figures drop to a second row, with no backing, and
  the ribbon runs behind the pitch bars. The ticket had this mended only at 780 by 390.
- **A chorus that's dragged in a pause can't be tapped where it shows.** Pause, drag one 16 units, and
  tap its beads, which haven't moved. That sets down a second chorus, where the hint says "tap to
  remove". README.md admits that it shows in its old place, but not this.
- **T does nothing for about 15 seconds around the first day,** while no bat is outside the cave, though
  up to 279 are flying in it. README.md says that T "picks one at any time". The ticket keeps T as it
  was, so it may be README.md's words that should change.
