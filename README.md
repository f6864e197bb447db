# A River of Bats

Three thousand bats pour out of one cave mouth at dusk, and come home at dawn. Each finds its way by
the echoes of its own calls, which its neighbors keep drowning out. Only the echoes that get through
give any light, in the color of the caller's pitch. A night takes about three minutes.

    stet run    # serves it at http://127.0.0.1:8080, for a browser that has WebGPU

- **Branch.** Tap to hang one in the stream, drag it about, or tap it to take it down.
- **Moths.** Tap to release twenty. Hungry bats that hear them leave the ribbon to hunt.
- **Be a bat.** Tap a bat to fly with it, and see by its echoes alone. Pause, and you can tap one
  after another to compare them.
- **Rush** sets how fast the bats set off, from a trickle to a jam.
- Scroll or pinch to zoom, pause, or turn on the sound. `?` lists the keys.

## The rules

**A bat steers only by echoes that it received, and slows when it has none that are recent.**
- *Proved:* an echo is received exactly when it's louder than the noise that comes with it, and
  another's call is noise only while it rings, in the same band or the next. Nothing but a received
  echo gets into a bat's picture, and none is used after 0.6 seconds. A call whose echoes were all
  masked changes neither the picture nor the way that the bat means to go. With no recent echo, a bat
  slows on every tick until it's at its slowest, and keeps its heading unless it bounces off rock or a
  tree. With one, it never slackens its pace, though leaves may drag at it.
- *Only tested:* which echoes and calls reach a bat and how loudly, and which way it then turns.

**It changes pitch toward the least crowded band that it hears.**
- *Proved:* a bat that listens and finds its picture stale moves one band toward the least crowded,
  and stays put only if its own is as quiet as any. One whose picture is fresh keeps its band.
- *Only tested:* that a picture is stale after 0.4 seconds with no far echo, and that the bat goes on
  to spread out or follow the one ahead.

**Every call is paid for from a whole-number energy store.**
- *Proved:* making a call takes its whole price from the store, no call is free, and a bat that can't
  pay is silent. A store holds from 0 to 1,000 units, and all that a bat has eaten is either there
  or spent. Each moth that's released is aloft, eaten or gone, and a bat with no recent echo catches
  none.
- *Only tested:* that what a whole colony spends is the price of the calls that it made, and that a
  catch feeds the hunter.

**The scene is lit only by what the bats perceive.** This is only tested, as is all that's drawn.
A received echo lights where it came from, and some of that light spills on what's nearby. A bat glows
while it hears, and glints when it's heard. The exceptions are a ripple where you tap, and a white mark
on the bat that you're with. The page's tests look in the picture for each kind of thing. They don't
listen to the sound.

**An echo is drawn returning to a bat only if that bat received it.** When you join a bat or rejoin
the colony, the light is at once that of what it heard in the last 0.75 seconds, paused or not. The
ribbon's trails start again as play goes on.
- *Proved:* an echo joins the list that the lines are drawn from only as one that its bat received,
  and while you're with a bat, that list has none of another's.
- *Only tested:* that the list has all of the bat's latest echoes, how the lines are drawn, and that
  the land, the rings, the glints and the catches are also that bat's alone.

**Joining a bat, leaving it and pausing never change what any bat does.**
- *Proved:* joining a bat or leaving it changes nothing in the colony or its air.
- *Only tested:* that the bats then fly on as they would have, and that a pause changes nothing.

**The bat's card keeps clear of the bat.** In a wide window it's at the top right, and crosses to the
left as the bat nears that side. In a tall one it's on top of the tools. It's only tested that it's
100 pixels from the bat once the view has settled, with a mouse, at 1248 by 780, 832 by 520, 390 by
780 and 780 by 390.

It's also only tested, with colonies of 150 to 1,500, that the stream parts round a branch, that
everyone gets out even with branches across the mouth, and that everyone gets home.

## What the brief left open

- A bat knows its colony's route by heart, but can tell where it is on it only from a rock's echo.
- Every bat wakes in the lowest band. That's the one change of pitch that isn't toward a quiet band.
- Bats feed in fields that are out of sight. One that runs out of energy drifts until it bumps into
  something, and finds a beetle there. None dies.
- The picture is flat, so bats pass over each other without colliding.

## The code

It's in site/src, with each module's tests beside it. Start with world.stet.

| Folder | What's in it |
|-|-|
| rules/ | energy, calls, hearing, pitch, the picture and steering, which know nothing of the world |
| life/ | the land, the air, the bats, the branches and the moths, which all move on the CPU |
| look/ | the light, and the shaders |
| page/ | the controls, the figures and the sound |

    stet prove --thorough && stet test --thorough --scripts

The page uses Stet's look, icons, dialog, tooltips, shortcuts and extra/gestures. It leaves
extra/zoomable, which would enlarge the canvas's pixels where the camera draws the scene afresh.
