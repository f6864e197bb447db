# A River of Bats

Three thousand bats pour out of one cave mouth at dusk, and come home at dawn. Each finds its way by
the echoes of its own calls, which its neighbors keep drowning out. Only what the bats hear gives any
light, in the color of its pitch. A night takes about three minutes.

    stet run    # serves it at http://127.0.0.1:8080, for a browser that has WebGPU

- **Branch.** Tap to hang one in the stream, drag it about, or tap it to take it down. An eleventh
  takes the place of the oldest. One that's dragged in a pause moves when play goes on.
- **Moths.** Tap to release twenty, up to 120 in the air. Hungry bats that hear them leave the ribbon
  to hunt.
- **Be a bat.** Tap a bat to fly with it, and see by its echoes alone. Then tap a place to send it
  there. Pause, and you can tap one bat after another to compare them. T picks only among bats
  outside the cave, and the same one throughout a pause.
- **Crickets.** Tap open air to set down a chorus, and watch the river change pitch there, or go dark
  and slow. Low sings at 25, 30 and 35 kHz, and High at 40, 45 and 50. Within 3 units of a chorus, a
  drag moves it and a tap takes it away. A fifth takes the place of the oldest.
- **Rush** sets how fast the bats set off, from a trickle to a jam.
- Scroll or pinch to zoom, pause, or turn on the sound. `?` lists the keys. A held P or S repeats.
- With a keyboard, Tab to the picture, and the arrows move a crosshair. Enter taps there, Shift with
  an arrow drags, and + and - zoom.

## The rules

The world moves in *ticks*, 60 to a second of play. A bat's *picture* is the echoes that it remembers,
and an echo is *recent* for 0.6 seconds. These gaps apply to every proof below:
- The proofs stop short of the page. It's only tested that the page keeps time, passes on each tap, key
  and pause, finds the place that a tap points at, and draws and plays what the world gives it.
- It's only tested that each echo comes from the rock, branch, bat or moth that it's put down to.
- No proof rules out a crash or a hang. A number's range, such as a store's, is checked as the page
  runs wherever the compiler can't prove it.

**A bat steers only by echoes that it received, and slows when it has none that are recent.**
- *Proved, of hearing:* an echo is received exactly when it's louder than the noise that comes with
  it. A call that a bat overhears is noise only while it rings, in the same band or the next, and is
  kept for as long as it could mask anything. A bat is never left deaf when an echo of its call gets
  through, and nothing else gets into its picture. One that wakes or comes back from the fields gives
  up its last call. No echo is used once it's no longer recent.
- *Proved, of turning:* two bats that are flying alike, with the same recent echoes and the same
  intent, turn alike, whatever they heard earlier and whatever is really there, unless one bounces off
  rock or a tree. A bat needs a recent echo of rock to make for its route, to make for a place that
  it's sent to, or to land. It needs one of a wing to follow or spread out, and one of a moth to hunt.
  Once it has set off, it takes its bearings whenever it hears rock, and at no other time. Those
  bearings use its true place.
- *Proved, of slowing:* every bat in the air that has no recent echo lowers its pace on every tick
  until it's at its slowest, and keeps its heading unless it bounces. With one, it never slackens its
  pace, though leaves may drag at it.
- *Only tested:* that neighbors drown a bat out at all, since no proof says which calls it overhears or
  how loudly. Which things echo, and how loud and late. Which way a bat then turns, and that a lower
  pace covers less ground.

**An outbound bat that's outside the cave and hears rock makes for the fields,** on the right. It still
dodges, copes with a jam, hunts and goes where it's sent. One that hears no rock may drift out by any
edge.
- *Only tested:* that a lone bat does so from about 1,000 places, whichever part of its route it last
  knew. That fewer than 30 of the 3,000 leave by the left edge with a branch at any of three places in
  the chamber, and fewer than 10 at the highest rush.

**A bat changes pitch toward the least crowded band that it hears.**
- *Proved:* a picture is stale after 0.4 seconds with no echo from 14 units or farther. A bat that
  listens and finds it stale moves one band toward the least crowded, and stays put only if its own is
  as quiet as any. Nothing else changes its band but waking, and it calls in that band. It cruises
  exactly when it last found its picture fresh, and starts to follow only if it has heard a wing.
- *Only tested:* which calls count toward the crowding, and when a bat goes on to spread out or follow
  the one ahead.

**A song reaches a bat only as noise and crowding.** A bat hears a chorus as it finishes listening, if
it called from less than 30 units away, with no rock or tree between. Branches don't block it. In each
of its three bands the song is as loud as 30 ordinary calls from that spot, for the whole of the
listening. Like a call, it masks fully in its own band and an eighth as much in the next, and crowds
only its own. Choruses add up, with each other and with calls. They give no echo, and nobody pays for
their song. Until one is set down, the bats fly just as they would in a world with no crickets.
- *Proved:* a bat hears just the choruses that are less than 30 units from where it called, along a
  line that's found clear. Each adds to the calls' noise and crowding by that rule, and with none,
  nothing is added. What a bat makes of a listening depends on its echoes and the crowding alone, so a
  song never freshens its picture, steers it or becomes its prey.
- *Only tested:* which lines are clear, against a plain walk along them, and how loud a song is. That
  crickets give no echo. That a night of 300 bats with no chorus ends just as it was recorded. That
  one chorus makes the river change pitch, and two make it deaf, at one place on the first dusk.

**A chorus stays where it's put.** Only the Crickets tool touches it, and it lasts from night to night
and through a loss of the GPU. None can be in rock, a tree or the cave behind its mouth.
- *Proved:* a chorus changes only by a tap with Crickets, or a drag while one is held. Only Crickets can
  take hold of one. There are at most four, and a fifth replaces the oldest. One is put or dragged only
  to a place that's found fit for it.
- *Only tested:* that a chorus is let go after its drag, so that the next tool can't move it. Which
  places are fit, which chorus a tap or a drag picks, and the switch.

**Every call is paid for from a whole-number energy store.**
- *Proved:* making a call takes its whole price from the store, no call is free, and a bat in the air
  calls at least every 0.4 seconds unless its store is empty. On every tick, what the whole colony
  spends is the price of the calls that it puts in the air. A store holds from 0 up to its capacity,
  and all that a bat has eaten is either there or spent. Each moth that's released is aloft, eaten or
  gone. A bat catches only a moth that it has a recent echo of, and the catch feeds it.
- *Only tested:* that the capacity is 1,000 units, and how close a bat must get to catch a moth.

**The scene is lit only by what the bats perceive.** A received echo lights where it came from, and
some of that light spills on what's nearby. A bat glows and leaves a trail while it hears, and a bat
or a moth glints when it's heard. Some of the calls that bring an echo back show as rings, and a catch
flashes. The exceptions are a ripple where you tap, the keyboard's crosshair, and a white mark on the
bat that you're with.
- *Proved:* each patch of light is where a received echo came from. A bat has a glow only while it has
  a recent echo, and always does then unless you're with another. As play goes on, a creature starts
  to glint only when its own echo is received. A bat with no glow, no glint and no mark is black, and
  a moth shows only if it was heard in the last half second. A call whose echoes were all masked adds
  no patch, glint or ring.
- *Only tested:* that a received echo does give light, how soon that fades, and how it's all drawn. The
  page's tests look on the screen for each kind of thing, for the rock's face and a tree's crown, and
  for the color of a pitch. They look for darkness at places 8 units apart, wherever no echo's light
  can reach, and all over with a bat that's deaf. They don't listen to the sound.

**A chorus shows only where it was heard in the last 0.75 seconds,** by a bat that the viewer hears
with. It lights nothing else. While you're with a bat, only that bat's hearing counts, and its card
says when it hears crickets. With the sound on, a chorus that shows trills softly.
- *Proved:* a chorus shows only at a place where such a bat heard it in that time. Only one that shows
  can trill.
- *Only tested:* that a chorus that's heard does show for the whole 0.75 seconds, how it's drawn, the
  card, and how often one trills. Nothing listens to the trill.

**An echo is drawn returning to a bat only if that bat received it.** When you join a bat or rejoin
the colony, the light is at once that of what it heard in the last 0.75 seconds, paused or not. The
ribbon's trails start again as play goes on.
- *Proved:* while you're with a bat, the returning lines and the patches of light on the land are all
  for echoes that it received.
- *Only tested:* that each of its latest echoes of rock and branches has a line, how the lines are
  drawn, and how far back the light goes. That the colony's light is wiped as you join, so that the
  rings, the catches and the glints are also that bat's alone.

**A sent bat makes for the place instead of following its route.** In play, while you're with a bat, a
tap with Be a bat sends it, unless the tap is in rock or a tree. It still dodges, copes with a jam and
hunts, and needn't find a way round what's between. There's one sending at a time, and a new one
replaces it. The card says when its bat has been sent. Until a bat is sent, every bat flies just as it
would in a world with no sending.
- *Proved:* such a tap on a place that's found to be open air sends the viewer's bat there, and the
  viewer stays with it. No other input starts, ends or changes a sending. Each time that the sent bat
  takes its bearings, its way is straight to the place, and no other bat is told of one.
- *Only tested:* which places are open air, that a tap in a pause doesn't send, and the card and the
  hint. That a sent bat dodges, hunts and gets there, which nine in ten do from one place in the thick
  of the stream. That a night of 300 bats with no sending ends just as it was recorded.

**No sending lasts more than 10 seconds of play.** It ends sooner if the bat comes within 5 units of
the place, lands or leaves the valley. The bat then goes on with its night like any other.
- *Proved:* unless a new one replaces it, a sending ends just when the first of those happens or its
  10 seconds are up. After that, the bat is no longer told of the place.

**Wherever a lone bat is sent, it's home or out of the valley within 40 seconds of the sending's end.**
A sending may lead a bat out by any edge. Branches, crickets and moths may hold it up for longer, and
so may an empty store, since a bat that can't call can't steer. It takes many sendings in a row to
wear one out.
- *Only tested,* on over 3,000 journeys by all three routes, half of them from among the trees. A bat
  that's worn out is held to 40 seconds apart from any with an empty store, and to 60 in all.

**Joining a bat, leaving it and pausing never change what any bat does.**
- *Proved:* none of those changes the colony or anything in its air, and nothing that you're shown
  affects what the colony does next. No input of any kind changes a bat directly, not even a sending.
- *Only tested:* that no tick passes in a pause.

**Your bat stays wholly in view in a pause,** at any zoom and in any window, unless you move the view
or it's at the world's edge. The view settles on it. One that you join from out of view, as T may,
comes in as the view closes in.
- *Only tested:* on every frame of 200 pauses and over 100 joinings, with windows from five times as
  tall as they're wide to the reverse, and on the screen at 390 by 844.

**The bat's card keeps clear of the bat.** In a wide window it's at the top right, and crosses to the
left as the bat nears that side. In a tall one it's on top of the tools, and rises to the figures as
the bat nears the bottom. It has to be 100 pixels from the bat once the view has settled, but only
with a mouse and the usual 16-pixel text, at 1248 by 780, 832 by 520, 390 by 780 and 780 by 390. In a
smaller window the title, the figures and the hint make way for it.
- *Only tested:* those 100 pixels. That all the words and controls are on the screen and off each
  other, with the card or without, in those four windows, and from 480 by 280 up with a touch screen.

**With text of up to 24 pixels, every control is wholly on the screen and off the others,** in those
four windows and at 1024 by 768. Larger text gets the layout of a smaller window, so words may make
way or cover the river. It shrinks, though not below 16 pixels, if even the smallest layout won't fit.
- *Only tested,* by test/large_text.mjs: each size from 16 to 24 in those five windows, and one size in
  each of 120 others. That's by mouse and by touch, with each tool, and with the card or without.

**The figures keep off the river at 780 by 390 with the usual text.** There they're on a dark strip
over the ground, beside the hint. In any other window, or with larger text, they may lie over the
river. **The four tools stay still** whichever is chosen, with the usual text, in a window that's at
least 1,000 wide.
- *Only tested:* where the figures are at 780 by 390, and the tools at widths of 1,000 and 1,248. That
  the figures can be read was judged from pictures.

**Each night runs its course.**
- *Proved:* dusk doesn't end while a bat is on its perch, nor dawn while one is in the fields.
- *Only tested,* with colonies of 150 to 1,500: that a night ends at all, and that the stream parts
  round a branch. With no branches everyone gets home, also if the rush is turned right down. With two
  across the mouth, everyone gets out and nine in ten get home. The last few may take three minutes to
  get out, and only two placings are tested at dusk, and one at dawn. With all 3,000 and one chorus on
  the stream, nine in ten get home.

**The page never says that they sleep while a bat is out.** In the day, while any is off its perch,
the caption ends "Some are still out."
- *Proved:* the world reports that the colony is asleep exactly when it's day and every bat is on its
  perch.
- *Only tested:* the caption's words, on two first days. No test checks that the caption changes on the
  very frame that dusk begins.

## Other rules that the brief left open

- A bat knows its colony's route by heart, but can tell where it is on it only from a rock's echo.
  Any will do, however faint, since it knows every rock. It drops onto its perch from nine units away.
- An echo's light spills up to 26 units, on rock, trees, branches and sleepers that gave no echo.
- Every bat wakes in the lowest band, so each dusk starts with a jam.
- A mouth that's blocked, by branches or by crickets, may hold up the night. A dawn of 95 seconds took
  4 minutes with one branch there, and 21 with ten in a heap.
- Day doesn't wait for the last bat. It comes once all are home, or 30 seconds after nine in ten are
  and the last has set off.
- Nothing outlasts a reload, so each visit starts at the first dusk.
- With 1,500 bats in the air, the rest wait, whatever the rush.
- Bats feed in fields that are out of sight. One that runs out of energy drifts until it bumps into
  something, and finds a beetle there. None dies.
- Deaf counts the flying bats that have no recent echo.
- A chorus that's moved shows where it was last heard, so one that's dragged in a pause seems to move
  when play goes on. It's tapped at its new place all the same. One that's taken away goes out at
  once. It can't be dragged out of the world.
- A bat's card says that it hears crickets for just as long as a chorus shows to it.
- A pause silences the trills, as it does the calls.
- With Crickets chosen, a drag still moves a branch that has no chorus within 3 units of the press.
- A sent bat needs a rock's echo to tell which way the place is, as it does for its route. So one
  that's deaf flies straight on, and its 10 seconds run all the same.
- A sending goes on if you leave the bat or join another.
- A bat takes up its route at the nearest point that's on its own side of the cave's mouth.
- One that's sent out of the valley on its way home is afield, and sets off again while it's dawn.
- A bat that's under a tree and hears rock flies out past the crown's edge and up, unless it's sent.
  The fork between a tree's limbs counts as part of the tree.
- The picture is flat, so bats pass over each other without colliding.

## The code

It's in site/src, with each module's tests beside it. Start with world.stet.

| Folder | What's in it |
|-|-|
| rules/ | energy, calls, hearing, pitch, the picture and steering, which know nothing of the world |
| life/ | the land, the air, the bats, the branches, the moths, the crickets and the sending, all on the CPU |
| look/ | the light, and the shaders |
| page/ | the controls, the figures and the sound |

    stet prove --thorough && stet test --thorough --scripts

The page's tests run a twin of the world beside the page, and ask it where to look (looking.tests).
So a harmless change to how bats fly shouldn't fail them. It will fail the one in colony.tests that
pins a recorded night, whose figures then need renewing.

A page test can't enlarge the browser's text, so test/large_text.mjs drives Chromium itself.

The page uses Stet's look, icons, dialog, tooltips, shortcuts and extra/gestures. It leaves
extra/zoomable, which would enlarge the canvas's pixels where the camera draws the scene afresh.
