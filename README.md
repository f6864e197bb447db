# A River of Bats

This is a world to watch and play with in a browser. Three thousand bats pour out of one cave mouth
at dusk, and come home at dawn. Each finds its way by the echoes of its own calls, which its
neighbors keep drowning out. Only what the bats hear gives any light, in the color of its pitch, so
you see the colony rearrange itself around the need to hear. SPEC.md is the owner's brief.

## Run it

    stet run

Open http://127.0.0.1:8080 in a browser that has WebGPU. A ribbon of bats is leaving the cave on the
left. Press C to choose Crickets, and then click the ribbon a little way out from the cave. A ring
of orange, red and pink beads appears, singing in the three lowest pitches. Within a few seconds the
ribbon around it loosens and turns blue, as the bats move to the pitches that they can still hear
in.

Left alone, a night takes about three minutes. There are four tools:

- **Branch** hangs a branch where you tap, and the stream parts round it. You can drag one, or tap
  it to take it down. One that's dragged in a pause moves when play goes on. An eleventh replaces
  the oldest.
- **Moths** releases twenty moths, up to 120 in the air. Hungry bats that hear them leave the ribbon
  to hunt.
- **Crickets** sets down a chorus. Low sings at 25, 30 and 35 kHz, and High at 40, 45 and 50. Within
  3 units of a chorus, a drag moves it and a tap takes it away. A fifth replaces the oldest. The
  world is 208 units by 130.
- **Be a bat** joins the bat that you tap, so that you see by its echoes alone. Then a tap sends it
  somewhere. To pick another, pause and tap it.

Rush sets how fast the bats set off. You can also scroll or pinch to zoom, pause, and turn on the
sound. `?` lists the keys, of which a held P or S repeats. T uses the tool by a bat that's outside
the cave, and picks the same bat throughout a pause. If you Tab to the picture, the arrows move a
crosshair, Enter taps there, Shift with an arrow drags, and + and - zoom.

## What is proved, and what is only tested

A proof holds for every input, and a test only for those that it tries. This runs both:

    stet prove --thorough && stet test --thorough --scripts

Three gaps apply to every proof below.

- The proofs stop short of the page. It's only tested that the page keeps time, passes on each tap,
  key and pause, finds the place that a tap points at, and shows what the world gives it. That
  covers all drawing and all words. No test listens to the sound.
- It's only tested that each echo comes from the rock, branch, bat or moth that it's put down to.
- No proof rules out a crash or a hang. A number's range, such as a store's, is checked as the page
  runs wherever the compiler can't prove it.

The world moves in *ticks*, 60 to a second. A bat calls in one of six *bands* of pitch. Its
*picture* is the echoes that it remembers, and an echo is *recent* for 0.6 seconds. A bat with no
recent echo is *deaf*, and the page's figure of that name counts those that are flying.

## The brief's rules

### A bat steers only by echoes that it received, and slows when it has none that are recent

It's proved that:

- An echo is received exactly when it's louder than the noise that comes with it. An overheard call
  is noise only while it rings, in the same band or the next, and is kept for as long as it could
  mask anything.
- A bat is never left deaf when an echo of its call gets through, and nothing else gets into its
  picture. One that wakes or comes back from the fields gives up its last call.
- Two bats that are flying alike, with the same recent echoes and the same intent, turn alike,
  unless one bounces off rock or a tree. An echo that's no longer recent makes no difference, and
  nor does what's really there.
- A bat needs a recent echo of rock to make for its route, to make for a place that it's sent to, or
  to land. It needs one of a wing to follow or spread out, and one of a moth to hunt.
- Once it has set off, a bat takes its bearings whenever it hears rock, and at no other time. It
  knows every rock, so the faintest echo will do, and the bearings use its true place.
- A deaf bat in the air lowers its pace on every tick until it's at its slowest, and keeps its
  heading unless it bounces. One that hears never slackens its pace, though leaves may drag at it.

It's only tested that neighbors drown a bat out at all, since no proof says which calls it overhears
or how loudly. The same goes for which things echo, how loud and late they do, which way a bat then
turns, and that a lower pace covers less ground.

### A bat changes pitch toward the least crowded band that it hears

A picture is *stale* after 0.4 seconds with no echo from 14 units or farther. It's proved that:

- A bat that listens and finds its picture stale moves one band toward the least crowded, and stays
  put only if its own is as quiet as any. It calls in its own band, and nothing else changes that
  but waking.
- A bat cruises exactly when it last found its picture fresh, and starts to follow another only if
  it has heard a wing.

It's only tested which calls count toward the crowding, when a bat goes on to spread out or follow,
and that every bat wakes in the lowest band, so that each dusk starts with a jam.

### Every call is paid for from a whole-number energy store

It's proved that:

- A call takes its whole price from the store, and no call is free. On every tick, what the colony
  spends is the price of the calls that it puts in the air.
- A bat in the air calls at least every 0.4 seconds, unless its store is empty.
- A store holds from 0 up to its capacity, and all that a bat has eaten is either there or spent.
- A bat catches only a moth that it has a recent echo of, and the catch feeds it. Each moth that's
  released is aloft, eaten or gone.

It's only tested that the capacity is 1,000 units, and how close a bat must get to catch a moth.
Bats also feed in fields that are out of sight. One that runs out drifts until it bumps into
something, and finds a beetle there, so none dies.

### The scene is lit only by what the bats perceive

A received echo lights where it came from, and spills up to 26 units onto rock, trees, branches and
sleepers that gave no echo. A bat glows and leaves a trail while it hears, and a bat or a moth
glints when it's heard. Some calls show as rings, and a catch flashes. The exceptions are a ripple
where you tap, the keyboard's crosshair, and a white mark on the bat that you're with. It's proved
that:

- Each patch of light is where a received echo came from. A call whose echoes were all masked adds
  no patch, glint or ring.
- A bat glows only while it has a recent echo, and always does then unless you're with another. As
  play goes on, a creature starts to glint only when its own echo is received.
- A bat with no glow, no glint and no mark is black, and a moth shows only if it was heard in the
  last half second.

It's only tested that a received echo does give light, and how soon that fades. The tests look for
darkness only at places 8 units apart.

## Crickets

**A song reaches a bat only as noise and crowding.** A bat hears a chorus as it finishes listening,
if it called from less than 30 units away, with no rock or tree between. Branches don't block it. In
each of its bands, the song is as loud as 30 ordinary calls from that spot, for the whole of the
listening. Like a call, it masks fully in its own band and an eighth as much in the next, and crowds
only its own. Choruses add up, with each other and with calls. They give no echo, and nobody pays
for their song.

It's proved which choruses are heard, given which lines are clear, and what each adds, given how
loud it is. It's also proved that a song never freshens a bat's picture, steers it or becomes its
prey. The clear lines, the loudness and the lack of an echo are only tested. So is the effect on the
river, at one place on the first dusk, where one chorus makes it change pitch and two make it deaf.

**A chorus stays where it's put,** from night to night and through a loss of the GPU. It can't be in
rock, a tree or the cave behind its mouth, or be dragged out of the world. It's proved that one
changes only by a tap with Crickets, or by a drag after Crickets has taken hold of it. It's also
proved that it goes only to a place that's found fit, and that just the last four are kept. It's
only tested which places are fit, which chorus is picked, that it's let go after a drag, and that
the switch sets its song. Crickets drags a branch if no chorus is within 3 units.

**A chorus shows only where it was heard in the last 0.75 seconds,** by your bat if you're with one,
and only one that shows can trill when the sound is on. That much is proved. It's only tested that
it shows for all of that time, that it lights nothing else, that your bat's card says it hears
crickets for just as long, and how often it trills. A pause silences trills and calls alike. A
chorus that's taken away goes out at once. One that's dragged in a pause is tapped at its new place,
but shows at its old one until play goes on.

## Being a bat

**Joining a bat, leaving it and pausing never change what any bat does.** It's proved that none of
them changes the colony or its air, that nothing you're shown affects what the colony does next, and
that no input changes a bat directly. It's only tested that no tick passes in a pause.

**An echo is drawn returning to a bat only if that bat received it.** This is proved of the
returning lines and of the patches on the land. It's only tested that each of its latest echoes of
rock and branches has a line, and that the rings, catches and glints are that bat's alone. When you
join a bat or rejoin the colony, paused or not, the light is at once that of the last 0.75 seconds,
which is also only tested. The ribbon's trails start again as play goes on.

**A sent bat makes for the place instead of following its route.** It still dodges, copes with a jam
and hunts, and needn't find a way round what's between. There's one sending at a time, and a new one
replaces it. It goes on if you leave the bat or join another. It's proved that:

- In play, while you're with a bat, a tap with Be a bat on open air sends that bat, and you stay
  with it. No other input starts, ends or changes a sending.
- Each time that the sent bat takes its bearings, its way is straight to the place. No other bat is
  told of one.
- Unless it's replaced, a sending ends just when its bat comes within 5 units of the place, lands or
  leaves the valley, or after 10 seconds of play, even if the bat was deaf throughout. The bat then
  goes on with its night, and is no longer told of the place.

It's only tested that a tap in rock, in a tree or in a pause doesn't send, and that the card says
when its bat is sent. Nor is it proved that a sent bat dodges, hunts and gets there, which nine in
ten do from one place in the thick of the stream.

**Wherever a lone bat is sent, it's home or out of the valley within 40 seconds of the sending's
end.** This is only tested. It may leave by any edge, and branches, crickets and moths may hold it
up for longer. A bat with an empty store may also take longer than 40 seconds, since one that can't
call can't steer. It takes many sendings in a row to wear one out, and the tests then allow 40
seconds apart from those with an empty store, and 60 in all. A bat that's sent out of the valley on
its way home is afield, and sets off again while it's dawn.

## The night and the route

**Each night runs its course.** It's proved that dusk doesn't end while a bat is on its perch, nor
dawn while one is in the fields. It's only tested that a night ends at all, and that the stream
parts round a branch. With 1,500 bats in the air, the rest wait, whatever the rush. Day comes once
all are home, or 30 seconds after nine in ten are and the last has set off. Nothing outlasts a
reload, so each visit starts at the first dusk.

In the tests, everyone gets home if nothing is in the way, even with the rush turned right down.
Nine in ten do with a chorus on the stream, or with two branches across the mouth. Everyone gets out
past those branches, though the last few may take three minutes. The branches are tried in only two
placings at dusk and one at dawn, with colonies of up to 1,500. A mouth that's blocked by branches
or crickets may hold up the night for much longer: a dawn of 95 seconds took 4 minutes with one
branch there, and 21 with ten in a heap.

**The page never says that they sleep while a bat is out.** It's proved that the world reports sleep
exactly when it's day and every bat is on its perch. While any is off its perch by day, the caption
ends "Some are still out." No test checks that it changes on the very frame that dusk begins.

**An outbound bat that's outside the cave and hears rock makes for the fields,** on the right. It
still dodges, copes with a jam, hunts and goes where it's sent, and one that hears no rock may drift
out by any edge. This is only tested. Fewer than 30 of the 3,000 leave by the left edge with a
branch at any of three places in the chamber, and fewer than 10 at the highest rush.

A bat knows its colony's route by heart, and takes it up again at the nearest point that's on its
own side of the mouth. It drops onto its perch from nine units away. Under a tree, a bat that hears
rock flies out past the crown's edge and up, unless it's sent. A tree's fork is drawn as air, but
counts as part of the tree. The picture is flat, so bats pass over each other without colliding.

## The view and the layout

All of this is only tested. The *four windows* are 1248 by 780, 832 by 520, 390 by 780 and 780 by
390, and the *usual text* is 16 pixels.

- **Your bat stays wholly in view in a pause,** at any zoom and in any window, unless you move the
  view or it's at the world's edge. The view settles on it, and brings in one that you join from out
  of view. The tests go up to windows five times as long as they're broad.
- **The bat's card keeps clear of the bat.** In a wide window it crosses from the top right to the
  left, and in a tall one it rises from the tools to the figures. Once the view has settled it's 100
  pixels from the bat, but only in the four windows, with a mouse and the usual text. In a smaller
  window the title, the figures and the hint make way for it.
- **The words and controls are on the screen and off each other,** with the card or without, in the
  four windows, and from 480 by 280 up with a touch screen.
- **The controls also fit with text of up to 24 pixels,** in the four windows and at 1024 by 768.
  Larger text gets the layout of a smaller window, so words may make way or cover the river. It
  shrinks, though not below 16 pixels, if even the smallest layout won't fit.
- **The figures keep off the river at 780 by 390 with the usual text,** on a dark strip beside the
  hint. Anywhere else they may lie over it. That they can be read was judged from pictures.
- **The four tools stay still** whichever is chosen, with the usual text, in a window that's at
  least 1,000 wide.

## The code

It's in site/src, with each module's tests beside it. Start with world.stet.

| Folder | What's in it |
|-|-|
| rules/ | energy, calls, hearing, pitch, the picture and steering, which know nothing of the world |
| life/ | the land, the air, the bats, the branches, the moths, the crickets and the sending, all on the CPU |
| viewer/ | what each tool does, and which sounds are played |
| look/ | the light, the camera and the shaders |
| page/ | the controls, the figures, the sound and the loop that runs each frame |

The page's tests run a twin of the world beside the page, and ask it where to look (twins.tests). So
a harmless change to how bats fly shouldn't fail them. It will fail the one in life/colony.tests
that pins a recorded night, whose figures then need renewing.

site/style.css lists the layouts, and layout.tests tests them. A page test can't enlarge the
browser's text, so test/large_text.mjs drives Chromium itself.

The page uses Stet's look, icons, dialog, tooltips, shortcuts and extra/gestures. It leaves
extra/zoomable, which would enlarge the canvas's pixels where the camera draws the scene afresh.
