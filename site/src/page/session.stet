// Runs the world. Handlers can't reach it, so they leave their input here for the next frame.
import browser
import gpu
import graphics
import ../look/scene
import ../look/scenery { Scenery }
import ../report { Report }
import ../rules/calls { ticks_per_second }
import ../viewer/sounds
import ../world { Input, World }
import ./detector

// A hidden tab gets no frames, and a slow machine too few, so no frame catches up on more than
// this.
const most_ticks_per_frame = 4

// Figures that changed on every frame couldn't be read.
const milliseconds_per_report = 200.0

pub var lacks_gpu = false
pub var is_paused = false
pub var latest: Report? = none

var scenery: Scenery? = none
var inputs: List<Input> = []

pub fn send(input: Input) { @inputs.push(input) }

pub fn toggle_pause() {
  @is_paused = not @is_paused
  send(:set_paused(@is_paused))
}

// A browser may take its GPU away, as after a long sleep. The world waits until it's back.
task find_gpu {
  loop {
    @lacks_gpu = not await gpu.start()
    if not @lacks_gpu {
      @scenery = Scenery()
      send(:new_gpu)
      await gpu.lost()
      @scenery = none
    }

    await sleep(2s)
  }
}

pub fn play(canvas: HTMLCanvasElement) {
  while @scenery is none { _ = await Window.next_frame() }
  var world = World()

  // Starting part of the way through a tick keeps a frame's jitter from skipping one.
  var last_frame = await Window.next_frame(), ticks_due = 0.25, report_due = 0.0
  loop {
    now = await Window.next_frame()
    seconds = (now - replace(edit last_frame, now)) / 1000.0
    for input in replace(edit @inputs, []) { world.obey(input) }
    backdrop = @scenery else continue

    if not @is_paused {
      ticks_due = min(ticks_due + seconds * ticks_per_second, most_ticks_per_frame + 0.25)
    }

    ticks = ticks_due.to_int_clamped()
    ticks_due -= F64(ticks)
    for _ in 0..ticks {
      world.step()
      if sounds.audible_call(world.colony, world.sight) is some(call) { detector.chirp(call) }
      for chorus in sounds.trilling(world.colony, world.sight) { detector.trill(chorus) }
    }

    graphics.resize_to_display(canvas, most_pixels: 3_000_000)
    world.camera.resize(F32(canvas.width) / F32(max(canvas.height, 1)))
    world.camera.glide(F32(seconds))
    scene.draw(canvas, backdrop, world, F32(ticks))

    // A new hour can't wait, or the caption would say that they sleep as the first bats wake.
    if now >= report_due or @latest?.hour != world.colony.night.hour {
      @latest = world.report()
      report_due = now + milliseconds_per_report
    }
  }
}
