// Runs the world. Handlers can't reach it, so they leave their input here for the next frame.
import browser
import gpu
import graphics
import ../look/camera { Camera }
import ../look/scene
import ../look/scenery { Scenery }
import ../report { Report }
import ../viewer/sounds
import ../world { Input, World }
import ./detector
import ./pacer { Pacer }

// Figures that changed on every frame couldn't be read.
const milliseconds_per_report = 200.0

pub var lacks_gpu = false
pub var is_paused = false
pub var latest: Report? = none

var scenery: Scenery? = none
var inputs: List<Input> = []

pub fn send(input: Input) { @inputs.push(input) }

pub fn toggle_pause() {
  @is_paused = not @is_paused
  send(:set_paused(@is_paused))
}

// A browser may take its GPU away, as after a long sleep. The world waits until it's back.
task find_gpu {
  loop {
    @lacks_gpu = not await gpu.start()
    if not @lacks_gpu {
      @scenery = Scenery()
      send(:new_gpu)
      await gpu.lost()
      @scenery = none
    }

    await sleep(2s)
  }
}

pub fn play(canvas: HTMLCanvasElement) {
  while @scenery is none { _ = await Window.next_frame() }
  var world = World(), pacer = Pacer(), report_due = 0.0
  var last_frame = await Window.next_frame()
  loop {
    now = await Window.next_frame()
    seconds = (now - replace(edit last_frame, now)) / 1000.0
    for input in replace(edit @inputs, []) { world.obey(input) }
    backdrop = @scenery else continue

    ticks = if @is_paused { 0 } else { pacer.ticks_for(seconds) }
    for _ in 0..ticks {
      world.step()
      play_sounds(world)
    }

    aim_camera(edit world.camera, canvas, seconds)
    scene.draw(canvas, backdrop, world, F32(ticks))
    report_if_due(world, now, edit report_due)
  }
}

fn play_sounds(world: World) {
  if sounds.audible_call(world.colony, world.sight) is some(call) { detector.chirp(call) }
  for chorus in sounds.trilling(world.colony, world.sight) { detector.trill(chorus) }
}

// The canvas and the camera both follow the window's size.
fn aim_camera(edit camera: Camera, canvas: HTMLCanvasElement, seconds: F64) {
  graphics.resize_to_display(canvas, most_pixels: 3_000_000)
  camera.resize(F32(canvas.width) / F32(max(canvas.height, 1)))
  camera.glide(F32(seconds))
}

fn report_if_due(world: World, now: F64, edit due: F64) {
  // A new hour can't wait, or the caption would say that they sleep as the first bats wake.
  if now >= due or @latest?.hour != world.colony.night.hour {
    @latest = world.report()
    due = now + milliseconds_per_report
  }
}
