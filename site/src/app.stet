// The page: it steps the world 60 times a second, and draws it on each frame.
import browser
import gpu
import graphics
import ./look/light
import ./look/scene
import ./look/scenery { Scenery }
import ./rules/calls { ticks_per_second }
import ./world { World }

var screen: HTMLCanvasElement? = none
var has_gpu: Bool? = none

// A browser may take its GPU away, as after a long sleep, and then have none for a while.
task find_gpu {
  loop {
    @has_gpu = await gpu.start()
    if @has_gpu == true {
      await gpu.lost()
      @has_gpu = none
    }

    await sleep(2s)
  }
}

task play {
  run while @has_gpu == true and @screen is some(canvas)

  scenery = Scenery()
  var world = World()
  var last_frame = await Window.next_frame(), ticks_due = 0.25
  loop {
    now = await Window.next_frame()

    // A hidden tab gets no frames, so the gap is limited.
    ticks_due = min(ticks_due + (now - last_frame) / 1000.0 * ticks_per_second, 4.25)
    last_frame = now
    ticks = ticks_due.floor()
    ticks_due -= ticks
    for _ in 0..ticks.to_int_clamped() { world.step() }

    graphics.resize_to_display(canvas)
    scene.draw(canvas, scenery, world, light.whole_world, F32(ticks))
  }
}

view Page() {
  <main>
    <canvas
      role="img"
      aria-label="Bats pour from a cave, lit only by their own echoes."
      on.mount={@screen = element}
    ></canvas>
    if @has_gpu == false { <p>"This page needs WebGPU."</p> }
  </main>
}
