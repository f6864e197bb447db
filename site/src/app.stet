// The page, which is a canvas with a few words and controls over it.
import widgets/tooltips { Tooltips }
import ./life/air { Air }
import ./life/bat { Bat }
import ./life/colony { Colony }
import ./page/readout { Readout }
import ./page/session
import ./page/stage { Stage }
import ./page/toolbar { Toolbar }
import ./rules/hearing { Din }

// Nothing goes round the colony's step, whose claims say who pays for a call and who hears it.
claim never uses Air.carry except [Colony.step]
claim never uses Bat.listen except [Colony.step]
claim never uses Din.receive except [Air.sound]
claim never uses Din.hear_song except [Air.sound]

view Page() {
  <main class="dark" on.keydown={toolbar.press_key(event)}>
    <Stage/>
    if session.lacks_gpu {
      <p class="notice">"This page needs WebGPU."</p>
    } else if session.latest is some(report) {
      <Readout report={report}/>
      <Toolbar/>
    } else {
      <p class="notice">"The colony is waking…"</p>
    }
    <Tooltips/>
  </main>
}
