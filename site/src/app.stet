// The page, which is a canvas with a few words and controls over it.
import widgets/tooltips { Tooltips }
import ./page/readout { Readout }
import ./page/session
import ./page/stage { Stage }
import ./page/toolbar { Toolbar }

view Page() {
  <main class="dark" on.keydown={toolbar.press_key(event)}>
    <Stage/>
    if session.lacks_gpu {
      <p class="notice">"This page needs WebGPU."</p>
    } else if session.latest is some(report) {
      <Readout report={report}/>
      <Toolbar/>
    } else {
      <p class="notice">"The colony is waking…"</p>
    }
    <Tooltips/>
  </main>
}
