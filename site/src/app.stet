// The page, which is a canvas with a few controls over it.
import ./page/session
import ./page/stage { Stage }
import ./page/toolbar { Toolbar }

view Page() {
  <main class="dark">
    <Stage/>
    if session.lacks_gpu { <p class="no-gpu">"This page needs WebGPU."</p> } else { <Toolbar/> }
  </main>
}
