// The page, which is a canvas with a few controls over it.
import ./page/session
import ./page/stage { Stage }

view Page() {
  <main>
    <Stage/>
    if session.lacks_gpu { <p>"This page needs WebGPU."</p> }
  </main>
}
