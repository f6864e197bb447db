// Explains the picture.
import widgets/dialog { Dialog }

pub view About(on.close, children: view()) {
  <Dialog aria-label="About the river" on.close={on.close()}>
    <div class="stack">
      // The dialog would otherwise open scrolled down to its button, in a window that it overflows.
      <h2 tabindex="-1" autofocus>"What you're seeing"</h2>
      <p>
        "Each bat calls, and steers by the echoes that come back. Those echoes light the scene, "
        "and their color is the caller's pitch. A neighbor's call at the same pitch drowns out the "
        "faint ones."
      </p>
      <p>
        "A bat dims when its picture goes stale. It moves toward the quietest pitch, and then "
        "spreads out or follows the one ahead. With no echo at all it flies straight, slows down "
        "and shouts. Every call costs energy, and moths give it back."
      </p>
      <p>
        "A chorus of crickets drowns out three pitches, Low or High, so the bats that pass it move "
        "to the other three. Put both together, and they go deaf, with no recent echo at all. A "
        "chorus shows only while a bat hears it, and you can have four."
      </p>
      <p>
        "With Be a bat, tap a bat to fly with it. Then tap a place to send it there, and see a tree "
        "or a spire through its ears. It takes up its route again when it gets there, or after 10 "
        "seconds. To pick another bat, pause and tap it, or press T. T picks only among bats "
        "outside the cave, and the same one throughout a pause."
      </p>
      <p>"Scroll or pinch to zoom, and drag the sky to look around."</p>
      <p>
        "With a keyboard, Tab to the picture, and the arrows move a crosshair. Enter taps there, "
        "Shift with an arrow drags, and + and − zoom."
      </p>
      children()
      <button class="primary" on.click={on.close()}>"Back to the bats"</button>
    </div>
  </Dialog>
}
