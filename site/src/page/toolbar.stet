// The viewer's choice of what a tap does.
import icons { Icon }
import ../world { Tool }

pub var tool = Tool.branch

table label(choice: Tool) -> Str {
  :branch => "Branch"
  :moths  => "Moths"
}

table icon(choice: Tool) -> icons.Drawing {
  :branch => icons.leaf
  :moths  => icons.bug
}

table hint(choice: Tool) -> Str {
  :branch => "Tap the stream to hang a branch. Drag one to move it, or tap it to take it down."
  :moths  => "Tap beside the stream to release moths. They show only when a bat hears them."
}

pub view Toolbar() {
  <footer>
    <p class="hint">{hint(@tool)}</p>
    <div class="tools row">
      <div class="segmented" role="group" aria-label="What a tap does">
        for choice in Tool.all {
          <button aria-pressed={choice == @tool} on.click={@tool = choice}>
            <Icon name={icon(choice)}/>{label(choice)}
          </button>
        }
      </div>
    </div>
  </footer>
}
