// The controls, and their keys.
import icons { Icon }
import widgets/shortcuts { Command, Listener }
import ../life/colony
import ../rules/pitch { Song }
import ../viewer/tools { Tool }
import ./about { About }
import ./bat_card { BatCard }
import ./detector
import ./session

type Action = choose(Tool) | tap_stream | rejoin | pause | sound | explain

const commands: List<Command<Action>> = [
  Command { id: :choose(:branch), label: "Hang branches", keys: "b" },
  Command { id: :choose(:moths), label: "Release moths", keys: "m" },
  Command { id: :choose(:listen), label: "Be a bat", keys: "l" },
  Command { id: :choose(:crickets), label: "Set down crickets", keys: "c" },
  Command { id: :tap_stream, label: "Tap somewhere on the stream", keys: "t" },
  Command { id: :rejoin, label: "Rejoin the colony", keys: "escape" },
  Command { id: :pause, label: "Pause or play", keys: "p" },
  Command { id: :sound, label: "Turn the sound on or off", keys: "s" },
  Command { id: :explain, label: "Show this help", keys: "?" },
]

// These aren't in their views, which are taken down while the GPU is away.
pub var tool = Tool.branch
var rush: Int = colony.usual_rush
var song = Song.low
var is_explaining = false
var keyboard = Listener()

pub fn press_key(event: KeyEvent) {
  chosen = @keyboard.press(event, commands) else return
  match chosen {
    :choose(choice) => @tool = choice
    :tap_stream => session.send(:tap_stream(@tool))
    :rejoin => session.send(:rejoin)
    :pause => session.toggle_pause()
    :sound => detector.toggle()
    :explain => @is_explaining = true
  }
}

table label(choice: Tool) -> Str {
  :branch   => "Branch"
  :moths    => "Moths"
  :listen   => "Be a bat"
  :crickets => "Crickets"
}

table icon(choice: Tool) -> icons.Drawing {
  :branch   => icons.leaf
  :moths    => icons.bug
  :listen   => icons.ear
  :crickets => icons.music
}

table hint(choice: Tool, is_with_bat: Bool) -> Str {
  :branch   | _     => "Tap the stream to hang a branch. Drag one to move it, or tap it to take it down."
  :moths    | _     => "Tap beside the stream to release moths. They show only when a bat hears them."
  :listen   | false => "Tap a bat to fly with it, and see by its echoes alone."
  :listen   | true  => "In play, tap a place to send your bat there. To pick another, pause and tap it."
  :crickets | _     => "Tap to set down crickets. They show when heard. Drag to move them, or tap to remove."
}

pub view Toolbar() {
  <footer>
    if session.latest?.companion is some(bat) { <BatCard bat={bat}/> }
    <p class="hint">{hint(@tool, session.latest?.companion is not none)}</p>
    <div class="tools row">
      <div class="segmented" role="group" aria-label="What a tap does">
        for choice in Tool.all {
          <button aria-pressed={choice == @tool} on.click={@tool = choice}>
            <Icon name={icon(choice)}/>{label(choice)}
          </button>
        }
      </div>
      if @tool == :crickets { <SongSwitch/> }
      <RushSlider/>
      <IconButton
        words={if session.is_paused { "Play" } else { "Pause" }}
        drawing={if session.is_paused { icons.play } else { icons.pause }}
        on.click={session.toggle_pause()}
      />
      <IconButton
        words={if detector.is_on { "Mute" } else { "Hear the calls" }}
        drawing={if detector.is_on { icons.volume_2 } else { icons.volume_x }}
        on.click={detector.toggle()}
      />
      <IconButton words="About" drawing={icons.info} on.click={@is_explaining = true}/>
    </div>
  </footer>
  if @is_explaining {
    <About on.close={@is_explaining = false}><shortcuts.Sheet commands={commands}/></About>
  }
}

table song_label(choice: Song) -> Str {
  :low  => "Low"
  :high => "High"
}

view SongSwitch() {
  <div class="segmented song" role="group" aria-label="The pitch of the next chorus">
    for choice in Song.all {
      <button
        aria-pressed={choice == @song}
        on.click={
          @song = choice
          session.send(:set_song(choice))
        }
      >
        {song_label(choice)}
      </button>
    }
  </div>
}

view RushSlider() {
  <label class="rush">
    "Rush"
    <input
      type="range"
      min="2"
      max="70"
      value={@rush}
      data-tip="{@rush} bats set off each second"
      on.input={
        @rush = value
        session.send(:set_rush(value))
      }
    />
  </label>
}

view IconButton(words: Str, drawing: icons.Drawing, ...button) {
  <button class="ghost icon" aria-label={words} data-tip={words} ...><Icon name={drawing}/></button>
}
