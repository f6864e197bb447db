// Tells of the one bat that the viewer is listening with.
import ../report { BatReport, Doing }
import ../rules/energy { capacity }
import ../rules/pitch { kilohertz }
import ./session

// The view keeps a bat near the middle until it meets the world's edge. Once the bat is this far
// across the window, the card moves from the right to the left.
const giving_way_at: F32 = 0.58

// In a tall window it moves to the top once the bat is this far down, as one that's sent can be.
const rising_at: F32 = 0.63

table describe(doing: Doing, hears_crickets: Bool) -> Str {
  :groping              | false => "Hears nothing, so it slows"
  :hunting              | false => "Chasing a moth"
  :flying(:cruise)      | false => "Hears far, and cruises"
  :flying(:shift_pitch) | false => "Jammed, so it shifts pitch"
  :flying(:spread_out)  | false => "Jammed, so it looks for room"
  :flying(:follow)      | false => "Jammed, so it follows the one ahead"
  :groping              | true  => "Hears crickets but no echo, so it slows"
  :hunting              | true  => "Hears crickets, and chases a moth"
  :flying(:cruise)      | true  => "Hears crickets, but still cruises"
  :flying(:shift_pitch) | true  => "Hears crickets, and shifts pitch"
  :flying(:spread_out)  | true  => "Hears crickets, and looks for room"
  :flying(:follow)      | true  => "Hears crickets, and follows a bat"
}

pub view BatCard(bat: BatReport) {
  <section
    class="bat-card"
    class.left={bat.in_window.x > giving_way_at}
    class.top={bat.in_window.y > rising_at}
    aria-label="The bat that you're with"
  >
    <h2 class="band-{bat.band}">"Bat {bat.number}, at {kilohertz(bat.band)} kHz"</h2>
    <p>
      if bat.is_sent { <strong>"Sent. "</strong> }
      {describe(bat.doing, bat.hears_crickets)}
    </p>
    <label>"Energy {bat.energy}"<progress max={capacity} value={bat.energy}></progress></label>
    <button class="small" on.click={session.send(:rejoin)}>"Rejoin the colony"</button>
  </section>
}
