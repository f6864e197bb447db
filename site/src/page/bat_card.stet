// Tells of the one bat that the viewer is listening with.
import ../report { BatReport, Doing }
import ../rules/energy { capacity }
import ../rules/pitch { kilohertz }
import ./session

// The view keeps a bat near the middle until it meets the world's edge. Once the bat is this far
// across the window, the card moves from the right to the left.
const giving_way_at: F32 = 0.58

table describe(doing: Doing) -> Str {
  :groping              => "Hears nothing, so it slows"
  :hunting              => "Chasing a moth"
  :flying(:cruise)      => "Hears far, and cruises"
  :flying(:shift_pitch) => "Jammed, so it shifts pitch"
  :flying(:spread_out)  => "Jammed, so it looks for room"
  :flying(:follow)      => "Jammed, so it follows the one ahead"
}

pub view BatCard(bat: BatReport) {
  <section
    class="bat-card"
    class.left={bat.across > giving_way_at}
    aria-label="The bat that you're with"
  >
    <h2 class="band-{bat.band}">"Bat {bat.number}, at {kilohertz(bat.band)} kHz"</h2>
    <p>{describe(bat.doing)}</p>
    <label>"Energy {bat.energy}"<progress max={capacity} value={bat.energy}></progress></label>
    <button class="small" on.click={session.send(:rejoin)}>"Rejoin the colony"</button>
  </section>
}
