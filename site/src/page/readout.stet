// The title, and the figures beside it.
import ../life/night { Hour }
import ../report { Report }
import ../rules/pitch { band_count, kilohertz }

table caption(hour: Hour, is_asleep: Bool) -> Str {
  :dusk     | _     => "dusk. The colony pours out."
  :midnight | _     => "midnight. The last leave for the fields."
  :dawn     | _     => "dawn. The river runs home."
  :day      | true  => "day. They sleep, so it's dark."
  :day      | false => "day. Some are still out."
}

pub view Readout(report: Report) {
  <header>
    <hgroup>
      <h1>"A River of Bats"</h1>
      <p>"All the light is echo or song that a bat has heard."</p>
      <p role="status">"Night {report.night}, {caption(report.hour, report.is_asleep)}"</p>
    </hgroup>
    <div class="figures">
      <dl>
        <Figure label="Roosting" value={report.census.roosting.with_commas()}/>
        <Figure label="Flying" value={report.census.flying.with_commas()}/>
        <Figure label="Afield" value={report.census.afield.with_commas()}/>
        <Figure label="Deaf" value={report.deaf.with_commas()}/>
        <Figure
          label="Echoes lost"
          value={report.percent_masked.map(percent => "{percent}%") else "–"}
        />
        if report.moths_aloft + report.moths_eaten > 0 {
          <Figure label="Moths" value={report.moths_aloft.with_commas()}/>
          <Figure label="Eaten" value={report.moths_eaten.with_commas()}/>
        }
        if report.choruses > 0 {
          <Figure label="Crickets" value={report.choruses.with_commas()}/>
        }
      </dl>
      <Spectrum bands={report.bands}/>
    </div>
  </header>
}

view Figure(label: Str, value: Str) {
  <div><dt>{label}</dt><dd>{value}</dd></div>
}

// It's also the key to the picture's colors.
view Spectrum(bands: [Int; band_count]) {
  live fullest = max(bands.max() else 0, 1)

  <ol class="spectrum" aria-label="Bats at each pitch, in kilohertz">
    for band in 0..band_count {
      words = "{bands[band].with_noun("bat", "bats")} at {kilohertz(band)} kHz"
      <li tabindex="0" aria-label={words} data-tip={words}>
        <span style.height="{2 + bands[band] * 22 / @fullest}px" class="band-{band}"></span>
        "{kilohertz(band)}"
      </li>
    }
    <li aria-hidden="true">"kHz"</li>
  </ol>
}
