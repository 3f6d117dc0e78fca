// Bars that show, chapter by chapter, how a passage is held.
import ../rules/coverage { Band, Standing }
import ../state

// `children` is the lane's label.
pub view Lane(bands: [Band], children: view()) {
  <li class="lane">
    <div class="label">children()</div>
    <Bar bands={bands}/>
  </li>
}

view Bar(bands: [Band]) {
  <div class="bar" role="img" aria-label={bands.map(band => describe(band)).join("; ")}>
    for band in bands key band.chapters.first {
      written = band.chapters.write(script: state.script)
      <div
        class="band standing-{band.standing.name}"
        style.flex-grow="{band.chapters.count()}"
        data-tip={describe(band)}
      >
        <bdi class.long={written.char_count() > 3}>{written}</bdi>
      </div>
    }
  </div>
}

fn describe(band: Band) -> Text {
  "{band.standing.label}: {band.chapters.write(script: state.script)}"
}

pub view Legend() {
  <ul class="legend" aria-label="Key to the bars">
    for standing in Standing.all {
      <li><span class="swatch standing-{standing.name}"></span>{standing.label}</li>
    }
  </ul>
}
