// A chart of a nest's seeds a minute, with a mark wherever the viewer changed something.
import ../meadow/intake { Reading }

const width = 280.0
const height = 64.0

// The readings are a second apart, and fill the chart's width however few there are.
fn x_of(index: Int, count: Int) -> Text {
  (F64(index) / F64(max(count - 1, 1)) * width).to_fixed(1)
}

// The top of the chart is the next hundred above the highest reading.
fn ceiling_of(readings: [Reading]) -> Int {
  ((readings.map(reading => reading.seeds).max() else 0) / 100 + 1) * 100
}

fn line_through(readings: [Reading]) -> Text {
  ceiling = F64(ceiling_of(readings))
  var path = ""
  for index, reading in readings {
    y = (1.0 - F64(reading.seeds) / ceiling) * height
    path.add("{if index == 0 { "M" } else { "L" }}{x_of(index, readings.size)} {y.to_fixed(1)}")
  }

  path
}

fn ago(seconds: Int) -> Text { "{seconds / 60}:{(seconds % 60).zero_pad(2)} ago" }

pub view IntakeChart(readings: [Reading]) {
  <figure>
    <svg
      viewBox="-4 -14 {width + 8.0} {height + 28.0}"
      role="img"
      aria-label="Seeds a minute, over time"
    >
      <path class="grid" d="M0 0H{width}M0 {height}H{width}"/>
      for index, reading in readings key index {
        if reading.is_marked {
          <path class="change" d="M{x_of(index, readings.size)} 0V{height}"/>
        }
      }
      <path class="seeds" d={line_through(readings)}/>
      <text y="-4">"{ceiling_of(readings).with_commas()} seeds a minute"</text>
      <text class="key" x={width} y="-4" text-anchor="end">"| your changes"</text>
      <text y={height + 11.0}>{ago(readings.size - 1)}</text>
      <text x={width} y={height + 11.0} text-anchor="end">"now"</text>
    </svg>
  </figure>
}
