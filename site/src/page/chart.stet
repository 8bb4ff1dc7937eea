// A chart of where each ant of a crew is over time. A settled relay is a stack of even zigzags, and
// lines that cross are ants out of order.
import ../draw/palette
import ../meadow/forecast { Outlook, Sample, forecast_seconds }
import ../rules/pace { Ground }

const width = 280.0
const height = 150.0

fn point(sample: Sample) -> Text {
  x = sample.seconds / F64(forecast_seconds) * width
  "{x.to_fixed(1)} {((1.0 - sample.out) * height).to_fixed(1)}"
}

// An SVG path through the samples, with gaps where an ant is empty-handed if `is_laden_only`.
fn line_through(samples: [Sample], is_laden_only: Bool) -> Text {
  var path = "", is_pen_down = false
  for sample in samples {
    is_wanted = sample.is_laden or not is_laden_only
    if is_wanted {
      path.add("{if is_pen_down { "L" } else { "M" }}{point(sample)}")
    }

    is_pen_down = is_wanted
  }

  path
}

pub view Chart(outlooks: [Outlook], ground: [Ground]) {
  <figure>
    <svg
      viewBox="0 -4 {width} {height + 8.0}"
      role="img"
      aria-label="Each ant's distance from the nest over time"
    >
      stretch_height = height / F64(ground.size)
      for stretch, kind in ground key stretch {
        if kind != :bare {
          <rect
            class="ground-{kind.name}"
            y={height - F64(stretch + 1) * stretch_height}
            width={width}
            height={stretch_height}
          />
        }
      }
      for index, outlook in outlooks key index {
        <g stroke={palette.css_color(outlook.caste)}>
          <path d={line_through(outlook.samples, false)}/>
          <path class="laden" d={line_through(outlook.samples, true)}/>
        </g>
      }
    </svg>
    <figcaption>
      "The plant is at the top, and the nest at the bottom. A thick line is a seed on its way."
    </figcaption>
  </figure>
}
