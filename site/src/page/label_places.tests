import extra/gestures
import ../driving { overview }
import ../meadow/samples { paths }
import ../phones/helpers { bars_in, is_clear_of }

type Width = Int where 320 <= it <= 2560
type Height = Int where 360 <= it <= 1440

test "in any window and at any zoom, no label lies over a trail or another label" (
  width: Width,
  height: Height,
  x: u8,
  y: u8,
  zoom: u8,
) {
  set_time_limit(2m)
  var camera = overview(size: vec2(F32(width), F32(height)))
  scale = 1.0 + F64(zoom) / 25.0
  camera.follow(gestures.Motion { x: F64(width * x / 255), y: F64(height * y / 255), scale })
  spots = paths.flat_map(path => path.spots.map(spot => camera.to_window(spot.at)))
  shown = label_places(camera).filter_map(place => place)
  for index, area in shown {
    expect not spots.any(at => area.from.x < at.x < area.to.x and area.from.y < at.y < area.to.y)
    expect not shown[..index].any(other => other.overlaps(area))
  }
}

test "in the usual windows, every nest has a label that's clear of the controls" {
  (width, height) = each(
    (320, 568),
    (375, 667),
    (390, 800),
    (844, 390),
    (768, 1024),
    (1024, 768),
    (1280, 720),
    (1366, 650),
    (1920, 940),
    (2560, 1080),
  )
  window = vec2(F32(width), F32(height))
  for place in label_places(overview(size: window)) {
    expect place is some(area) and is_clear_of(area, bars_in(window))
  }
}

test "close up on a nest, its label is on the nest itself" {
  var camera = overview(size: vec2(1280, 720))
  hole = camera.to_window(vec2(0, 0))
  camera.follow(gestures.Motion { x: F64(hole.x), y: F64(hole.y), scale: 8.0 })
  expect label_places(camera)[0] == area_around(camera.to_window(vec2(0, 0)))
  expect label_places(camera)[1..].all(place => place is none)
}
