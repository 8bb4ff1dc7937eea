import extra/gestures
import ../draw/dodging { OpenCard }
import ../driving { overview }
import ../meadow/samples { paths }

type Width = Int where 320 <= it <= 2560
type Height = Int where 360 <= it <= 1440

test "in any window and at any zoom, no label lies over a trail or another label" (
  width: Width,
  height: Height,
  x: u8,
  y: u8,
  zoom: u8,
) {
  set_time_limit(2m)
  var camera = overview(size: vec2(F32(width), F32(height)))
  scale = 1.0 + F64(zoom) / 25.0
  camera.follow(gestures.Motion { x: F64(width * x / 255), y: F64(height * y / 255), scale })
  spots = paths.flat_map(path => path.spots.map(spot => camera.to_window(spot.at)))
  shown = label_places(camera).filter_map(place => place)
  for index, area in shown {
    expect not spots.any(at => area.from.x < at.x < area.to.x and area.from.y < at.y < area.to.y)
    expect not shown[..index].any(other => other.overlaps(area))
  }
}

test "in the usual windows, every nest has a label that's clear of the controls" {
  (width, height) = each(
    (320, 568),
    (375, 667),
    (390, 800),
    (844, 390),
    (768, 1024),
    (1024, 768),
    (1280, 720),
    (1366, 650),
    (1920, 940),
    (2560, 1080),
  )
  window = vec2(F32(width), F32(height))
  controls = [bars.masthead(window), bars.toolbar(window), bars.zoom_buttons(window)]
  for place in label_places(overview(size: window)) {
    expect place is some(area) and not controls.any(bar => bar.overlaps(area))
  }
}

// From the smallest phones that README.md gives, to the longest.
type Phone = upright(UprightWidth, UprightHeight) | sideways(SidewaysWidth, SidewaysHeight)
type UprightWidth = Int where 320 <= it <= 540
type UprightHeight = Int where 550 <= it <= 1000
type SidewaysWidth = Int where 568 <= it <= 1000
type SidewaysHeight = Int where 320 <= it <= 480

fn expect_all_shown(width: Int, height: Int) {
  window = vec2(F32(width), F32(height))
  camera = overview(size: window)
  controls = [bars.masthead(window), bars.toolbar(window), bars.zoom_buttons(window)]
  var parts = label_places(camera).filter_map(place => place)
  expect (window, parts.size) == (window, 5)

  // The plants stand around each clearing's edge.
  for clearing in map.clearings {
    for angle in List.filled_by(63, k => F32(k) / 10) {
      at = camera.to_window(clearing.center + direction(angle) * (clearing.edge(angle) + 35))
      parts.push(Area { from: at, to: at + vec2(0.01, 0.01) })
    }
  }

  hidden =
    parts.filter(part => not is_in_window(part, window) or controls.any(bar => bar.overlaps(part)))
  expect (window, hidden) == (window, [])
}

test "on any phone, the widest view has all five nests and their labels clear of the controls" (
  phone: Phone,
) {
  match phone {
    :upright(width, height) => expect_all_shown(width, height)
    :sideways(width, height) => expect_all_shown(width, height)
  }
}

test "the same goes for the phones that have the least room" {
  (width, height) =
    each((320, 550), (320, 625), (568, 320), (568, 360), (568, 480), (1000, 320), (1000, 360))
  expect_all_shown(width, height)
}

test "on a phone, the label of the card's nest keeps clear of the card" {
  nest = each(0..5)
  var camera = overview(size: vec2(390, 800))
  camera.card = OpenCard { nest, about: map.clearings[nest].center }
  expect label_places(camera)[nest] is some(area)
    and not bars.card(camera.window, :right).overlaps(area)
}

test "close up on a nest, its label is on the nest itself" {
  var camera = overview(size: vec2(1280, 720))
  hole = camera.to_window(vec2(0, 0))
  camera.follow(gestures.Motion { x: F64(hole.x), y: F64(hole.y), scale: 8.0 })
  expect label_places(camera)[0] == area_around(camera.to_window(vec2(0, 0)))
  expect label_places(camera)[1..].all(place => place is none)
}
