import ../driving { overview }
import ../meadow/map { meadow_size }
import ../phones/helpers { Choice }
import ./grass

test "zooming keeps the place under the pointer" {
  var camera = Camera()
  under = camera.to_meadow(vec2(500, 300))
  camera.follow(gestures.Motion { x: 500.0, y: 300.0, scale: 4.0 })
  expect camera.zoom == 4 and (camera.to_window(under) - vec2(500, 300)).length() < 0.01
}

test "no window or gesture shows the edge of the meadow" (
  width: u16,
  height: u16,
  moves: List<(i16, i16, u8)>,
  card: Choice?,
) {
  var camera = Camera()
  camera.window = vec2(F32(width) + 1, F32(height) + 1)
  expect grass.size_for(camera.window).max_abs_component() <= 2 * framing.longest_view + 300
  camera.card = card.map(chosen => chosen.card())
  for (dx, dy, scale) in moves {
    camera.follow(gestures.Motion {
      x: 0.0,
      y: 0.0,
      dx: F64(dx),
      dy: F64(dy),
      scale: F64(scale) / 50.0,
    })

    Camera2d { top_left, size } = camera.view()
    for corner in [top_left, top_left + size] {
      expect (corner / grass.size_for(camera.window)).max_abs_component() < 0.5001
    }
  }
}

test "a desktop's window fits the overview, and needs no grass beyond the meadow" {
  camera = overview(size: vec2(1760, 1100))
  expect camera.view() == Camera2d { top_left: vec2(-880, -510), size: vec2(1760, 1100) }
  expect grass.size_for(camera.window) == meadow_size and camera.closest_zoom() == 10
}

test "a phone can zoom in until a millimeter is over five pixels" {
  var camera = overview(size: vec2(390, 800))
  camera.follow(gestures.Motion { x: 195.0, y: 400.0, scale: 1000.0 })
  expect (camera.scale() - 5.333).abs() < 0.001
}
