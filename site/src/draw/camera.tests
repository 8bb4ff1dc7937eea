import shading { direction }
import ../meadow/map

test "zooming keeps the place under the pointer" {
  var camera = Camera()
  under = camera.to_meadow(vec2(500, 300))
  camera.follow(gestures.Motion { x: 500.0, y: 300.0, scale: 4.0 })
  expect camera.zoom == 4 and (camera.to_window(under) - vec2(500, 300)).length() < 0.01
}

test "no window or gesture shows the edge of the meadow" (
  width: u16,
  height: u16,
  moves: List<(i16, i16, u8)>,
) {
  var camera = Camera()
  camera.window = vec2(F32(width) + 1, F32(height) + 1)
  expect camera.grass_size().max_abs_component() <= 2 * longest_view + 300
  for (dx, dy, scale) in moves {
    camera.follow(gestures.Motion {
      x: 0.0,
      y: 0.0,
      dx: F64(dx),
      dy: F64(dy),
      scale: F64(scale) / 50.0,
    })

    Camera2d { top_left, size } = camera.view()
    for corner in [top_left, top_left + size] {
      expect (corner / camera.grass_size()).max_abs_component() < 0.5001
    }
  }
}

fn camera_in(width: F32, height: F32) -> Camera {
  var camera = Camera()
  camera.window = vec2(width, height)
  camera
}

test "a desktop's window fits the overview, and needs no grass beyond the meadow" {
  camera = camera_in(1760, 1100)
  expect camera.view() == Camera2d { top_left: vec2(-880, -510), size: overview }
  expect camera.grass_size() == meadow_size and camera.closest_zoom() == 10
}

type PhoneWidth = Int where 320 <= it <= 440
type PhoneHeight = Int where 568 <= it <= 960

test "on a phone, zooming all the way out shows every clearing clear of the controls" (
  width: PhoneWidth,
  height: PhoneHeight,
  drag: (i8, i8),
) {
  var camera = camera_in(F32(width), F32(height))
  for scale in [4.0, 0.25, 1.0] {
    camera.follow(gestures.Motion { x: 0.0, y: 0.0, dx: F64(drag.0), dy: F64(drag.1), scale })
  }

  (top, bottom) = (bars.masthead(camera.window).to.y, bars.zoom_buttons(camera.window).from.y)
  for clearing in map.clearings {
    for angle in List.filled_by(63, k => F32(k) / 10) {
      at = camera.to_window(clearing.center + direction(angle) * clearing.edge(angle))
      expect 0 < at.x < F32(width) and top < at.y < bottom
    }
  }
}

test "a phone can zoom in until a millimeter is over five pixels" {
  var camera = camera_in(390, 800)
  camera.follow(gestures.Motion { x: 195.0, y: 400.0, scale: 1000.0 })
  expect (camera.scale() - 5.333).abs() < 0.001
}
