test "zooming keeps the place under the pointer" {
  var camera = Camera()
  under = camera.to_meadow(vec2(500, 300))
  camera.follow(gestures.Motion { x: 500.0, y: 300.0, scale: 4.0 })
  expect camera.zoom == 4 and (camera.to_window(under) - vec2(500, 300)).length() < 0.01
}

test "no window or gesture shows the edge of the meadow" (
  width: u16,
  height: u16,
  moves: List<(i16, i16, u8)>,
) {
  var camera = Camera()
  camera.window = vec2(F32(width) + 1, F32(height) + 1)
  for (dx, dy, scale) in moves {
    camera.follow(gestures.Motion {
      x: 0.0,
      y: 0.0,
      dx: F64(dx),
      dy: F64(dy),
      scale: F64(scale) / 50.0,
    })

    Camera2d { top_left, size } = camera.view()
    for corner in [top_left, top_left + size] {
      expect (corner / meadow_size).max_abs_component() < 0.5001
    }
  }
}
