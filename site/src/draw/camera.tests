import shading { direction }
import ../driving { overview }
import ../meadow/map { meadow_size }
import ./grass

type Nest = Int where 0 <= it < 5

// The card of a nest, or of one of its trails, to the left or the right of it.
data Choice { nest: Nest, across: i8 }

fn Choice.card(self) -> OpenCard {
  clearing = map.clearings[@nest]
  OpenCard { nest: @nest, about: clearing.center + vec2(F32(@across) / 200 * clearing.radius, 0) }
}

test "zooming keeps the place under the pointer" {
  var camera = Camera()
  under = camera.to_meadow(vec2(500, 300))
  camera.follow(gestures.Motion { x: 500.0, y: 300.0, scale: 4.0 })
  expect camera.zoom == 4 and (camera.to_window(under) - vec2(500, 300)).length() < 0.01
}

test "no window or gesture shows the edge of the meadow" (
  width: u16,
  height: u16,
  moves: List<(i16, i16, u8)>,
  card: Choice?,
) {
  var camera = Camera()
  camera.window = vec2(F32(width) + 1, F32(height) + 1)
  expect grass.size_for(camera.window).max_abs_component() <= 2 * framing.longest_view + 300
  camera.card = card.map(chosen => chosen.card())
  for (dx, dy, scale) in moves {
    camera.follow(gestures.Motion {
      x: 0.0,
      y: 0.0,
      dx: F64(dx),
      dy: F64(dy),
      scale: F64(scale) / 50.0,
    })

    Camera2d { top_left, size } = camera.view()
    for corner in [top_left, top_left + size] {
      expect (corner / grass.size_for(camera.window)).max_abs_component() < 0.5001
    }
  }
}

test "a desktop's window fits the overview, and needs no grass beyond the meadow" {
  camera = overview(size: vec2(1760, 1100))
  expect camera.view() == Camera2d { top_left: vec2(-880, -510), size: vec2(1760, 1100) }
  expect grass.size_for(camera.window) == meadow_size and camera.closest_zoom() == 10
}

type PhoneWidth = Int where 320 <= it <= 540
type PhoneHeight = Int where 550 <= it <= 960

test "on a phone, zooming all the way out shows every clearing clear of the controls" (
  width: PhoneWidth,
  height: PhoneHeight,
  drag: (i8, i8),
) {
  var camera = overview(size: vec2(F32(width), F32(height)))
  for scale in [4.0, 0.25, 1.0] {
    camera.follow(gestures.Motion { x: 0.0, y: 0.0, dx: F64(drag.0), dy: F64(drag.1), scale })
  }

  (top, bottom) = (bars.masthead(camera.window).to.y, bars.zoom_buttons(camera.window).from.y)
  for clearing in map.clearings {
    for angle in List.filled_by(63, k => F32(k) / 10) {
      at = camera.to_window(clearing.center + direction(angle) * clearing.edge(angle))
      expect 0 < at.x < F32(width) and top < at.y < bottom
    }
  }
}

test "a phone can zoom in until a millimeter is over five pixels" {
  var camera = overview(size: vec2(390, 800))
  camera.follow(gestures.Motion { x: 195.0, y: 400.0, scale: 1000.0 })
  expect (camera.scale() - 5.333).abs() < 0.001
}

// ## With a card open

// Whether any of the clearing or the plants around it is covered, or out of the window.
fn is_hidden(nest: Size, camera: Camera) -> Bool {
  (clearing, window) = (map.clearings[nest], camera.window)
  card = camera.card_area() else panic("no card")
  covers = [card, bars.masthead(window), bars.toolbar(window), bars.zoom_buttons(window)]
  jar = bars.jar(window)
  List.filled_by(63, k => F32(k) / 10).any(angle => {
    at = camera.to_window(clearing.center + direction(angle) * (clearing.edge(angle) + 35))
    dot = Area { from: at, to: at + vec2(0.01, 0.01) }
    is_under_jar = (at - jar.center).length() < jar.radius()
    is_under_jar or not (0 < at.x < window.x) or covers.any(cover => cover.overlaps(dot))
  })
}

test "on an upright phone, the widest view has a card's nest in sight, and is as before once it closes" (
  width: PhoneWidth,
  height: PhoneHeight,
  choice: Choice,
  drag: (i8, i8),
) {
  var camera = overview(size: vec2(F32(width), F32(height)))
  before = copy camera
  camera.card = choice.card()
  expect not is_hidden(choice.nest, camera)
  for scale in [1.0, 4.0, 0.25] {
    camera.follow(gestures.Motion { x: 0.0, y: 0.0, dx: F64(drag.0), dy: F64(drag.1), scale })
  }

  expect not is_hidden(choice.nest, camera)
  camera.card = none
  expect (camera.view().top_left - before.view().top_left).length() < 0.01
  expect camera.scale() == before.scale()
}

type SidewaysWidth = Int where 568 <= it <= 1000
type SidewaysHeight = Int where 320 <= it <= 480

test "on a phone that's held sideways, it's in sight too" (
  width: SidewaysWidth,
  height: SidewaysHeight,
  choice: Choice,
) {
  var camera = overview(size: vec2(F32(width), F32(height)))
  camera.card = choice.card()
  expect not is_hidden(choice.nest, camera)
}

test "a card doesn't move the view on a desktop or a tablet, or close up on a phone" (
  choice: Choice,
) {
  (width, height, scale) =
    each((1280, 720, 1.0), (768, 1024, 1.0), (390, 800, 2.0), (320, 568, 9.0))
  var camera = overview(size: vec2(F32(width), F32(height)))
  camera.follow(gestures.Motion { x: 20.0, y: 300.0, scale })
  before = camera.view()
  camera.card = choice.card()
  expect (camera.view().top_left - before.top_left).length() < 0.01
  expect (camera.view().size - before.size).length() < 0.01
}

test "at 390 by 800, one press of Zoom in keeps the card's nest in the room beside the card" (
  choice: Choice,
) {
  var camera = overview(size: vec2(390, 800))
  camera.card = choice.card()
  target = camera.zoom_target().to_f64()
  camera.follow(gestures.Motion { x: target.x, y: target.y, scale: 2.0 })
  (at, room) = (
    camera.to_window(map.clearings[choice.nest].center),
    dodging.room_beside(choice.card(), camera.window),
  )
  expect room.from.x < at.x < room.to.x and room.from.y < at.y < room.to.y
}
