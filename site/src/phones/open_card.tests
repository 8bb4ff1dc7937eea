// Tests that a phone keeps a nest in sight while its card, or one of its trails', is open.
import shading { vec2 }
import test_tabs { BrowserTab, css }
import extra/gestures
import ../draw/bars
import ../draw/camera { Camera }
import ../draw/dodging { OpenCard }
import ../driving {
  areas_of, catch_up, click_tool, label_of, open_meadow, overview, redraw, resize,
  wait_for_comparison,
}
import ../meadow/map
import ../meadow/samples { great_nest, place_on, poppy_nest }
import ../page/label_places { label_places }
import ./helpers {
  Choice, Sideways, Upright, bars_in, controls_of, is_clear_of, is_drawn, outline_of, square_around,
}

// ## By the camera's figures

// Whether any of the clearing or the plants around it is covered, or out of the window.
fn is_hidden(nest: Size, camera: Camera) -> Bool {
  (window, jar) = (camera.window, bars.jar(camera.window))
  covers = bars_in(window) + [camera.card_area() else panic("no card")]
  outline_of(nest, camera).any(dot => {
    is_under_jar = (dot.from - jar.center).length() < jar.radius()
    is_under_jar or not (0 < dot.from.x < window.x) or not is_clear_of(dot, covers)
  })
}

test "on an upright phone, the widest view has a card's nest in sight, and is as before once it closes" (
  phone: Upright,
  choice: Choice,
  drag: (i8, i8),
) {
  var camera = overview(size: phone.window())
  before = copy camera
  camera.card = choice.card()
  expect not is_hidden(choice.nest, camera)
  for scale in [1.0, 4.0, 0.25] {
    camera.follow(gestures.Motion { x: 0.0, y: 0.0, dx: F64(drag.0), dy: F64(drag.1), scale })
  }

  expect not is_hidden(choice.nest, camera)
  camera.card = none
  expect (camera.view().top_left - before.view().top_left).length() < 0.01
  expect camera.scale() == before.scale()
}

test "on a phone that's held sideways, it's in sight too" (phone: Sideways, choice: Choice) {
  var camera = overview(size: phone.window())
  camera.card = choice.card()
  expect not is_hidden(choice.nest, camera)
}

test "a card doesn't move the view on a desktop or a tablet, or close up on a phone" (
  choice: Choice,
) {
  (width, height, scale) =
    each((1280, 720, 1.0), (768, 1024, 1.0), (390, 800, 2.0), (320, 568, 9.0))
  var camera = overview(size: vec2(F32(width), F32(height)))
  camera.follow(gestures.Motion { x: 20.0, y: 300.0, scale })
  before = camera.view()
  camera.card = choice.card()
  expect (camera.view().top_left - before.top_left).length() < 0.01
  expect (camera.view().size - before.size).length() < 0.01
}

test "at 390 by 800, one press of Zoom in keeps the card's nest in the room beside the card" (
  choice: Choice,
) {
  var camera = overview(size: vec2(390, 800))
  camera.card = choice.card()
  target = camera.zoom_target().to_f64()
  camera.follow(gestures.Motion { x: target.x, y: target.y, scale: 2.0 })
  (at, room) = (
    camera.to_window(map.clearings[choice.nest].center),
    dodging.room_beside(choice.card(), camera.window),
  )
  expect room.from.x < at.x < room.to.x and room.from.y < at.y < room.to.y
}

test "on a phone, the label of the card's nest keeps clear of the card" {
  nest = each(0..5)
  var camera = overview(size: vec2(390, 800))
  camera.card = Choice { nest }.card()
  expect label_places(camera)[nest] is some(area)
    and not bars.card(camera.window, :right).overlaps(area)
}

// ## In the browser

// Whether the nest is drawn, with nothing over its sand or its plants.
fn is_in_sight(tab: BrowserTab, nest: Size, camera: Camera) -> Bool {
  is_drawn(tab, nest, camera)
    and is_clear_of(square_around(nest, camera, spare: 30), controls_of(tab))
}

test "on a phone, the nest that a card is about stays in sight, and closing it brings back all five"
    with test_tabs {
  set_time_limit(32m)
  tab = open_meadow()
  var camera = overview(size: vec2(390, 800))
  resize(tab, 390, 800, pixel_ratio: 2.0)
  labels_before = areas_of(tab, ".nest-label")

  tab.click(label_of(poppy_nest))
  catch_up()
  redraw(tab)
  camera.card = Choice { nest: poppy_nest }.card()
  expect tab.texts(css("aside h2")) == ["Poppy Nest"] and is_in_sight(tab, poppy_nest, camera)

  // Its buttons all show without scrolling.
  card = areas_of(tab, "aside")[0]
  expect areas_of(tab, "aside button").count(button => button.to.y < card.to.y) == 5

  // The tools follow the picture.
  at = place_on(31)
  click_tool(tab, "Look", at, camera: camera)
  tab.click("Compare habits")
  wait_for_comparison(tab)
  redraw(tab)
  camera.card = OpenCard { nest: great_nest, about: at }
  expect tab.texts(css("aside h2")) == ["Great Nest, trail 32"]
    and is_in_sight(tab, great_nest, camera)

  tab.click("Close")
  catch_up()
  redraw(tab)
  camera.card = none
  expect areas_of(tab, ".nest-label") == labels_before
  for nest in 0..5 { expect is_in_sight(tab, nest, camera) }
}
