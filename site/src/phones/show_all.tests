// Tests that a phone's widest view shows all five nests and their labels.
import shading { Vec2, vec2 }
import test_tabs { css }
import extra/gestures
import ../draw/bars
import ../driving {
  areas_of, catch_up, click_tool, label_of, open_meadow, open_phone, overview, redraw, resize,
}
import ../looking { is_green }
import ../meadow/map
import ../meadow/samples { sunflower_nest }
import ../page/label_places { label_places }
import ./helpers {
  Sideways, Upright, bars_in, controls_of, is_clear_of, is_drawn, is_on_screen, outline_of,
  square_around,
}

// ## By the camera's figures

fn expect_all_shown(window: Vec2) {
  camera = overview(size: window)
  var parts = label_places(camera).filter_map(place => place)
  expect (window, parts.size) == (window, 5)

  for nest in 0..5 { parts.append(outline_of(nest, camera)) }
  hidden =
    parts.filter(part => not (is_on_screen(part, window) and is_clear_of(part, bars_in(window))))
  expect (window, hidden) == (window, [])
}

test "on any upright phone, the widest view has all five nests and their labels clear of the controls" (
  phone: Upright,
) {
  expect_all_shown(phone.window())
}

test "the same goes for any sideways phone" (phone: Sideways) { expect_all_shown(phone.window()) }

test "the same goes for the phones that have the least room" {
  (width, height) =
    each((320, 550), (320, 625), (568, 320), (568, 360), (568, 480), (1000, 320), (1000, 360))
  expect_all_shown(vec2(F32(width), F32(height)))
}

test "on an upright phone, zooming all the way out shows every clearing clear of the controls" (
  phone: Upright,
  drag: (i8, i8),
) {
  window = phone.window()
  var camera = overview(size: window)
  for scale in [4.0, 0.25, 1.0] {
    camera.follow(gestures.Motion { x: 0.0, y: 0.0, dx: F64(drag.0), dy: F64(drag.1), scale })
  }

  (top, bottom) = (bars.masthead(window).to.y, bars.zoom_buttons(window).from.y)
  for nest in 0..5 {
    for dot in outline_of(nest, camera) {
      expect 0 < dot.from.x < window.x and top < dot.from.y < bottom
    }
  }
}

// ## In the browser

test "on a phone, Show all shows all five nests, and no control covers one" with test_tabs {
  set_time_limit(8m)
  (tab, camera) = (open_meadow(), overview(size: vec2(390, 800)))

  // The smallest holes are two CSS pixels wide, so it takes a phone's fine screen to show them.
  resize(tab, 390, 800, pixel_ratio: 2.0)
  for button in ["Teach", "Zoom in", "Zoom in", "Show all"] { tab.click(button) }
  redraw(tab)
  controls = controls_of(tab) + areas_of(tab, "footer button")
  expect controls.all(control => control.from.x >= 0 and control.to.x <= 390)
  for nest in 0..5 {
    expect is_drawn(tab, nest, camera)
    square = square_around(nest, camera)
    expect square.from.x > 0 and square.to.x < 390 and is_clear_of(square, controls)
  }

  // The jar keeps below the nests and their labels.
  click_tool(tab, "Pluck", vec2(200, 0), camera: camera)
  redraw(tab)
  middle = bars.jar(camera.window).center.to_f64()
  labels = areas_of(tab, ".nest-label")
  label_bottom = F64(labels[sunflower_nest].to.y)
  expect labels.size == 5 and tab.color_at(css("canvas"), middle.x, middle.y).b > 215
  expect is_green(tab.color_at(css("canvas"), middle.x, label_bottom)) and middle.y > label_bottom

  // There's grass right to the top and the bottom of the window.
  for y in [4.0, 796.0] {
    row = List.filled_by(60, k => tab.color_at(css("canvas"), F64(k) * 6.0 + 9.0, y))
    expect row.all(is_green) and row.count(color => color.g > 50) > 4
  }
}

test "on a sideways phone, Show all has every nest and label clear, and each label opens its card"
    with test_tabs {
  set_time_limit(8m)
  tab = open_phone(844, 340)
  for (width, height) in [(844, 340), (932, 370), (800, 360), (568, 320)] {
    camera = overview(size: resize(tab, width, height))
    for button in ["Zoom in", "Show all"] { tab.tap(button) }
    labels = areas_of(tab, ".nest-label")
    nests = List.filled_by(5, nest => square_around(nest, camera))
    expect labels.size == 5
    for control in controls_of(tab) {
      expect (nests + labels).filter(area => area.overlaps(control)) == []
    }

    for nest, clearing in map.clearings {
      tab.tap(label_of(nest))
      catch_up()
      expect tab.texts(css("aside h2")) == [clearing.name]
      tab.tap("Close")
      catch_up()
    }
  }
}
