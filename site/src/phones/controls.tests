// Tests of how the controls share a phone's window.
import shading { Vec2, vec2 }
import test_tabs { BrowserTab, css, wait }
import ../draw/bars
import ../driving {
  areas_of, catch_up, click_tool, label_of, open_meadow, open_phone, overview, resize,
  wait_for_comparison,
}
import ../meadow/map
import ../meadow/samples { great_nest, place_on, wheat_trail }
import ./helpers { controls_of, is_on_screen, is_within }

with test_tabs

fn expect_controls_apart(tab: BrowserTab, window: Vec2) {
  controls = controls_of(tab)
  for index, control in controls {
    expect is_on_screen(control, window)
    expect (window, controls[..index].filter(other => other.overlaps(control))) == (window, [])
  }
}

test "on a phone, every panel is in the window and clear of the others" {
  set_time_limit(8m)
  tab = open_meadow()
  click_tool(tab, "Look", vec2(200, 0))
  tab.click("Sow")
  expect_controls_apart(tab, resize(tab, 390, 800))
  expect controls_of(tab).size == 10
}

test "on a short phone the zoom buttons are in sight and work, with the Great Nest's card or none" {
  set_time_limit(8m)
  tab = open_phone(390, 800)
  for has_card in [true, false] {
    if has_card { tab.tap(label_of(great_nest)) } else { tab.tap("Close") }
    for (width, height) in [(844, 390), (640, 360), (568, 320), (375, 553), (320, 568)] {
      expect_controls_apart(tab, resize(tab, width, height))
      expect (tab.count(css("aside")) == 1) == has_card and tab.count(css(".zoom button")) == 3
      tab.tap("Zoom in")
      expect tab.is_enabled("Zoom out")
      tab.tap("Show all")
      expect tab.is_disabled("Zoom out")
    }
  }
}

// Plucks an ant of the Wheat Nest, and opens a trail's card with its comparison.
fn fill_jar_and_card(tab: BrowserTab, window: Vec2, on: Size) {
  camera = overview(size: window)
  (wheat, at) = (place_on(wheat_trail), place_on(on))
  click_tool(tab, "Pluck", wheat, camera: camera)
  click_tool(tab, "Look", at, camera: camera)
  tab.press_in("Compare habits", "enter")
  wait_for_comparison(tab)
}

test "at 800 by 390 nothing lies over a comparison, and scrolling shows each habit whole" {
  set_time_limit(8m)
  (tab, window) = (open_phone(800, 390), vec2(800, 390))
  fill_jar_and_card(tab, window, 31)
  expect tab.has_text(css("aside h2"), "Great Nest, trail") and tab.count(css("mark")) > 0
  for tool in ["Teach", "Sow", "Pluck"] {
    tab.tap(tool)
    expect tab.count(css(".choices")) == 1
    expect_controls_apart(tab, window)

    card = areas_of(tab, "aside")[0]
    tab.scroll_by(css("aside"), 0.0, F64(areas_of(tab, ".tile")[0].to.y - card.to.y + 8))
    wait(500ms)
    expect areas_of(tab, ".tile, .tile *").all(part => is_within(part, card))
  }
}

// The smallest and the largest phones, common ones, and some on each side of a change of layout.
const windows: List<(Int, Int)> = [
  (320, 550), (320, 624), (320, 625), (360, 640), (390, 664), (430, 932), (540, 550), (540, 625),
  (568, 320), (568, 359), (568, 360), (568, 480), (667, 375), (721, 320), (844, 390), (960, 320),
  (961, 360), (1100, 480),
]

// Every button and figure is there, and no button is under 32 pixels tall or 28 wide.
fn expect_whole_bars(tab: BrowserTab) {
  (panels, buttons) = (areas_of(tab, "footer .panel"), areas_of(tab, "footer button"))
  expect tab.count(css("footer .bar:last-child button, header dd, header button")) == 11 + 5 + 1
  for button in buttons {
    size = button.to - button.from
    expect size.x >= 28 and size.y >= 32 and panels.any(panel => is_within(button, panel))
  }

  expect not tab.overflows_horizontally(css("h1, dl, dl div, footer > *, footer button, aside"))
}

test "in any phone's window, with any tool and any card or none, no control covers another" {
  set_time_limit(32m)

  // These trails' cards go on the right and on the left.
  (on, has_card) = each((100, true), (190, true), (100, false))
  tab = open_phone(880, 550)
  fill_jar_and_card(tab, vec2(880, 550), on)
  if not has_card { tab.press_in("Close", "enter") }
  for (width, height) in windows {
    window = resize(tab, width, height)
    for key in 1..=8 {
      tab.press("{key}")
      expect_controls_apart(tab, window)
      expect_whole_bars(tab)
      expect tab.count(css(".choices")) == if key >= 5 { 1 } else { 0 }
    }
  }
}

test "the hint is left out just where a phone has no room for it" {
  set_time_limit(8m)
  tab = open_phone(390, 800)
  for (tool, width, height, is_shown) in [
    ("Sow", 390, 625, true), ("Sow", 390, 624, false), ("Look", 390, 624, true),
    ("Sow", 844, 360, true), ("Sow", 844, 359, false), ("Look", 844, 359, false),
  ] {
    window = resize(tab, width, height)
    tab.tap(tool)
    expect (tool, window, tab.is_visible(css(".hint"))) == (tool, window, is_shown)
  }

  resize(tab, 844, 390)
  tab.tap(label_of(great_nest))
  catch_up()
  expect tab.count(css("aside")) == 1 and tab.is_visible(css(".hint"))
  tab.tap("Sow")
  expect not tab.is_visible(css(".hint"))
}

test "the controls are where the camera and the labels take them to be" {
  set_time_limit(8m)
  tab = open_meadow()
  at = place_on(wheat_trail)
  click_tool(tab, "Look", at)
  for (width, height) in [
    (320, 568), (390, 800), (600, 900), (844, 390), (960, 600), (961, 600), (1120, 700),
    (1440, 900), (320, 550), (540, 624), (540, 625), (568, 320), (568, 360), (1100, 480),
  ] {
    window = resize(tab, width, height)
    for (found, expected) in [
      (areas_of(tab, "h1, header .panel"), bars.masthead(window)),
      (areas_of(tab, "footer > *"), bars.toolbar(window)),
      (areas_of(tab, ".zoom button"), bars.zoom_buttons(window)),
      (areas_of(tab, "aside"), bars.card(window, :left)),
    ] {
      expect not found.is_empty()
      expect (window, found.filter(area => not is_within(area, expected))) == (window, [])
    }
  }
}
