import shading { Vec2, vec2 }
import test_tabs { BoundingBox, BrowserTab, css, wait }
import ../looking { open_phone }

with test_tabs

// The aim starts just below the Great Nest.
fn aim_at_a_trail(tab: BrowserTab) {
  for _ in 0..6 { tab.press_in(css("canvas"), "shift+up") }
}

// A slow phone can draw the card after the finger lifts, and before the browser sends its click. A
// test has no frame there, so the keys open the card while the finger is still down. They then take
// up Sweep, so that lifting doesn't choose a trail over again.
fn tap_slowly(tab: BrowserTab, at: Vec2) {
  aim_at_a_trail(tab)
  tab.finger_down(css("canvas"), F64(at.x), F64(at.y))
  for key in ["enter", "4"] { tab.press(key) }
  wait(34ms)
  tab.finger_up()
  wait(34ms)
}

fn is_at(tab: BrowserTab, button: Str, at: Vec2) -> Bool {
  spot = BoundingBox { x: F64(at.x), y: F64(at.y), width: 1.0, height: 1.0 }
  tab.bounding_box(button).overlaps(spot)
}

fn figures_and_crew(tab: BrowserTab) -> List<Text> { tab.texts(css("header dd, aside li")) }

test "a tap on a trail doesn't press the Reverse order that appears under it, and the next one does" {
  set_time_limit(8m)
  (tab, at) = (open_phone(390, 664), vec2(310, 170))
  aim_at_a_trail(tab)
  tab.press("enter")
  wait(34ms)
  untouched = figures_and_crew(tab)
  tab.click("Reverse order")
  wait(34ms)
  reversed_once = figures_and_crew(tab)
  expect reversed_once != untouched

  tab.reload()
  wait(34ms)
  tap_slowly(tab, at)
  expect is_at(tab, "Reverse order", at) and figures_and_crew(tab) == untouched
  tab.tap("Reverse order")
  wait(34ms)
  expect figures_and_crew(tab) == reversed_once
}

test "nor does it press Compare habits" {
  set_time_limit(8m)
  (tab, at) = (open_phone(390, 664), vec2(100, 205))
  tap_slowly(tab, at)
  expect is_at(tab, "Compare habits", at) and tab.count(css("progress, .tile")) == 0
  tab.tap("Compare habits")
  wait(34ms)
  expect tab.count(css("progress, .tile")) > 0
}
