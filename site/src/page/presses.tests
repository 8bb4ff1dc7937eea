import shading { Vec2, vec2 }
import test_tabs { BoundingBox, BrowserTab, css }
import ../driving { areas_of, catch_up, label_of, open_phone, wait_for_comparison }
import ../meadow/samples { great_nest }

with test_tabs

// The aim starts just below the Great Nest.
fn aim_at_a_trail(tab: BrowserTab) {
  for _ in 0..6 { tab.press_in(css("canvas"), "shift+up") }
}

// A slow phone can draw the card after the finger lifts, and before the browser sends its click. A
// test has no frame there, so the keys open the card while the finger is still down. They then take
// up Sweep, so that lifting doesn't choose a trail over again.
fn tap_slowly(tab: BrowserTab, at: Vec2) {
  aim_at_a_trail(tab)
  tab.finger_down(css("canvas"), F64(at.x), F64(at.y))
  for key in ["enter", "4"] { tab.press(key) }
  catch_up()
  tab.finger_up()
  catch_up()
}

fn is_at(tab: BrowserTab, button: Str, at: Vec2) -> Bool {
  spot = BoundingBox { x: F64(at.x), y: F64(at.y), width: 1.0, height: 1.0 }
  tab.bounding_box(button).overlaps(spot)
}

fn figures_and_crew(tab: BrowserTab) -> List<Text> { tab.texts(css("header dd, aside li")) }

test "a tap on a trail doesn't press the Reverse order that appears under it, and the next one does" {
  set_time_limit(8m)
  (tab, at) = (open_phone(390, 664), vec2(310, 170))
  aim_at_a_trail(tab)
  tab.press("enter")
  catch_up()
  untouched = figures_and_crew(tab)
  tab.click("Reverse order")
  catch_up()
  reversed_once = figures_and_crew(tab)
  expect reversed_once != untouched

  tab.reload()
  catch_up()
  tap_slowly(tab, at)
  expect is_at(tab, "Reverse order", at) and figures_and_crew(tab) == untouched
  tab.tap("Reverse order")
  catch_up()
  expect figures_and_crew(tab) == reversed_once
}

test "nor does it press Compare habits" {
  set_time_limit(8m)
  (tab, at) = (open_phone(390, 664), vec2(100, 205))
  tap_slowly(tab, at)
  expect is_at(tab, "Compare habits", at) and tab.count(css("progress, .tile")) == 0
  tab.tap("Compare habits")
  catch_up()
  expect tab.count(css("progress, .tile")) > 0
}

// Each of these brings buttons to a place where there were none, or others.
table Arrival          | buttons: Literal {
  trail_card           | "aside button"
  nest_card            | "aside button"
  results              | ".tile button"
  seeds                | ".choices button"
  habits               | ".choices button"
  toolbar_behind_guide | "[aria-label='The whole meadow'] button"
}

fn prepare(tab: BrowserTab, arrival: Arrival) {
  if tab.count(css("aside")) > 0 { tab.click("Close") }
  tab.press("1")
  match arrival {
    :results => tab.press_in(css("canvas"), "enter")
    :toolbar_behind_guide => tab.click("How it works")
    else => {}
  }

  catch_up()
}

fn bring(tab: BrowserTab, arrival: Arrival) {
  match arrival {
    :trail_card => tab.press_in(css("canvas"), "enter")
    :nest_card => tab.press_in(label_of(great_nest), "enter")
    :results => {
      tab.press_in("Compare habits", "enter")
      wait_for_comparison(tab)
    }
    :seeds => tab.press("5")
    :habits => tab.press("8")
    :toolbar_behind_guide => tab.press("escape")
  }

  if arrival is :trail_card | :nest_card { tab.press("4") }
  catch_up()
}

test "a touch presses no button that came after it landed, whichever that is" {
  set_time_limit(16m)
  tab = open_phone(430, 932)
  for arrival in Arrival.all {
    prepare(tab, arrival)
    bring(tab, arrival)
    untouched = tab.screen()
    for button in areas_of(tab, arrival.buttons) {
      middle = ((button.from + button.to) / 2).to_f64()
      prepare(tab, arrival)
      top = css(if arrival == :toolbar_behind_guide { "dialog" } else { "main" })
      corner = tab.bounding_box(top)
      tab.finger_down(top, middle.x - corner.x, middle.y - corner.y)
      bring(tab, arrival)
      tab.finger_up()
      catch_up()
      expect (arrival, tab.screen()) == (arrival, untouched)
    }
  }
}
