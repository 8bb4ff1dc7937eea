import shading { Vec2, vec2 }
import test_tabs { BrowserTab, css, wait }
import extra/gestures
import ../driving {
  areas_of, catch_up, drag_mouse, figures, label_of, numbers_in, open_meadow, open_phone, overview,
}
import ../meadow/samples { great_nest, last_minutes, of_nest, wheat_nest }

with test_tabs

test "each nest's label has its name and its last minute's seeds, which follow Hurry and hold in a pause" {
  set_time_limit(8m)
  tab = open_meadow()
  var meadow = player.opening_meadow()
  expect tab.texts(css(".nest-label > :first-child"))
    == ["Great Nest", "Poppy Nest", "Sunflower Nest", "Wheat Nest", "Nest of Equals"]

  // The page opens a minute in, so that's all the seeds so far.
  expect numbers_in(tab, ".nest-label b") == List.filled_by(
    5,
    nest => of_nest(nest, meadow.colony.trails).sum(trail => trail.delivered.sum()),
  )
  expect numbers_in(tab, ".nest-label b").sum() == figures(tab).ledger.delivered

  // In a hurry, a second takes 200 ms. These readings are a third of the way into each.
  tab.click("Hurry")
  wait(67ms)
  for _ in 0..8 {
    wait(200ms)
    meadow.run_for(1)
    expect numbers_in(tab, ".nest-label b") == last_minutes(meadow)
  }

  tab.click("Pause")
  wait(2s)
  expect numbers_in(tab, ".nest-label b") == last_minutes(meadow)
}

test "a brush works through a label, and so does the wheel" {
  set_time_limit(8m)
  tab = open_meadow()
  label = areas_of(tab, ".nest-label")[wheat_nest]
  tab.click("Pluck")
  drag_mouse(
    tab,
    (label.from + label.to) / 2,
    overview().to_window(map.clearings[wheat_nest].center),
  )
  catch_up()
  expect tab.count(css(".count")) == 1 and tab.count(css("aside")) == 0

  tab.click("Look")
  tab.scroll_by(label_of(wheat_nest), 0.0, -200.0)
  expect tab.is_enabled("Zoom out")
}

// ## Fingers

fn middles_of_labels(tab: BrowserTab) -> List<Vec2> {
  areas_of(tab, ".nest-label").map(label => ((label.from + label.to) / 2).map(shading.round))
}

test "a finger that slides from a label drags the view, and opens no card" {
  set_time_limit(8m)
  tab = open_phone(1280, 720)
  before = areas_of(tab, ".nest-label")[great_nest]
  at = middles_of_labels(tab)[great_nest].to_f64()
  tab.finger_down(css("main"), at.x, at.y)
  tab.finger_move(css("main"), at.x + 60.0, at.y)
  tab.finger_up()
  catch_up()
  expect (areas_of(tab, ".nest-label")[great_nest].from - before.from - vec2(60, 0)).length() < 0.1
  expect tab.count(css("aside")) == 0
}

test "a touch on a label that's canceled opens no card" {
  set_time_limit(8m)
  tab = open_phone(390, 800)
  at = middles_of_labels(tab)[great_nest].to_f64()
  tab.finger_down(css("main"), at.x, at.y)
  tab.cancel_touch()
  catch_up()
  expect tab.count(css("aside")) == 0
}

// The fingers land in this order, and spread in turn to twice the distance. The labels then have to
// be where a view that's twice as close has them.
fn expect_pinch(tab: BrowserTab, first: Vec2, second: Vec2) {
  // The one that's nearer the edge has less room.
  share: F32 = if (first.x - 195).abs() > (second.x - 195).abs() { 0.125 } else { 0.875 }
  first_end = first + (first - second) * share
  second_end = second + (second - first) * (1 - share)
  for index, at in [first, second] {
    tab.finger_down(css("main"), F64(at.x), F64(at.y), finger: index + 1)
  }

  for index, at in [first_end, second_end] {
    tab.finger_move(css("main"), F64(at.x), F64(at.y), finger: index + 1)
  }

  for finger in [1, 2] { tab.finger_up(finger: finger) }
  catch_up()
  expect tab.count(css("aside")) == 0 and tab.is_enabled("Zoom out")

  var camera = overview(size: vec2(390, 800))
  for (still, scale) in [(second, F64(1 + share)), (first_end, F64(2 / (1 + share)))] {
    camera.follow(gestures.Motion { x: F64(still.x), y: F64(still.y), scale })
  }

  (shown, expected) = (areas_of(tab, ".nest-label"), label_places(camera).filter_map(each => each))
  expect shown.size == expected.size
  for index, area in shown { expect (area.from - expected[index].from).length() < 1 }
}

test "a pinch with a finger on the Great Nest's label zooms, and a tap there opens its card" {
  set_time_limit(8m)
  tab = open_phone(390, 800)
  label = middles_of_labels(tab)[great_nest]
  expect_pinch(tab, label, label + vec2(0, 80))

  tab.tap("Show all")
  tab.tap(label_of(great_nest))
  catch_up()
  expect tab.texts(css("aside h2")) == ["Great Nest"]
}

test "a pinch is the same with either finger on any label, or both, and each label takes a tap" {
  set_time_limit(16m)
  tab = open_phone(390, 800)
  labels = middles_of_labels(tab)
  on_meadow = vec2(195, 380)
  expect labels.size == 5
  for nest, label in labels {
    others = labels.filter(other => other != label)
    neighbor = others.min_by(other => (other - label).length()) else panic("four others")
    for (first, second) in [(label, on_meadow), (on_meadow, label), (label, neighbor)] {
      expect_pinch(tab, first, second)
      tab.tap("Show all")
    }

    tab.tap(label_of(nest))
    catch_up()
    expect tab.texts(css("aside h2")) == [map.clearings[nest].name]
    tab.tap("Close")
    catch_up()
  }
}
