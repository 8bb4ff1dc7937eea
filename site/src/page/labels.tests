import shading { Vec2, vec2 }
import test_tabs { BrowserTab, css, wait }
import extra/gestures
import ../looking { areas_of, open_meadow, open_phone }

with test_tabs

fn figures(tab: BrowserTab, selector: Literal) -> List<Int> {
  tab.texts(css(selector)).map(text => text.replace(",", "").to_int() else panic("not a number"))
}

test "each nest's label has its name and its last minute's seeds, which follow Hurry and hold in a pause" {
  set_time_limit(8m)
  tab = open_meadow()
  var meadow = player.opening_meadow()
  expect tab.texts(css(".nest-label > :first-child"))
    == ["Great Nest", "Poppy Nest", "Sunflower Nest", "Wheat Nest", "Nest of Equals"]

  // The page opens a minute in, so that's all the seeds so far.
  firsts = [0, 84, 130, 168, 214, 250]
  expect figures(tab, ".nest-label b") == List.filled_by(
    5,
    nest => meadow.colony.trails[firsts[nest]..firsts[nest + 1]].sum(
      trail => trail.delivered.sum()
    ),
  )
  expect figures(tab, ".nest-label b").sum() == figures(tab, "header dd:not(:last-child > *)")[3]

  // In a hurry, a second takes 200 ms. These readings are a third of the way into each.
  tab.click("Hurry")
  wait(67ms)
  for _ in 0..8 {
    wait(200ms)
    meadow.run_for(1)
    expect figures(tab, ".nest-label b") == meadow.intakes.map(intake => intake.last_minute())
  }

  tab.click("Pause")
  wait(2s)
  expect figures(tab, ".nest-label b") == meadow.intakes.map(intake => intake.last_minute())
}

test "a brush works through a label, and so does the wheel" {
  set_time_limit(8m)
  tab = open_meadow()
  label = areas_of(tab, ".nest-label")[3]
  middle = ((label.from + label.to) / 2).to_f64()
  nest = looking.overview().to_window(map.clearings[3].center).to_f64()
  tab.click("Pluck")
  tab.point_at(css("canvas"), middle.x, middle.y)
  tab.pointer_down()
  tab.point_at(css("canvas"), nest.x, nest.y)
  tab.pointer_up()
  wait(34ms)
  expect tab.count(css(".count")) == 1 and tab.count(css("aside")) == 0

  tab.click("Look")
  tab.scroll_by(css(".nest-label", showing: "Wheat Nest"), 0.0, -200.0)
  expect tab.is_enabled("Zoom out")
}

// ## Fingers

fn middles_of_labels(tab: BrowserTab) -> List<Vec2> {
  areas_of(tab, ".nest-label").map(label => ((label.from + label.to) / 2).map(shading.round))
}

test "a finger that slides from a label drags the view, and opens no card" {
  set_time_limit(8m)
  tab = open_phone(1280, 720)
  before = areas_of(tab, ".nest-label")[0]
  at = middles_of_labels(tab)[0].to_f64()
  tab.finger_down(css("main"), at.x, at.y)
  tab.finger_move(css("main"), at.x + 60.0, at.y)
  tab.finger_up()
  wait(34ms)
  expect (areas_of(tab, ".nest-label")[0].from - before.from - vec2(60, 0)).length() < 0.1
  expect tab.count(css("aside")) == 0
}

test "a touch on a label that's canceled opens no card" {
  set_time_limit(8m)
  tab = open_phone(390, 800)
  at = middles_of_labels(tab)[0].to_f64()
  tab.finger_down(css("main"), at.x, at.y)
  tab.cancel_touch()
  wait(34ms)
  expect tab.count(css("aside")) == 0
}

// The fingers land in this order, and spread in turn to twice the distance. The labels then have to
// be where a view that's twice as close has them.
fn expect_pinch(tab: BrowserTab, first: Vec2, second: Vec2) {
  // The one that's nearer the edge has less room.
  share: F32 = if (first.x - 195).abs() > (second.x - 195).abs() { 0.125 } else { 0.875 }
  first_end = first + (first - second) * share
  second_end = second + (second - first) * (1 - share)
  for index, at in [first, second] {
    tab.finger_down(css("main"), F64(at.x), F64(at.y), finger: index + 1)
  }

  for index, at in [first_end, second_end] {
    tab.finger_move(css("main"), F64(at.x), F64(at.y), finger: index + 1)
  }

  for finger in [1, 2] { tab.finger_up(finger: finger) }
  wait(34ms)
  expect tab.count(css("aside")) == 0 and tab.is_enabled("Zoom out")

  var camera = looking.overview(size: vec2(390, 800))
  for (still, scale) in [(second, F64(1 + share)), (first_end, F64(2 / (1 + share)))] {
    camera.follow(gestures.Motion { x: F64(still.x), y: F64(still.y), scale })
  }

  (shown, expected) = (areas_of(tab, ".nest-label"), label_places(camera).filter_map(each => each))
  expect shown.size == expected.size
  for index, area in shown { expect (area.from - expected[index].from).length() < 1 }
}

test "a pinch with a finger on the Great Nest's label zooms, and a tap there opens its card" {
  set_time_limit(8m)
  tab = open_phone(390, 800)
  label = middles_of_labels(tab)[0]
  expect_pinch(tab, label, label + vec2(0, 80))

  tab.tap("Show all")
  tab.tap(css(".nest-label", showing: "Great Nest"))
  wait(34ms)
  expect tab.texts(css("aside h2")) == ["Great Nest"]
}

test "a pinch is the same with either finger on any label, or both, and each label takes a tap" {
  set_time_limit(16m)
  tab = open_phone(390, 800)
  labels = middles_of_labels(tab)
  on_meadow = vec2(195, 380)
  expect labels.size == 5
  for nest, label in labels {
    others = labels.filter(other => other != label)
    neighbor = others.min_by(other => (other - label).length()) else panic("four others")
    for (first, second) in [(label, on_meadow), (on_meadow, label), (label, neighbor)] {
      expect_pinch(tab, first, second)
      tab.tap("Show all")
    }

    tab.tap(css(".nest-label", showing: map.clearings[nest].name))
    wait(34ms)
    expect tab.texts(css("aside h2")) == [map.clearings[nest].name]
    tab.tap("Close")
    wait(34ms)
  }
}
