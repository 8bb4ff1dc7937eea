import shading
import test_tabs { BrowserTab, TestColor, css, open_blank_tab }
import ../draw/bars
import ../draw/jar
import ../driving { catch_up, click_tool, drag_tool, open_meadow, overview, redraw, zoom_in }
import ../looking { color_of, has_plant, is_millet, is_sand }
import ../meadow/pose { Pose }
import ../meadow/samples { great_nest, of_nest, paths, wheat_trail }
import ../rules/colony { Captive }

with test_tabs

// The colors at 60 places in a patch of the Great Nest's sand, between two of its bands.
fn patch(tab: BrowserTab, center: Vec2) -> List<TestColor> {
  List.filled_by(60, k => color_of(tab, center + vec2(F32(k % 6) * 4 - 10, F32(k / 6) * 6 - 27)))
}

fn is_stony(color: TestColor) -> Bool {
  (color.r - color.g).abs() < 16 and (color.g - color.b).abs() < 36
}

test "gravel and straw show where they're spread, until they're swept away" {
  set_time_limit(8m)
  tab = open_meadow()
  (east, west) = (vec2(235, 0), vec2(-230, 0))
  (bare_east, bare_west) = (patch(tab, east), patch(tab, west))
  expect bare_east.count(is_stony) < 8

  drag_tool(tab, "Gravel", east - vec2(0, 80), east + vec2(0, 80))
  redraw(tab)
  expect patch(tab, east).count(is_stony) > 25 and patch(tab, west) == bare_west

  drag_tool(tab, "Straw", west - vec2(0, 80), west + vec2(0, 80))
  drag_tool(tab, "Sweep", east - vec2(0, 80), east + vec2(0, 80))
  redraw(tab)
  expect patch(tab, east) == bare_east
  expect patch(tab, west).count(color => color.b < 110 and color.r > color.b + 40) > 30
}

test "sowing changes the plants of the trails that it touches" {
  set_time_limit(8m)
  tab = open_meadow()
  tab.click("Sow")
  tab.click("Poppy")
  expect tab.texts(css(".hint"))
    == ["Drag across trails to change their seeds. Poppy seeds are the lightest."]
  drag_tool(tab, "Sow", vec2(200, -150), vec2(200, 150))
  redraw(tab)

  ends = of_nest(great_nest, paths).map(path => path.plant())
  east = ends.filter(end => end.at.x > 300)
  expect east.count(end => has_plant(tab, end, :poppy)) > east.size * 3 / 4
  expect not ends.any(end => end.at.x < 0 and has_plant(tab, end, :poppy))
}

test "a plucked carrier leaves its seed behind and shows in the jar, until it's sent home" {
  set_time_limit(8m)
  (tab, meadow) = (open_meadow(), player.opening_meadow())
  trail = meadow.colony.trails[0]
  index = trail.ants.find_where(worker => worker.load is not none and worker.rest == 0)
    else panic("no carrier")
  pose = Pose.of(trail, meadow.paths[0], index)
  camera = zoom_in(tab, pose.at)
  (jar_center, gaster) =
    (bars.jar(camera.window).center, pose.at - pose.forward * (pose.reach * 0.63))
  expect not is_millet(color_of(tab, pose.at, camera))
    and not is_sand(color_of(tab, gaster, camera))

  click_tool(tab, "Pluck", pose.at, camera: camera)
  redraw(tab)
  expect tab.texts(css(".count")) == ["1 ant in the jar"]
  expect is_millet(color_of(tab, pose.at, camera)) and is_sand(color_of(tab, gaster, camera))
  captive = jar.figures([Captive { worker: trail.ants[index], home: 0 }], jar_center, 60)[0].pose
  expect color_of(tab, camera.to_meadow(jar_center), camera).b > 215
  head = captive.at + captive.forward * (captive.reach * 0.6)
  expect color_of(tab, camera.to_meadow(head), camera).b < 150

  tab.click("Send them home")
  redraw(tab)
  expect tab.count(css(".count")) == 0
  expect color_of(tab, camera.to_meadow(jar_center), camera).b < 200
}

test "an ant can be moved to another trail, one for each tap" {
  set_time_limit(8m)
  (tab, meadow) = (open_meadow(), player.opening_meadow())
  for on in [0, 20] {
    tiny = Pose.of(meadow.colony.trails[on], meadow.paths[on], 0).at
    click_tool(tab, "Pluck", tiny)
  }

  expect tab.texts(css(".count")) == ["2 ants in the jar"]
  target = meadow.paths[140].spot_at(130_000).at
  click_tool(tab, "Release", target)
  expect tab.texts(css(".count")) == ["1 ant in the jar"]

  click_tool(tab, "Look", target)
  expect tab.texts(css("aside h2")) == ["Sunflower Nest, trail 11"]
  expect tab.texts(css("aside b")) == ["tiny", "medium", "large", "giant"]
  expect tab.texts(css("aside li"))[0]
    == "tiny Helper: refuses 1 (too heavy), waits for a lighter seed"
}

test "two fingers zoom even with a tool in hand, and so do the keys" {
  tab = open_blank_tab()
  tab.add_touch_screen()
  tab.visit("/")
  tab.click("Gravel")
  tab.finger_down(css("canvas"), 300.0, 300.0)
  tab.finger_move(css("canvas"), 350.0, 300.0)
  expect tab.is_disabled("Zoom out")

  tab.finger_down(css("canvas"), 400.0, 300.0, finger: 2)
  tab.finger_move(css("canvas"), 500.0, 300.0, finger: 2)
  expect tab.is_enabled("Zoom out")

  tab.press_in(css("canvas"), "0")
  expect tab.is_disabled("Zoom out")
}

// The first finger lands at `at`, a moment before the second.
fn pinch(tab: BrowserTab, at: Vec2) {
  (x, y) = (F64(at.x), F64(at.y))
  tab.finger_down(css("canvas"), x, y)
  catch_up()
  tab.finger_down(css("canvas"), x - 60.0, y, finger: 2)
  tab.finger_move(css("canvas"), x - 120.0, y, finger: 2)
  tab.finger_up(finger: 2)
  tab.finger_up()
  catch_up()
}

test "a pinch plucks no ant" {
  set_time_limit(8m)
  tab = open_meadow(has_touch: true)
  tab.click("Pluck")
  pinch(tab, vec2(540, 255))
  expect tab.is_enabled("Zoom out") and tab.texts(css(".count")).is_empty()
}

fn place_of_an_ant() -> Vec2 {
  Pose.of(player.opening_meadow().colony.trails[wheat_trail], paths[wheat_trail], 1).at
}

// Watches that ant's trail, and returns where in the window the ant is.
fn watch_an_ant(tab: BrowserTab) -> Vec2 {
  at = place_of_an_ant()
  click_tool(tab, "Look", at)
  overview().to_window(at)
}

// Used on that ant in this order, each of these changes what the panels say.
const tools_in_turn: List<Text> = ["Gravel", "Straw", "Sweep", "Sow", "Pluck", "Release", "Teach"]

fn panels(tab: BrowserTab) -> (List<Text>, Int, Int) {
  (gravel, straw) = (tab.count(css(".ground-gravel")), tab.count(css(".ground-straw")))
  (tab.texts(css("aside li, .count")), gravel, straw)
}

test "a finger uses each tool by a tap or a drag, and not by a pinch or a touch that's canceled" {
  set_time_limit(8m)
  slide = each(0.0, 20.0)
  tab = open_meadow(has_touch: true)
  at = watch_an_ant(tab)
  (x, y) = (F64(at.x), F64(at.y))
  for tool in tools_in_turn {
    tab.click(tool)
    before = panels(tab)
    pinch(tab, at)
    tab.press_in(css("canvas"), "0")
    tab.finger_down(css("canvas"), x, y)
    tab.cancel_touch()
    catch_up()
    expect panels(tab) == before

    tab.finger_down(css("canvas"), x, y)
    tab.finger_move(css("canvas"), x + slide, y)
    tab.finger_up()
    catch_up()
    expect panels(tab) != before
  }
}

test "Enter opens the card of a trail in the middle of the window" {
  set_time_limit(8m)
  tab = open_meadow()
  tab.press_in(css("canvas"), "enter")
  catch_up()
  expect tab.has_text(css("aside h2"), "Great Nest")
}

test "the keys alone can aim at an ant, and use each tool on it" {
  set_time_limit(8m)
  (tab, ant) = (open_meadow(), overview().to_window(place_of_an_ant()))
  presses = ((ant - overview().window / 2) / 8).map(shading.round)
  tab.focus(css("canvas"))
  for _ in 0..presses.x.to_int_clamped() + 1 { tab.press("shift+right") }
  for _ in 0..presses.y.to_int_clamped() + 1 { tab.press("shift+down") }
  for back in ["shift+left", "shift+up"] { tab.press(back) }
  tab.press("space")
  catch_up()
  expect tab.texts(css("aside h2")) == ["Wheat Nest, trail 3"]

  ring = tab.bounding_box(css(".aim"))
  middle = vec2(F32(ring.x + ring.width / 2.0), F32(ring.y + ring.height / 2.0))
  expect (middle - ant).length() < 6

  for index in 0..tools_in_turn.size {
    before = panels(tab)
    tab.press("{index + 2}")
    tab.press("enter")
    catch_up()
    expect panels(tab) != before
  }
}

test "Enter ends a mouse's stroke, and doesn't join it up with the aim" {
  set_time_limit(8m)
  tab = open_meadow()
  tab.click("Pluck")
  for _ in 0..12 { tab.press_in(css("canvas"), "shift+right") }

  // The mouse starts on the grass, and the Great Nest lies between it and the aim.
  tab.point_at(css("canvas"), 60.0, 300.0)
  tab.pointer_down()
  tab.press("enter")
  tab.point_at(css("canvas"), 440.0, 150.0)
  tab.pointer_up()
  catch_up()
  expect tab.texts(css(".count")) == ["1 ant in the jar"]
}
