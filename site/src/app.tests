import shading { Vec2, direction, vec2 }
import test_tabs { BrowserTab, TestColor, becomes_true, css, open_tab, role, wait }
import ./draw/bars { Area }
import ./draw/camera { Camera }
import ./draw/dodging { OpenCard }
import ./draw/seeds { Grain }
import ./driving {
  areas_of, catch_up, click_tool, drag_tool, label_of, open_meadow, overview, redraw,
  wait_for_comparison, zoom_in,
}
import ./looking {
  color_of, colors_around, has_plant, is_dark, is_green, is_millet, is_sand, is_shown, tint_of,
}
import ./meadow/brush { Brush }
import ./meadow/map
import ./meadow/pose { Pose }
import ./meadow/samples {
  great_nest, great_trail_count, of_nest, paths, place_on, poppy_nest, wheat_trail,
}
import ./page/player { opening_meadow }
import ./page/tools
import ./rules/ant { Ant, Habit }
import ./rules/pace { Caste }

with test_tabs

test "each nest is a dark hole in a sandy clearing, with green all around, and a ladybird in it" {
  set_time_limit(8m)
  tab = open_meadow()
  for clearing in map.clearings {
    expect is_dark(color_of(tab, clearing.center))
    expect colors_around(tab, clearing).count(is_sand) >= 8
  }

  ladybird = color_of(tab, vec2(-250, -400) + vec2(-0.6, -0.8) * 12 + vec2(0.8, -0.6) * 4)
  expect ladybird.r > 150 and ladybird.g < 90

  // Only blades of grass are this bright, and not the ground between them.
  grass = List.filled_by(40, k => color_of(tab, vec2(F32(k) * 10 - 200, 460)))
  expect grass.all(is_green) and grass.count(color => color.g > 80) > 4
}

test "ants are drawn where the rules have them" {
  set_time_limit(8m)
  (tab, meadow) = (open_meadow(pixel_ratio: 2.0), opening_meadow())
  for on in 0..meadow.paths.size by 10 {
    trail = meadow.colony.trails[on]
    pose = Pose.of(trail, meadow.paths[on], trail.ants.size - 1)
    expect not is_sand(color_of(tab, pose.at - pose.forward * (pose.reach * 0.63)))
  }
}

test "each band is in the color of the ants that take seeds there, with bare sand between" {
  set_time_limit(8m)
  (tab, meadow) = (open_meadow(pixel_ratio: 2.0), opening_meadow())

  // On the Poppy Nest's trails, the bands settle at these shares of the way out.
  bands: List<(F32, Caste?)> = [(0.34, :giant), (0.48, none), (0.625, :medium), (0.85, :small)]
  for (out, taker) in bands {
    places = meadow.paths
      .filter(path => path.nest == poppy_nest)
      .map(path => path.spot_at(map.micrometers(path.length * out)))
    expect places.count(spot => tint_of(color_of(tab, spot.at + spot.across)) == taker) > 30
  }
}

test "close up, ants have their colors and their seeds, and delivered seeds are in the funnel" {
  set_time_limit(8m)
  (tab, meadow) = (open_meadow(), opening_meadow())
  camera = zoom_in(tab, vec2(150, 0))
  var laden = List<Vec2>(), empty = List<Vec2>()
  for on, trail in meadow.colony.trails {
    for index, worker in trail.ants {
      jaws = Pose.of(trail, meadow.paths[on], index).jaws()
      if worker.load is none { empty.push(jaws) } else { laden.push(jaws) }
    }
  }

  // An ant that's about to take a seed, or has just tipped one into the nest, has one beside it.
  empty.retain(jaws => jaws.length() > 56)
  empty.retain(jaws => is_shown(jaws, camera) and laden.all(seed => (seed - jaws).length() > 5))
  laden.retain(jaws => is_shown(jaws, camera))
  expect laden.size > 30 and laden.all(jaws => is_millet(color_of(tab, jaws, camera)))
  expect empty.size > 20 and not empty.any(jaws => is_millet(color_of(tab, jaws, camera)))

  for caste in [Caste.medium, Caste.large, Caste.giant] {
    gasters = List
      .filled_by(
        great_trail_count,
        on => Pose.of(meadow.colony.trails[on], meadow.paths[on], Int(caste)),
      )
      .map(pose => pose.at - pose.forward * (pose.reach * 0.63))
      .filter(at => is_shown(at, camera))
    expect gasters.count(at => tint_of(color_of(tab, at, camera)) == caste) > gasters.size / 2
  }

  for delivery in meadow.deliveries.filter(each => each.nest == great_nest).reversed()[20..30] {
    at = Grain.rolling(delivery, meadow.seconds()).at
    expect at.length() < 45 and is_millet(color_of(tab, at, camera))
  }
}

fn is_white(color: TestColor) -> Bool { color.b > 190 }

test "close up, each habit has its own mark, and an ant's color still gives its size" {
  set_time_limit(8m)
  tab = open_meadow(pixel_ratio: 2.0)
  var meadow = opening_meadow()
  camera = zoom_in(tab, vec2(150, 0))
  for (habit, y) in [(Habit.loner, F32(-45)), (Habit.planner, F32(45))] {
    (from, to) = (vec2(100, y), vec2(100, y * 2))
    tab.click("Teach")
    tab.click(tools.name_of(habit))
    drag_tool(tab, "Teach", from, to, camera: camera)
    meadow.meddle(:teach(:under(Brush { from, to, radius: 8 }), habit))
  }

  redraw(tab)
  var crowd = List<(Ant, Pose)>()
  for on, trail in of_nest(great_nest, meadow.colony.trails) {
    for index, worker in trail.ants {
      crowd.push((worker, Pose.of(trail, meadow.paths[on], index)))
    }
  }

  // An ant that's close to another may be under it, or under its seed.
  in_plain_view = crowd.filter(
    ((worker, pose)) => worker.caste is :large | :giant
      and is_shown(pose.at, camera)
      and crowd.count(((_, other)) => (other.at - pose.at).length() < 14) == 1
  )
  for habit in Habit.all {
    expect in_plain_view.count(((worker, _)) => worker.habit == habit) >= 3
  }

  for (worker, pose) in in_plain_view {
    [abdomen, back, head] = [F32(-0.63), 0.13, 0.68].map(
      ahead => color_of(tab, pose.at + pose.forward * (pose.reach * ahead), camera)
    ) else panic("three places")
    expect (is_white(back), is_white(head)) == (worker.habit == :loner, worker.habit == :planner)
    expect tint_of(abdomen) == worker.caste
  }
}

test "the plant at the end of each trail is of its crop" {
  set_time_limit(8m)
  tab = open_meadow()
  for nest, clearing in map.clearings {
    ends = paths.filter(path => path.nest == nest).map(path => path.plant())
    matching = ends.count(end => has_plant(tab, end, clearing.crop))
    expect matching > ends.size * 3 / 4
    expect ends.count(end => has_plant(tab, end, :poppy)) < 4 or clearing.crop == :poppy
  }
}

test "on a phone, every panel is in the window and clear of the others" {
  set_time_limit(8m)
  tab = open_meadow()
  click_tool(tab, "Look", vec2(200, 0))
  tab.click("Sow")
  tab.resize(390, 800)
  catch_up()
  panels = tab.bounding_boxes(css("h1, .panel, .hint, .zoom button"))
  expect panels.size == 10
  for index, panel in panels {
    expect panel.x >= 0.0 and panel.x + panel.width <= 390.0 and panel.y + panel.height <= 800.0
    expect not panels[..index].any(other => other.overlaps(panel))
  }
}

test "on a phone, Show all shows all five nests, and no control covers one" {
  set_time_limit(8m)
  (tab, camera) = (open_meadow(), overview(size: vec2(390, 800)))

  // The smallest holes are two CSS pixels wide, so it takes a phone's fine screen to show them.
  tab.resize(390, 800, pixel_ratio: 2.0)
  catch_up()
  for button in ["Teach", "Zoom in", "Zoom in", "Show all"] { tab.click(button) }
  redraw(tab)
  controls = areas_of(tab, "h1, .panel, .hint, .zoom button, footer button")
  expect controls.all(control => control.from.x >= 0 and control.to.x <= 390)
  for clearing in map.clearings {
    expect is_dark(color_of(tab, clearing.center, camera))
    expect colors_around(tab, clearing, camera).count(color => color.r > 150) >= 8

    half = vec2(1.1, 1.1) * clearing.radius
    nest = Area {
      from: camera.to_window(clearing.center - half),
      to: camera.to_window(clearing.center + half),
    }

    expect nest.from.x > 0
      and nest.to.x < 390
      and not controls.any(control => control.overlaps(nest))
  }

  // The jar keeps below the nests and their labels.
  click_tool(tab, "Pluck", vec2(200, 0), camera: camera)
  redraw(tab)
  middle = bars.jar(camera.window).center.to_f64()
  labels = areas_of(tab, ".nest-label")
  label_bottom = F64(labels[2].to.y)
  expect labels.size == 5 and tab.color_at(css("canvas"), middle.x, middle.y).b > 215
  expect is_green(tab.color_at(css("canvas"), middle.x, label_bottom)) and middle.y > label_bottom

  // There's grass right to the top and the bottom of the window.
  for y in [4.0, 796.0] {
    row = List.filled_by(60, k => tab.color_at(css("canvas"), F64(k) * 6.0 + 9.0, y))
    expect row.all(is_green) and row.count(color => color.g > 50) > 4
  }
}

// Whether the nest is drawn where the camera has it, with nothing over its sand or its plants.
fn is_in_sight(tab: BrowserTab, nest: Size, camera: Camera) -> Bool {
  clearing = map.clearings[nest]
  half = vec2(1.1, 1.1) * clearing.radius + vec2(30, 30)
  area = Area {
    from: camera.to_window(clearing.center - half),
    to: camera.to_window(clearing.center + half),
  }

  is_dark(color_of(tab, clearing.center, camera))
    and colors_around(tab, clearing, camera).count(color => color.r > 150) >= 8
    and not areas_of(tab, "h1, .panel, .hint, .zoom button").any(cover => cover.overlaps(area))
}

test "on a phone, the nest that a card is about stays in sight, and closing it brings back all five" {
  set_time_limit(32m)
  tab = open_meadow()
  var camera = overview(size: vec2(390, 800))
  tab.resize(390, 800, pixel_ratio: 2.0)
  catch_up()
  labels_before = areas_of(tab, ".nest-label")

  tab.click(label_of(poppy_nest))
  catch_up()
  redraw(tab)
  camera.card = OpenCard { nest: poppy_nest, about: map.clearings[poppy_nest].center }
  expect tab.texts(css("aside h2")) == ["Poppy Nest"] and is_in_sight(tab, poppy_nest, camera)

  // Its buttons all show without scrolling.
  card = areas_of(tab, "aside")[0]
  expect areas_of(tab, "aside button").count(button => button.to.y < card.to.y) == 5

  // The tools follow the picture.
  at = place_on(31)
  click_tool(tab, "Look", at, camera: camera)
  tab.click("Compare habits")
  wait_for_comparison(tab)
  redraw(tab)
  camera.card = OpenCard { nest: great_nest, about: at }
  expect tab.texts(css("aside h2")) == ["Great Nest, trail 32"]
    and is_in_sight(tab, great_nest, camera)

  tab.click("Close")
  catch_up()
  redraw(tab)
  camera.card = none
  expect areas_of(tab, ".nest-label") == labels_before
  for nest in 0..5 { expect is_in_sight(tab, nest, camera) }
}

test "the controls are where the camera and the labels take them to be" {
  set_time_limit(8m)
  tab = open_meadow()
  at = place_on(wheat_trail)
  click_tool(tab, "Look", at)
  for (width, height) in [
    (320, 568), (390, 800), (600, 900), (844, 390), (960, 600), (961, 600), (1120, 700),
    (1440, 900), (320, 550), (540, 624), (540, 625), (568, 320), (568, 360), (1100, 480),
  ] {
    tab.resize(width, height)
    catch_up()
    window = vec2(F32(width), F32(height))
    for (found, expected) in [
      (areas_of(tab, "h1, header .panel"), bars.masthead(window)),
      (areas_of(tab, "footer > *"), bars.toolbar(window)),
      (areas_of(tab, ".zoom button"), bars.zoom_buttons(window)),
      (areas_of(tab, "aside"), bars.card(window, :left)),
    ] {
      expect not found.is_empty()
      for area in found {
        expect (window, Area { from: area.from.min(expected.from), to: area.to.max(expected.to) })
          == (window, expected)
      }
    }
  }
}

test "a browser without WebGPU is told so" {
  tab = open_tab("/")
  wait(50ms)
  expect tab.texts(role(:alert)) == ["This page needs a browser that has WebGPU."]
}
