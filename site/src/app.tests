import shading { Vec2, vec2 }
import test_tabs { TestColor, open_tab, role, wait }
import ./draw/seeds { Grain }
import ./driving { drag_tool, open_meadow, redraw, zoom_in }
import ./looking {
  color_of, colors_around, has_plant, is_dark, is_green, is_millet, is_sand, is_shown, tint_of,
}
import ./meadow/brush { Brush }
import ./meadow/map
import ./meadow/pose { Pose }
import ./meadow/samples { great_nest, great_trail_count, of_nest, paths, poppy_nest }
import ./page/player { opening_meadow }
import ./page/tools
import ./rules/ant { Ant, Habit }
import ./rules/pace { Caste }

with test_tabs

test "each nest is a dark hole in a sandy clearing, with green all around, and a ladybird in it" {
  set_time_limit(8m)
  tab = open_meadow()
  for clearing in map.clearings {
    expect is_dark(color_of(tab, clearing.center))
    expect colors_around(tab, clearing).count(is_sand) >= 8
  }

  ladybird = color_of(tab, vec2(-250, -400) + vec2(-0.6, -0.8) * 12 + vec2(0.8, -0.6) * 4)
  expect ladybird.r > 150 and ladybird.g < 90

  // Only blades of grass are this bright, and not the ground between them.
  grass = List.filled_by(40, k => color_of(tab, vec2(F32(k) * 10 - 200, 460)))
  expect grass.all(is_green) and grass.count(color => color.g > 80) > 4
}

test "ants are drawn where the rules have them" {
  set_time_limit(8m)
  (tab, meadow) = (open_meadow(pixel_ratio: 2.0), opening_meadow())
  for on in 0..meadow.paths.size by 10 {
    trail = meadow.colony.trails[on]
    pose = Pose.of(trail, meadow.paths[on], trail.ants.size - 1)
    expect not is_sand(color_of(tab, pose.at - pose.forward * (pose.reach * 0.63)))
  }
}

test "each band is in the color of the ants that take seeds there, with bare sand between" {
  set_time_limit(8m)
  (tab, meadow) = (open_meadow(pixel_ratio: 2.0), opening_meadow())

  // On the Poppy Nest's trails, the bands settle at these shares of the way out.
  bands: List<(F32, Caste?)> = [(0.34, :giant), (0.48, none), (0.625, :medium), (0.85, :small)]
  for (out, taker) in bands {
    places = meadow.paths
      .filter(path => path.nest == poppy_nest)
      .map(path => path.spot_at(map.micrometers(path.length * out)))
    expect places.count(spot => tint_of(color_of(tab, spot.at + spot.across)) == taker) > 30
  }
}

test "close up, ants have their colors and their seeds, and delivered seeds are in the funnel" {
  set_time_limit(8m)
  (tab, meadow) = (open_meadow(), opening_meadow())
  camera = zoom_in(tab, vec2(150, 0))
  var laden = List<Vec2>(), empty = List<Vec2>()
  for on, trail in meadow.colony.trails {
    for index, worker in trail.ants {
      jaws = Pose.of(trail, meadow.paths[on], index).jaws()
      if worker.load is none { empty.push(jaws) } else { laden.push(jaws) }
    }
  }

  // An ant that's about to take a seed, or has just tipped one into the nest, has one beside it.
  empty.retain(jaws => jaws.length() > 56)
  empty.retain(jaws => is_shown(jaws, camera) and laden.all(seed => (seed - jaws).length() > 5))
  laden.retain(jaws => is_shown(jaws, camera))
  expect laden.size > 30 and laden.all(jaws => is_millet(color_of(tab, jaws, camera)))
  expect empty.size > 20 and not empty.any(jaws => is_millet(color_of(tab, jaws, camera)))

  for caste in [Caste.medium, Caste.large, Caste.giant] {
    gasters = List
      .filled_by(
        great_trail_count,
        on => Pose.of(meadow.colony.trails[on], meadow.paths[on], Int(caste)),
      )
      .map(pose => pose.at - pose.forward * (pose.reach * 0.63))
      .filter(at => is_shown(at, camera))
    expect gasters.count(at => tint_of(color_of(tab, at, camera)) == caste) > gasters.size / 2
  }

  for delivery in meadow.deliveries.filter(each => each.nest == great_nest).reversed()[20..30] {
    at = Grain.rolling(delivery, meadow.seconds()).at
    expect at.length() < 45 and is_millet(color_of(tab, at, camera))
  }
}

fn is_white(color: TestColor) -> Bool { color.b > 190 }

test "close up, each habit has its own mark, and an ant's color still gives its size" {
  set_time_limit(8m)
  tab = open_meadow(pixel_ratio: 2.0)
  var meadow = opening_meadow()
  camera = zoom_in(tab, vec2(150, 0))
  for (habit, y) in [(Habit.loner, F32(-45)), (Habit.planner, F32(45))] {
    (from, to) = (vec2(100, y), vec2(100, y * 2))
    tab.click("Teach")
    tab.click(tools.name_of(habit))
    drag_tool(tab, "Teach", from, to, camera: camera)
    meadow.meddle(:teach(:under(Brush { from, to, radius: 8 }), habit))
  }

  redraw(tab)
  var crowd = List<(Ant, Pose)>()
  for on, trail in of_nest(great_nest, meadow.colony.trails) {
    for index, worker in trail.ants {
      crowd.push((worker, Pose.of(trail, meadow.paths[on], index)))
    }
  }

  // An ant that's close to another may be under it, or under its seed.
  in_plain_view = crowd.filter(
    ((worker, pose)) => worker.caste is :large | :giant
      and is_shown(pose.at, camera)
      and crowd.count(((_, other)) => (other.at - pose.at).length() < 14) == 1
  )
  for habit in Habit.all {
    expect in_plain_view.count(((worker, _)) => worker.habit == habit) >= 3
  }

  for (worker, pose) in in_plain_view {
    [abdomen, back, head] = [F32(-0.63), 0.13, 0.68].map(
      ahead => color_of(tab, pose.at + pose.forward * (pose.reach * ahead), camera)
    ) else panic("three places")
    expect (is_white(back), is_white(head)) == (worker.habit == :loner, worker.habit == :planner)
    expect tint_of(abdomen) == worker.caste
  }
}

test "the plant at the end of each trail is of its crop" {
  set_time_limit(8m)
  tab = open_meadow()
  for nest, clearing in map.clearings {
    ends = paths.filter(path => path.nest == nest).map(path => path.plant())
    matching = ends.count(end => has_plant(tab, end, clearing.crop))
    expect matching > ends.size * 3 / 4
    expect ends.count(end => has_plant(tab, end, :poppy)) < 4 or clearing.crop == :poppy
  }
}

test "a browser without WebGPU is told so" {
  tab = open_tab("/")
  wait(50ms)
  expect tab.texts(role(:alert)) == ["This page needs a browser that has WebGPU."]
}
