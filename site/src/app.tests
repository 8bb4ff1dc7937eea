import shading { vec2 }
import test_tabs { open_tab, role, wait }
import ./looking { color_of, is_dark, is_green, is_sand, open_meadow }
import ./meadow/map

with test_tabs

test "each nest is a dark hole in a sandy clearing, with green all around" {
  set_time_limit(2m)
  tab = open_meadow()
  for clearing in map.clearings {
    expect is_dark(color_of(tab, clearing.center))
    expect is_sand(color_of(tab, clearing.center + vec2(clearing.radius * 0.5, 0)))
  }

  expect is_green(color_of(tab, vec2(0, 480)))
}

test "a browser without WebGPU is told so" {
  tab = open_tab("/")
  wait(50ms)
  expect tab.texts(role(:alert)) == ["This page needs a browser that has WebGPU."]
}
