import test_tabs { css, wait }
import ../driving { catch_up, drag_tool, open_meadow, redraw }
import ../looking { color_of, is_dark, is_sand }

with test_tabs

// A hidden tab gets no frames, so the GPU can go and come back between one frame and the next.
test "losing the GPU loses nothing, even while the tab is hidden" {
  set_time_limit(8m)
  tab = open_meadow()
  drag_tool(tab, "Pluck", vec2(200, -200), vec2(200, 200))
  in_jar = tab.texts(css(".count"))

  tab.hide()
  tab.lose_gpu(missing_for: 1s)
  wait(5s)
  tab.set_gpu_drawing(true)
  tab.show()
  catch_up()
  redraw(tab)
  expect in_jar.size == 1 and tab.texts(css(".count")) == in_jar
  expect is_dark(color_of(tab, vec2(0, 0))) and is_sand(color_of(tab, vec2(0, -335)))
}
