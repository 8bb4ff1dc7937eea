import test_tabs { css, wait }
import ../driving { catch_up, click_tool, label_of, open_meadow, wait_for_comparison }
import ../meadow/samples {
  delivered_after_lesson, first_trails, great_nest, place_on, poppy_nest, wheat_trail,
}

with test_tabs

test signed {
  26 => "+26%"
  0  => "0%"
  -4 => "-4%"
}

test "the card shows what each habit would bring, marks the best, and teaches the one that's chosen" {
  set_time_limit(8m)
  (tab, meadow) = (open_meadow(), player.opening_meadow())
  at = place_on(wheat_trail)
  click_tool(tab, "Look", at)
  tab.click("Compare habits")
  wait_for_comparison(tab)
  expect Habit.all.map(habit => delivered_after_lesson(meadow, wheat_trail, habit)) == [90, 96, 96]
  expect tab.texts(css(".tile strong")) == ["90", "96 (+7%)", "96 (+7%)"]
  expect tab.texts(css(".tile .name")) == ["Loner", "Helper best", "Planner best"]

  tab.click("Teach Helper")
  catch_up()
  expect tab.count(css(".tile")) == 3 and tab.has_text(css(".verdict"), "Settled:")

  tab.click("Teach Planner")
  catch_up()
  expect tab.count(css(".tile")) == 0 and tab.has_text(css(".verdict"), "Not settled:")
  expect tab.texts(css("aside li")).count(line => line.contains(" Planner")) == 4
}

test "the ants go on working during a comparison, and choosing another trail ends it" {
  set_time_limit(8m)
  tab = open_meadow()
  click_tool(tab, "Look", place_on(3))
  before = tab.texts(css("header dd"))
  tab.set_frame_rate(10)
  tab.click("Pause")
  tab.click("Compare habits")
  wait(300ms)
  expect tab.count(css("progress")) == 1 and tab.texts(css("header dd")) != before

  click_tool(tab, "Look", place_on(5))
  wait(100ms)
  expect tab.count(css("progress")) == 0
  wait(2s)
  expect tab.count(css(".tile")) == 0 and tab.is_visible("Compare habits")
}

test "a nest's card takes the trail's place, charts its seeds, marks real changes and teaches all" {
  set_time_limit(8m)
  tab = open_meadow()
  at = place_on(wheat_trail)
  click_tool(tab, "Look", at)
  tab.click("Compare habits")
  tab.click(label_of(great_nest))
  catch_up()
  expect tab.texts(css("aside h2")) == ["Great Nest"]
  expect tab.texts(css(".verdict")) == ["1,050 seeds in the last minute"]
  expect tab.texts(css("aside text"))
    == ["1,100 seeds a minute", "| your changes", "1:00 ago", "now"]
  expect tab.attribute(css("path.seeds"), "d") is some(line)
    and line.starts_with("M0.0 64.0L")
    and line.ends_with("L280.0 2.9")
  expect tab.texts(css(".tile .name")) == ["Loner", "Helper", "Planner"]
  expect tab.texts(css(".tile strong")) == ["0", "420", "0"]

  tab.click("Teach Helper")
  catch_up()
  expect tab.count(css("path.change")) == 0

  tab.click("Teach Planner")
  catch_up()
  expect tab.attribute(css("path.change"), "d") == "M280.0 0V64"
  expect tab.texts(css(".tile strong")) == ["0", "0", "420"]

  tab.press_in(label_of(poppy_nest), "enter")
  catch_up()
  expect tab.texts(css("aside h2")) == ["Poppy Nest"] and tab.count(css("path.change")) == 0
  expect tab.texts(css(".tile strong")) == ["0", "184", "0"]

  beside_card = place_on(first_trails[poppy_nest])
  click_tool(tab, "Look", beside_card)
  expect tab.texts(css("aside h2")) == ["Poppy Nest, trail 1"]
  expect tab.count(css(".tile, progress")) == 0
}
