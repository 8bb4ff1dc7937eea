import shading { vec2 }
import test_tabs { css, wait }
import ../driving {
  areas_of, catch_up, click_tool, drag_mouse, drag_tool, figures, label_of, open_meadow,
  open_undrawn, redraw, wait_for_comparison,
}
import ../looking { color_of }
import ../meadow/report { Report }
import ../meadow/samples {
  dab_on, great_nest, of_nest, paths, place_on, poppy_nest, verdicts, wheat_nest, wheat_trail,
}

with test_tabs

test "a tapped trail is lit up and described, and the card follows what's done to it" {
  set_time_limit(8m)
  tab = open_meadow()

  path = paths[wheat_trail]
  places = List.filled_by(8, k => path.spot_at(80_000 + k * 12_000).at)
  expect not places.any(at => color_of(tab, at).b > 215)
  click_tool(tab, "Look", places[6])
  redraw(tab)
  expect places.count(at => color_of(tab, at).b > 215) >= 3
  expect tab.texts(css("aside h2")) == ["Wheat Nest, trail 3"]
  expect tab.texts(css(".verdict")) == ["Settled: each handover happens where it did last time."]

  expect player.opening_meadow().colony.trails[wheat_trail].ants.map(worker => Int(worker.margin))
    == [6, 0, 0, 0]

  // A round takes a little over three seconds, so each ant has six or seven in twenty.
  expect tab.texts(css("aside li")) == [
    "small Helper, 6% margin: picks up 7",
    "medium Helper: takes over 6",
    "large Helper: takes over 6",
    "giant Helper: takes over 7",
  ]
  expect tab.count(css("path.laden")) == 4 and tab.count(css("aside rect")) == 0

  drag_tool(tab, "Straw", places[3], places[4])
  expect tab.count(css("rect.ground-straw")) > 20

  // The straw is in the outer part of the trail, which is the top of the chart.
  chart = tab.bounding_box(css("figure svg"))
  expect tab.bounding_boxes(css("aside rect")).all(band => band.y < chart.y + chart.height * 0.8)
  expect tab.has_text(css("aside ul"), "(it would be slower)")

  drag_tool(tab, "Pluck", path.spots[0].at, path.plant().at)
  expect tab.is_visible("This trail has no ants.") and not tab.is_visible("Compare habits")
  expect tab.texts(css(".verdict")) == ["No relay: no seed has changed hands lately."]

  tab.click("Close")
  catch_up()
  expect tab.count(css("aside")) == 0
}

test "a card opens across the window from its nest, and a click on the grass closes it" {
  set_time_limit(8m)
  tab = open_undrawn(1280, 720)
  for nest in [wheat_nest, poppy_nest] {
    tab.click(label_of(nest))
    catch_up()
    card = areas_of(tab, "aside")[0]
    expect if nest == wheat_nest { card.from.x == 16 } else { card.to.x == 1280 - 16 }

    drag_mouse(tab, vec2(860, 570), vec2(860, 570))
    catch_up()
    expect tab.count(css("aside")) == 0
  }
}

test "the card charts a crew of fifty, and says so when there are too many" {
  set_time_limit(32m)
  tab = open_meadow()
  for x in [F32(-200), -100] { drag_tool(tab, "Pluck", vec2(x, -200), vec2(x, 200)) }
  at = paths[wheat_trail].spot_at(130_000).at
  click_tool(tab, "Look", at)
  click_tool(tab, "Release", at)
  for _ in 0..45 {
    tab.pointer_down()
    tab.pointer_up()
  }

  catch_up()
  expect tab.count(css("aside li")) == 50 and tab.count(css("path.laden")) == 50
  expect tab.is_visible("Compare habits")

  click_tool(tab, "Release", at)
  expect tab.is_visible("This trail has 51 ants, which is too many to chart.")
  expect tab.count(css("path.laden")) == 0 and not tab.is_visible("Compare habits")

  // The ants are listed in groups instead, each with its habit and its margin.
  groups = tab.texts(css("aside li"))
  expect groups.all(group => group.contains(" Helper"))
    and groups.any(group => group.contains("% margin"))
  expect groups.sum(group => group.cut(':').1?.trim().cut(' ').0.to_int() else 0) == 51

  // A crew can be reversed however large it is.
  for _ in 0..9 {
    tab.pointer_down()
    tab.pointer_up()
  }

  catch_up()
  expect tab.is_visible("This trail has 60 ants, which is too many to chart.")
  expect tab.is_visible("Reverse order")
}

test "the card gives each ant's habit and margin, and its forecast follows what's taught" {
  set_time_limit(8m)
  (tab, meadow) = (open_meadow(), player.opening_meadow())
  on = meadow.colony.trails.find_where(trail => trail.ants[4].margin > 0)
    else panic("no giant has a margin")
  (at, margin) = (place_on(on), meadow.colony.trails[on].ants[4].margin)
  click_tool(tab, "Look", at)
  expect tab.texts(css("aside li"))[4].starts_with("giant Helper, {margin}% margin: takes over")

  tab.click("Teach")
  tab.click("Loner")
  click_tool(tab, "Teach", at)
  crew = tab.texts(css("aside li"))
  expect crew[4].starts_with("giant Loner, {margin}% margin: picks up")
  expect crew.all(
    line => line.contains(" Loner") and not line.contains("takes") and not line.contains("refuses")
  )
}

test "a crew that learns Loner has no relay at once, until two other ants have joined it" {
  set_time_limit(8m)
  tab = open_meadow()
  at = place_on(wheat_trail)
  drag_tool(tab, "Pluck", vec2(200, -50), vec2(200, 50))
  click_tool(tab, "Look", at)
  expect tab.has_text(css(".verdict"), "Settled:")

  tab.click("Teach")
  tab.click("Loner")
  for tool in ["Teach", "Release"] {
    click_tool(tab, tool, at)
    expect tab.texts(css(".verdict")) == ["No relay: Loners don't pass seeds."]
  }

  click_tool(tab, "Release", at)
  expect tab.texts(css("aside li")).count(line => line.contains(" Helper")) == 2
  expect tab.texts(css(".verdict")) == ["Not settled: the handovers are still moving."]
}

test "while paused, straw or a new crop takes Settled off a trail's card and out of the count" {
  set_time_limit(8m)
  tab = open_meadow()
  for (tool, on) in [("Straw", wheat_trail), ("Sow", 200)] {
    at = place_on(on)
    click_tool(tab, "Look", at)
    expect tab.has_text(css(".verdict"), "Settled:")
    count = figures(tab).settled
    click_tool(tab, tool, at)
    expect tab.texts(css(".verdict")) == ["Not settled: the handovers are still moving."]
    expect figures(tab).settled < count
  }
}

test "an ant that refuses seeds for different reasons has each of them given" {
  outlook = Outlook { caste: :small, takes: 1, refusals: [:too_slow, :too_heavy, :too_slow] }
  expect plans_of(outlook) == "takes over 1, refuses 3 (too heavy, or it would be slower)"
  expect plans_of(Outlook { caste: :small, refusals: [:not_worth_it] })
    == "refuses 1 (too little gain)"
  expect plans_of(Outlook { caste: :giant, refusals: [:slower_home] })
    == "refuses 1 (slower on the way home)"
}

// ## Reversing

test "while paused, a mouse, a finger and the keys each reverse the card's trail" {
  set_time_limit(8m)
  tab = open_meadow(has_touch: true)
  var meadow = player.opening_meadow()
  at = place_on(wheat_trail)
  click_tool(tab, "Look", at)
  meadow.meddle(:watch(dab_on(wheat_trail)))
  tab.click("Compare habits")
  wait_for_comparison(tab)

  for way in ["mouse", "finger", "enter", "space"] {
    before = tab.texts(css("aside li"))
    match way {
      "mouse" => tab.click("Reverse order")
      "finger" => tab.tap("Reverse order")
      else => tab.press_in("Reverse order", way)
    }

    catch_up()
    meadow.meddle(:reverse_order(:trail(wheat_trail)))
    some(:trail(card)) = Report.of(meadow).card else panic("no card")
    outlooks = card.outlooks else panic("no forecast")
    crew = tab.texts(css("aside li"))
    expect crew != before
    for index, outlook in outlooks { expect crew[index].ends_with(plans_of(outlook)) }
    expect tab.texts(css(".verdict")) == ["Not settled: the handovers are still moving."]
    expect tab.count(css(".tile")) == 0
  }

  expect tab.is_focused("Reverse order")
}

test "it takes two ants to have the button, and it does nothing to a crew that's all at the nest" {
  set_time_limit(8m)
  tab = open_meadow()
  path = paths[wheat_trail]
  at = place_on(wheat_trail)
  click_tool(tab, "Look", at)
  drag_tool(tab, "Pluck", path.spots[0].at, path.plant().at)
  for crew_size in 0..=2 {
    expect tab.count(css("aside li")) == crew_size
    expect tab.is_visible("Reverse order") == (crew_size == 2)
    click_tool(tab, "Release", at)
  }

  drag_tool(tab, "Pluck", path.spots[0].at, path.plant().at)
  tab.click("Send them home")
  catch_up()
  tab.click("Compare habits")
  wait_for_comparison(tab)
  tab.click("Reverse order")
  wait(300ms)
  expect tab.count(css(".tile")) == 3
}

test "a nest's button unsettles each of its trails, and marks its chart alone" {
  set_time_limit(8m)
  (tab, meadow) = (open_meadow(), player.opening_meadow())
  elsewhere = verdicts(meadow).count(seen => seen == :settled)
    - of_nest(wheat_nest, verdicts(meadow)).count(seen => seen == :settled)
  tab.click(label_of(wheat_nest))
  catch_up()
  expect tab.count(css("path.change")) == 0 and figures(tab).settled != elsewhere

  tab.click("Reverse order")
  catch_up()
  expect tab.count(css("path.change")) == 1 and figures(tab).settled == elsewhere

  tab.press_in(label_of(great_nest), "enter")
  catch_up()
  expect tab.texts(css("aside h2")) == ["Great Nest"] and tab.count(css("path.change")) == 0
}
