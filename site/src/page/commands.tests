import test_tabs { BrowserTab, css, open_tab, wait }
import ../driving { figures, open_meadow }

with test_tabs

fn delivered_in_two_seconds(tab: BrowserTab) -> Int {
  wait(300ms)
  before = figures(tab).ledger.delivered
  wait(2s)
  figures(tab).ledger.delivered - before
}

fn usually_in_two_seconds() -> Int {
  var meadow = player.opening_meadow()
  before = meadow.colony.ledger().delivered
  meadow.run_for(10)
  (meadow.colony.ledger().delivered - before) / 5
}

test "time stands still, runs and hurries, and a stamp makes every ant drop its seed" {
  set_time_limit(8m)
  tab = open_meadow()
  tab.set_frame_rate(10)
  expect delivered_in_two_seconds(tab) == 0

  // The figures are up to 200 ms old, so two readings can be a tenth more or less than 2 s apart.
  usual = usually_in_two_seconds()
  tab.click("Pause")
  expect usual * 85 < delivered_in_two_seconds(tab) * 100 < usual * 115
  tab.click("Hurry")
  expect usual * 85 < delivered_in_two_seconds(tab) * 20 < usual * 115

  tab.press("p")
  wait(300ms)
  before = figures(tab).ledger
  tab.click("Stamp")
  wait(100ms)
  after = figures(tab).ledger
  expect after.carried == 0 and after.on_ground == before.carried + before.on_ground
}

test "each tool has a key and a hint" {
  tab = open_tab("/")
  for index, tool in Tool.all {
    tab.press("{index + 1}")
    expect tab.texts(css("[aria-label=Tools] [aria-pressed=true]")) == [tool.label]
    expect tab.has_text(css(".hint"), tool.hint)
  }
}
