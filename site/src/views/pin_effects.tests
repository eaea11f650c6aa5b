import test_tabs { css }
import ../pages { ledger_lines, open_week, pin, scoop, small_week, totals, two_day_week }

test "gains and losses are measured from the plan with no pins" with test_tabs {
  tab = open_week(small_week())
  pin(tab, "Chocolate", "Monday")
  pin(tab, "Peanut", "Monday")
  expect ledger_lines(tab) == ["Ann 50 40 90", "Bo 60 50 110", "Cy 45 40 85"]
  expect tab.texts(css(".pin-effects li p"))
    == ["Bo gains Chocolate but loses Vanilla", "Ann loses Lemon"]
  expect tab.texts(css(".gain strong")) == ["+5"] and tab.texts(css(".loss strong")) == ["−30"]
  expect tab.texts(css(".pin-effects small")) == ["+40 min cleaning", "−40 min cleaning"]

  tab.click("Unpin all")
  expect tab.count(css(".pin-effects, .tack")) == 0
}

test "a pin that costs nobody anything is still named, and unpinning it says so" with test_tabs {
  tab = open_week(two_day_week())
  pin(tab, "Pistachio", "Tuesday")
  expect totals(tab) == ["60", "70"]
  expect tab.is_visible("With Pistachio pinned, compared with no pins")
  tab.click(scoop("Pistachio"))
  tab.click("Unpin from Tuesday")
  expect tab.has_text(css(".toast"), "Pistachio is unpinned. Nobody gains or loses.")
}
