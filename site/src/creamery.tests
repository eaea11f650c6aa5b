import test_tabs { css, open_tab }
import ./pages { open_week, scoop, small_week }

with test_tabs

fn pin_to_monday(tab: test_tabs.BrowserTab, flavor: Str) {
  tab.click(scoop(flavor))
  tab.click("Pin to Monday")
}

test "a change can be undone and redone, and that's saved too" {
  tab = open_week(small_week())
  expect tab.is_disabled("Undo")
  pin_to_monday(tab, "Peanut")
  tab.click("Undo")
  expect tab.count(css(".tack")) == 0
  tab.click("Redo")
  expect tab.count(css(".tack")) == 1
  tab.press("ctrl+z")
  tab.reload()
  expect tab.count(css(".tack")) == 0
}

test "two tabs keep each other's work" {
  first = open_week(small_week())
  second = open_tab("/")
  second.click(scoop("Pistachio"))
  pin_to_monday(first, "Peanut")
  second.click("Pin to Monday")
  expect first.count(css(".tack")) == 2 and second.count(css(".tack")) == 2
  expect first.is_disabled("Undo")
}
