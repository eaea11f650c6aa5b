import test_tabs { BrowserTab, css }
import ../pages { open_week, pin, small_week, two_day_week }

with test_tabs

fn problem_on_saving(tab: BrowserTab) -> Text {
  tab.click("Save")
  tab.texts(css("form .alert")).join("")
}

test "new hours and cleaning times make a new plan" {
  tab = open_week(small_week())
  tab.click("Hours and cleaning")
  expect tab.value("Tuesday closes") == "09:15"
  for day in ["Monday", "Tuesday", "Sunday"] { tab.click("Open on {day}") }
  tab.type("Sunday opens", "09:15")
  tab.type("Minutes for a full wash", "20")
  tab.type("Minutes for a color rinse", "5")
  tab.click("Save")
  expect tab.texts(css(".day h2")) == ["Sunday"]
  expect tab.has_text(css(".method"), "a 20-minute wash")
  expect tab.has_text(css(".method"), "a 5-minute rinse")
  expect tab.texts(css(".balance"))
    == ["225 freezing + 45 cleaning = 270 minutes charged, of 285 open."]
}

test "a closed day's times read 8:00 and 14:00" {
  tab = open_week(two_day_week())
  tab.click("Hours and cleaning")
  expect not tab.is_checked("Open on Friday")
  expect (tab.value("Friday opens"), tab.value("Friday closes")) == ("08:00", "14:00")
}

test "mistakes are explained, and nothing is saved" {
  tab = open_week(small_week())
  tab.click("Hours and cleaning")
  tab.type("Monday closes", "08:00")
  expect problem_on_saving(tab) == "Monday has to open before it closes."
  tab.type("Monday closes", "")
  expect problem_on_saving(tab) == "Monday needs both of its times."
  tab.type("Minutes for a color rinse", "41")
  expect problem_on_saving(tab) == "A rinse can’t take longer than a full wash."
  tab.click("Cancel")
  expect tab.is_disabled("Undo")
}

test "a day can't shrink or close from under its pins" {
  tab = open_week(small_week())
  pin(tab, "Lemon", "Tuesday")
  before = tab.texts(css("main"))
  tab.click("Hours and cleaning")
  tab.type("Tuesday closes", "09:09")
  expect problem_on_saving(tab)
    == "Tuesday’s pins would need 70 minutes with cleaning, and it has 69."
  tab.click("Open on Tuesday")
  expect problem_on_saving(tab) == "A batch is pinned to Tuesday, so that day has to stay open."
  tab.click("Cancel")
  expect tab.texts(css("main")) == before
}
