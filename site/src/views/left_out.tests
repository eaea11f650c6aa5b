import test_tabs { BrowserTab, css, open_tab }
import ../pages { enter_away, flavors_on, open_week, small_week, totals, two_day_week }

test "each batch that's left out has a note" with test_tabs {
  tab = open_week(small_week())
  expect tab.texts(css(".left-out strong")) == ["Chocolate"]
  expect tab.texts(css(".left-out small")) == ["Bo, choice 2"]
  expect tab.texts(css(".left-out li p")) == [
    "It didn’t fit in round 4, when Bo had used 40 minutes. "
      + "This batch needs 45 minutes, and the nearest fit, Monday, is 45 short.",
  ]
}

fn set_vanillas_minutes(tab: BrowserTab, minutes: Int) {
  tab.click("Edit Vanilla")
  tab.type("Minutes in the freezer", "{minutes}")
  tab.click("Save")
}

test "a batch that's a minute too long for any day is left out, and can't be pinned"
    with test_tabs {
  tab = open_week(two_day_week())
  set_vanillas_minutes(tab, 201)
  expect tab.texts(css(".left-out li p"))
    == ["With the closing wash it takes 241 minutes, which is longer than any day."]
  expect totals(tab) == ["0", "90"]
  tab.click("Pin Vanilla")
  expect tab.is_disabled("Pin to Monday")
  expect tab.texts(css("dialog li p"))[0]
    == "It won’t fit. Monday’s pins would need 241 minutes with cleaning, and it has 240."
  tab.click("Close")

  set_vanillas_minutes(tab, 200)
  expect flavors_on(tab, "monday") == ["Vanilla"] and flavors_on(tab, "tuesday") == ["Pistachio"]
  expect tab.texts(css(".day header p"))[0] == "240 of 240 min" and totals(tab) == ["240", "90"]
}

test "a maker who's away all week gets her notes, and the rest is the sample's" with test_tabs {
  set_time_limit(2m)
  tab = open_tab("/")
  ribbons = tab.texts(css(".day"))
  tab.click("Add a maker")
  tab.type("Name", "Dee")
  for day in ["Tuesday", "Wednesday", "Thursday", "Friday"] { enter_away(tab, day) }
  tab.click("Save")
  for flavor in ["Fig", "Rose"] {
    tab.click("Add a batch for Dee")
    tab.type("Flavor", flavor)
    tab.click("Save")
  }

  expect tab.texts(css(".left-out strong")) == ["Amarena Cherry", "Cookie Dough", "Fig", "Rose"]
  expect tab.texts(css(".left-out li p"))[2..] == List.filled(2, "Dee can’t come on any open day.")
  expect tab.texts(css(".day")) == ribbons
  expect totals(tab) == ["230", "269", "168", "175", "195", "218", "0"]
}
