import test_tabs { css, open_tab }
import ../pages { enter_away, open_week, small_week, totals }

test "each batch that's left out has a note" with test_tabs {
  tab = open_week(small_week())
  expect tab.texts(css(".left-out strong")) == ["Chocolate"]
  expect tab.texts(css(".left-out small")) == ["Bo, choice 2"]
  expect tab.texts(css(".left-out li p")) == [
    "It didn’t fit in round 4, when Bo had used 40 minutes. "
      + "This batch needs 45 minutes, and the nearest fit, Monday, is 45 short.",
  ]
}

test "a maker who's away all week gets her notes, and the rest is the sample's" with test_tabs {
  set_time_limit(2m)
  tab = open_tab("/")
  ribbons = tab.texts(css(".day"))
  tab.click("Add a maker")
  tab.type("Name", "Dee")
  for day in ["Tuesday", "Wednesday", "Thursday", "Friday"] { enter_away(tab, day) }
  tab.click("Save")
  for flavor in ["Fig", "Rose"] {
    tab.click("Add a batch for Dee")
    tab.type("Flavor", flavor)
    tab.click("Save")
  }

  expect tab.texts(css(".left-out strong")) == ["Amarena Cherry", "Cookie Dough", "Fig", "Rose"]
  expect tab.texts(css(".left-out li p"))[2..] == List.filled(2, "Dee can’t come on any open day.")
  expect tab.texts(css(".day")) == ribbons
  expect totals(tab) == ["230", "269", "168", "175", "195", "218", "0"]
}
