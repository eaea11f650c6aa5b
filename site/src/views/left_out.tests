import test_tabs { css }
import ../pages { open_week, small_week }

test "each batch that's left out has a note" with test_tabs {
  tab = open_week(small_week())
  expect tab.texts(css(".left-out strong")) == ["Chocolate"]
  expect tab.texts(css(".left-out small")) == ["Bo, choice 2"]
  expect tab.texts(css(".left-out li p")) == [
    "It didn’t fit in round 4, when Bo had used 40 minutes. "
      + "This batch needs 45 minutes, and the nearest fit, Monday, is 45 short.",
  ]
}
