import test_tabs { css }
import ../pages { flavors_on, open_week, small_week }

with test_tabs

test "each request says what became of it" {
  tab = open_week(small_week())
  expect tab.texts(css(".wish b"))
    == ["Pistachio", "Lemon", "Vanilla", "Chocolate", "Cassis", "Peanut"]
  expect tab.texts(css(".wish .badge")) == ["Mon", "Tue", "Mon", "Left out", "Mon", "Mon"]
}

test "a batch that's moved to the top of its list gets a place" {
  tab = open_week(small_week())
  tab.press_in(css(".wish-list li:has([aria-label*=Chocolate]) > button"), "space")
  tab.press("up")
  tab.press("space")
  expect tab.texts(css(".wish b"))[2..5] == ["Chocolate", "Vanilla", "Cassis"]
  expect flavors_on(tab, "monday").has("Chocolate")
}
