import test_tabs { css }
import ../pages { flavors_on, ledger_lines, open_week, scoop, small_week }

with test_tabs

// Chocolate, pistachio and peanut take 230 of Monday's minutes. Bo has then used least, so he gets
// Tuesday, where only his cassis fits.
test "a pin does what its preview said, lasts, and can be taken out" {
  tab = open_week(small_week())
  unpinned = ledger_lines(tab)
  tab.click("Pin Chocolate")
  expect tab.texts(css(".about"))
    == ["Choice 2 for Bo takes 45 minutes, and contains milk. It’s left out for now."]
  promise = "Bo gains Chocolate but loses Vanilla. Ann loses Lemon."
  expect tab.texts(css("dialog li p"))[0] == promise
  tab.click("Pin to Monday")
  expect tab.has_text(css(".toast"), "Chocolate is pinned to Monday. {promise}")

  tab.reload()
  expect flavors_on(tab, "monday").sorted() == ["Chocolate", "Peanut", "Pistachio"]
  expect flavors_on(tab, "tuesday") == ["Cassis"]
  expect tab.texts(css(".scoop:has(.tack) strong")) == ["Chocolate"]
  tab.click(scoop("Chocolate"))
  tab.click("Unpin from Monday")
  expect ledger_lines(tab) == unpinned
}

test "a day that can't hold the pin isn't offered, and says why" {
  tab = open_week(small_week())
  before = tab.texts(css("main"))
  tab.click(scoop("Peanut"))
  expect tab.has_text(css(".about"), "It runs on Monday, 10:35–11:20.")
  expect tab.is_disabled("Pin to Tuesday") and tab.is_enabled("Pin to Monday")
  expect tab.is_visible(
    "It won’t fit. Tuesday’s pins would need 85 minutes with cleaning, and it has 75."
  )
  tab.press("escape")
  expect tab.texts(css("main")) == before
}
