import test_tabs { css, open_tab }
import ../pages { open_week, small_week }

with test_tabs

test "a form that was left open keeps an allergen that another tab has added" {
  (first, second) = (open_week(small_week()), open_tab("/"))
  first.click("Edit Vanilla")
  second.click("Edit Vanilla")
  second.type(css("#allergens"), "egg")
  second.click("Save")
  first.type("Minutes in the freezer", "35")
  first.click("Save")
  expect second.texts(css(".wish small"))[2] == "35 min · milk and egg"
}
