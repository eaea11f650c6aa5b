import test_tabs { BrowserTab, css, open_tab }
import ../pages { open_week, pin, scoop, small_week }

with test_tabs

test "a form whose batch has gone doesn't come back for the next one that's added" {
  (first, second) = (open_week(small_week()), open_tab("/"))
  second.click("Add a batch for Ann")
  second.type("Flavor", "Rose")
  second.click("Save")
  first.click("Edit Rose")
  second.click("Undo")
  second.click("Add a batch for Cy")
  second.type("Flavor", "Fig")
  second.click("Save")
  expect first.count(css("dialog")) == 0
}

test "any dialog closes for good once what it's about has gone" {
  set_time_limit(3m)
  (first, second) = (open_week(small_week()), open_tab("/"))
  first.click(each("Pin Chocolate", "Edit Chocolate", "Add a batch for Bo", "Edit Bo"))
  expect first.count(css("dialog")) == 1
  second.click("Edit Bo")
  second.click("Remove, with their batches")
  second.click("Undo")
  expect first.count(css("dialog")) == 0
}

// The sample's first batch has the same id as Ann's Pistachio, and its first maker has Ann's.
test "a dialog doesn't carry on with another week's batch or maker that has the same id" {
  set_time_limit(3m)
  (first, second) = (open_week(small_week()), open_tab("/"))
  first.click(each("Edit Pistachio", scoop("Pistachio"), "Add a batch for Ann", "Edit Ann"))
  second.click("More")
  for _ in 0..2 { second.click("Bring back the sample") }
  expect first.count(css("dialog")) == 0
  expect first.has_text(css(".toast"), "Another window has removed what you had open.")
}

test "no dialog leaves her without the focus, whichever button ends it" {
  set_time_limit(4m)
  tab = open_week(small_week())
  for opener in [
    "Pin Chocolate", "Edit Vanilla", "Add a batch for Bo", "Edit Bo", "Add a maker",
    "Hours and cleaning",
  ] {
    tab.press_in(opener, "enter")
    buttons = tab.texts(css("dialog :is(footer, li) > button:enabled"))
    tab.press("escape")
    for button in buttons {
      tab.press_in(opener, "enter")
      tab.press_in(css("dialog button", text: button), "enter")
      expect (button, tab.count(css("dialog")), tab.count(css("button:focus"))) == (button, 0, 1)
      if tab.is_enabled("Undo") { tab.press("ctrl+z") }
    }
  }
}

fn expect_no_message_over_the_dialog(tab: BrowserTab) {
  if tab.texts(css(".toast")).is_empty() { return }
  covered = tab.bounding_box(css("dialog"))
  expect tab.bounding_boxes(css(".toast")).filter(box => box.overlaps(covered)) == []
}

test "two pins' messages don't hide the Cancel button of the hours" {
  set_time_limit(2m)
  tab = open_tab("/")
  tab.resize(each(1280, 390), 800)
  pin(tab, "Amarena Cherry", "Wednesday")
  pin(tab, "Cookie Dough", "Tuesday")
  expect tab.texts(css(".toast")).size == 2
  tab.press_in("Hours and cleaning", "enter")
  expect_no_message_over_the_dialog(tab)
  tab.click("Cancel")
}

// This goes by keyboard, since a message may be over the page's own buttons.
fn open_dialog(tab: BrowserTab, opener: Str) {
  if not tab.is_visible(opener) { tab.press_in("More", "enter") }
  tab.press_in(opener, "enter")
  expect tab.count(css("dialog")) == 1
}

test "no pile of messages covers any dialog, and the latest refusal can still be read" {
  set_time_limit(5m)
  (width, height) = each((1280, 800), (390, 800), (320, 560), (740, 360))
  tab = open_week(small_week())
  for flavor in ["Pistachio", "Vanilla", "Cassis"] { pin(tab, flavor, "Monday") }
  for refusals in 0..3 {
    tab.resize(1280, 800)
    if refusals > 0 {
      tab.drag(scoop(["Peanut", "Pistachio"][refusals - 1]), css("[data-day=tuesday]"))
    }

    tab.resize(width, height)
    expect tab.texts(css(".toast")).size == 3 + refusals
    for opener in [
      "Pin Chocolate",
      "Edit Vanilla",
      "Edit Bo",
      "Hours and cleaning",
      "Show the run sheet",
      "Start with no makers",
    ] {
      open_dialog(tab, opener)
      expect_no_message_over_the_dialog(tab)
      if refusals > 0 {
        expect tab.has_text(css(".toast"), "would need {[85, 90][refusals - 1]} minutes")
        expect tab.bounding_boxes(css(".toast")).all(box => box.y + box.height <= F64(height))
      }

      tab.press("escape")
    }
  }
}

test "the message that a save has failed doesn't cover a dialog" {
  tab = open_week(small_week())
  tab.set_storage_full(true)
  pin(tab, "Vanilla", "Monday")
  tab.resize(740, 360)
  open_dialog(tab, "Hours and cleaning")
  expect not tab.bounding_box(css("#notices [role=alert]"))
    .overlaps(tab.bounding_box(css("dialog")))
}
