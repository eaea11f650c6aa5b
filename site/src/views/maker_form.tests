import test_tabs { css, role }
import ../pages {
  enter_away, enter_stretch, flavors_on, ledger_lines, limits_shown, open_or_close, open_week, pin,
  plan_shown, small_week, two_day_week,
}
import ../rules/examples {
  ann_and_bo, away, lemon, limited, oclock, only, pistachio, vanilla, week_of,
}

with test_tabs

test "a new maker needs a name of their own" {
  tab = open_week(small_week())
  tab.click("Add a maker")
  tab.type("Name", " ann ")
  expect tab.is_visible("Another maker has that name.") and tab.is_disabled("Save")
  tab.type("Name", "Di")
  tab.press_in("Name", "enter")
  expect ledger_lines(tab)[3] == "Di 0 0 0"
}

test "the maker who's listed first wins a tie, until they're removed" {
  tab = open_week(week_of([70], [[(lemon, 30)], [(vanilla, 30)]]))
  expect flavors_on(tab, "monday") == ["Lemon"]
  tab.click("Edit Bo")
  tab.type("Name", "Bob")
  tab.click("List first, so that ties go their way")
  tab.click("Save")
  expect ledger_lines(tab) == ["Bob 30 40 70", "Ann 0 0 0"]
  tab.click("Edit Bob")
  tab.click("Remove, with their batches")
  expect ledger_lines(tab) == ["Ann 30 40 70"]
}

test "a maker's hours are shown, planned around, saved and undone" {
  set_time_limit(2m)
  tab = open_week(ann_and_bo([], []))
  tab.click("Edit Ann")
  expect tab.texts(css("dialog .limit > label")) == ["Monday"]
  enter_stretch(tab, "Monday", "10:00", "12:00")
  tab.click("Save")
  expect limits_shown(tab, "Ann") == ["Mon 10:00–12:00"] and limits_shown(tab, "Bo") == []
  expect ledger_lines(tab) == ["Ann 40 40 80", "Bo 50 40 90"]
  tab.click("Undo")
  expect limits_shown(tab, "Ann") == [] and ledger_lines(tab) == ["Ann 40 20 60", "Bo 50 20 70"]
  tab.click("Redo")

  tab.reload()
  tab.click("Edit Ann")
  expect tab.value("Monday from") == "10:00"
  tab.type(role(:field, "Monday"), "Any time")
  tab.click("Save")
  expect limits_shown(tab, "Ann") == [] and flavors_on(tab, "monday") == ["Vanilla", "Pistachio"]
}

test "a new stretch starts as the freezer's hours" {
  tab = open_week(two_day_week())
  tab.click("Edit Ann")
  tab.type(role(:field, "Monday"), "One stretch")
  expect (tab.value("Monday from"), tab.value("Monday until")) == ("08:00", "12:00")
}

test "a new maker can have limits, and the card says if a stretch misses the freezer's hours" {
  tab = open_week(small_week())
  tab.click("Add a maker")
  tab.type("Name", "Di")
  enter_stretch(tab, "Monday", "13:00", "15:00")
  enter_away(tab, "Tuesday")
  tab.click("Save")
  expect limits_shown(tab, "Di")
    == ["Mon 13:00–15:00 (outside the freezer’s hours)", "Tue can’t come"]
}

test "a stretch that doesn't end after it starts isn't saved" {
  set_time_limit(2m)
  tab = open_week(ann_and_bo([], []))
  tab.click("Edit Ann")
  for (until, problem) in [
    ("10:00", "Monday’s stretch has to end after it starts."),
    ("", "Monday needs both of its times."),
    ("09:59", "Monday’s stretch has to end after it starts."),
  ] {
    enter_stretch(tab, "Monday", "10:00", until)
    tab.click("Save")
    expect tab.texts(css("form .alert")) == [problem]
  }

  tab.click("Cancel")
  expect tab.is_disabled("Undo")
}

test "a limit outlasts its day being closed, even if the maker is edited meanwhile" {
  set_time_limit(2m)
  tab = open_week(limited(week_of([90, 90], [[(vanilla, 40)], [(pistachio, 50)]]), [
    [],
    [away(:monday)],
  ]))
  open_or_close(tab, "Monday")
  tab.click("Edit Bo")
  tab.type("Name", "Bob")
  tab.click("Save")
  expect limits_shown(tab, "Bob") == ["Mon can’t come (freezer closed)"]
  open_or_close(tab, "Monday")
  expect limits_shown(tab, "Bob") == ["Mon can’t come"]
  expect flavors_on(tab, "monday") == ["Vanilla"] and flavors_on(tab, "tuesday") == ["Pistachio"]
}

test "an edit that would break a pin leaves the form open, with the reason and what was typed" {
  set_time_limit(2m)
  tab = open_week(ann_and_bo([only(:monday, oclock(10, 0), oclock(12, 0))], []))
  before = plan_shown(tab)
  pin(tab, "Vanilla", "Monday")
  saved = tab.stored(:local, "week")
  tab.click("Edit Ann")
  enter_away(tab, "Monday")
  tab.click("Save")
  expect tab.texts(css("form .alert"))
    == ["Vanilla can’t be pinned to Monday if Ann can’t come that day."]
  tab.type("Name", "Anna")
  enter_stretch(tab, "Monday", "10:41", "12:00")
  tab.click("Save")
  expect tab.texts(css("form .alert"))
    == ["Monday’s pins and their cleaning wouldn’t fit around Anna’s hours."]
  expect (tab.value("Name"), tab.value("Monday from")) == ("Anna", "10:41")
  tab.click("Cancel")

  tab.click("Hours and cleaning")
  tab.type("Monday closes", "11:19")
  tab.click("Save")
  expect tab.texts(css("form .alert"))
    == ["Monday’s pins and their cleaning wouldn’t fit around Ann’s hours."]
  expect plan_shown(tab) == before and tab.stored(:local, "week") == saved
  tab.type("Monday closes", "11:20")
  tab.click("Save")
  expect tab.is_visible("Pistachio by Bo, 8:00–8:50")
    and tab.is_visible("Vanilla by Ann, 10:00–10:40, pinned")
  expect ledger_lines(tab) == ["Ann 40 40 80", "Bo 50 40 90"]
}

test "the reason for not saving comes into view, however long the form is" {
  set_time_limit(2m)
  tab = open_week(week_of(List.filled(7, 90), [[]]))
  tab.resize(390, 600)
  tab.click("Edit Ann")
  for day in ["Monday", "Tuesday", "Wednesday", "Thursday"] {
    enter_stretch(tab, day, "10:00", "10:00")
  }

  tab.press_in("Name", "enter")
  (reason, form) = (tab.bounding_box(css("form .alert")), tab.bounding_box(css("dialog")))
  expect reason.y >= form.y and reason.y + reason.height <= form.y + form.height + 1.0
}
