import json
import random
import test_tabs { BrowserTab, css, open_tab }
import ../pages { flavors_on, open_week, plan_shown, scoop, small_week }
import ../rules/week { Hours, Weekday }

with test_tabs

// Leaves the pointer down, over the target.
fn carry(flavor: Str, to: Str) -> BrowserTab {
  tab = open_week(small_week())
  tab.resize(1280, 900)
  tab.point_at(scoop(flavor), 5.0, 30.0)
  tab.pointer_down()
  tab.point_at(to, 30.0, 20.0)
  tab.point_at(to, 40.0, 20.0)
  tab
}

test "a batch is pinned to the day that it's dropped on" {
  tab = carry("Cassis", css("[data-day=tuesday]"))
  expect tab.texts(css(".carried")) == ["Pin Cassis to Tuesday"]
  tab.pointer_up()
  expect flavors_on(tab, "tuesday") == ["Cassis"]
  expect tab.count(css(".carried, .aimed-at")) == 0
}

test "a drop that can't fit is refused, with the plan left intact" {
  tab = carry("Peanut", css("[data-day=tuesday]"))
  before = (tab.texts(css(".day, .findings")), tab.stored(:local, "week"))
  tab.pointer_up()
  expect tab.has_text(css(".toast"), "would need 85 minutes with cleaning, and it has 75.")
  expect (tab.texts(css(".day, .findings")), tab.stored(:local, "week")) == before
  expect tab.is_disabled("Undo")
}

test "a drop outside the days does nothing" {
  tab = carry("Cassis", css("h1"))
  tab.pointer_up()
  expect tab.count(css(".tack, .carried")) == 0
}

test "Escape calls off a drag" {
  tab = carry("Cassis", css("[data-day=tuesday]"))
  tab.press("escape")
  tab.pointer_up()
  expect tab.count(css(".tack, .carried, .aimed-at")) == 0
}

test "a short drag pins a batch where it is, and isn't also a click" {
  tab = carry("Vanilla", scoop("Vanilla"))
  before = plan_shown(tab)
  tab.pointer_up()
  expect tab.count(css(".tack")) == 1 and tab.count(css("dialog")) == 0

  // Had the pin been placed first, Bo would have had no round for his vanilla.
  expect plan_shown(tab) == before and tab.has_text(css(".replay"), "5 rounds")
}

// The pointer is then in the middle of the window, where a test's wheel would put it anyway.
fn carry_meyer_lemon_along_tuesday() -> BrowserTab {
  tab = open_tab("/")
  tab.resize(1280, 720)
  tab.point_at(scoop("Meyer Lemon"), 5.0, 30.0)
  tab.pointer_down()
  tab.point_at(scoop("Meyer Lemon"), 20.0, 30.0)
  tab.point_at(css(".cover"), 632.5, 360.0)
  expect tab.texts(css(".carried")) == ["Pin Meyer Lemon to Tuesday"]
  tab
}

test "the label and the outline follow the day that's scrolled under a still pointer" {
  tab = carry_meyer_lemon_along_tuesday()
  tab.scroll_by(css(".cover"), 0.0, 180.0)
  expect tab.texts(css(".carried")) == ["Pin Meyer Lemon to Thursday"]
  expect tab.texts(css(".aimed-at h2")) == ["Thursday"]
  tab.pointer_up()
  expect tab.texts(css("[data-day=thursday] .scoop:has(.tack) strong")) == ["Meyer Lemon"]
}

test "if she scrolls past the last day, letting go cancels, as the label says" {
  tab = carry_meyer_lemon_along_tuesday()
  tab.scroll_by(css(".cover"), 0.0, 400.0)
  expect tab.texts(css(".carried")) == ["Let go to cancel"] and tab.count(css(".aimed-at")) == 0
  tab.pointer_up()
  expect tab.count(css(".tack")) == 0 and tab.is_disabled("Undo")
}

type Upset = moving | scrolling | resizing | another_window

test "whatever moves under the pointer, the label names the day there, and letting go does that" {
  set_time_limit(3m)
  var rng = random.new(each(0..4))
  var roomy = small_week()
  tab = carry("Cassis", css("h1"))
  tab.point_at(css(".cover"), 632.5, 450.0)
  var y = 450.0, named: Text? = none
  for _ in 0..12 {
    match Upset.all[rng.below(Upset.all.size)] {
      :moving => {
        y = F64(rng.between(200, 600))
        tab.point_at(css(".cover"), 632.5, y)
      }
      :scrolling => {
        y = 450.0
        tab.point_at(css(".cover"), tab.bounding_box(css(".cover")).width / 2.0, y)
        tab.scroll_by(css(".cover"), 0.0, F64(rng.between(-150, 150)))
      }
      :resizing => tab.resize(rng.between(760, 1280), 900)
      :another_window => {
        days = rng.sample(Weekday.all, 4).sorted_by(day => Int(day))
        roomy.open_days = days.map(day => Hours { day, opens: 480, closes: 720 })
        tab.store(:local, "week", json.encode(roomy))
      }
    }

    under = tab.bounding_boxes(css(".day")).find_where(box => box.y <= y <= box.y + box.height)
    named = under.map(at => tab.texts(css(".day h2"))[at])
    expect tab.texts(css(".aimed-at h2")).first() == named
    expect tab.texts(css(".carried"))
      == [if named is some(day) { "Pin Cassis to {day}" } else { "Let go to cancel" }]
  }

  tab.pointer_up()
  expect tab.texts(css(".day:has(.tack) h2")).first() == named
}
