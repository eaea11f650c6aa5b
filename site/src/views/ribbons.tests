import test_tabs { css }
import ../pages { flavors_on, open_week, small_week }
import ../rules/examples { lemon, pistachio, vanilla, week_of }

with test_tabs

test "the ribbons show each batch and cleaning, and who pays" {
  tab = open_week(small_week())
  expect flavors_on(tab, "monday") == ["Cassis", "Vanilla", "Pistachio", "Peanut"]
  expect flavors_on(tab, "tuesday") == ["Lemon"]
  expect tab.texts(css(".scoop small")) == ["Bo", "Bo", "Ann", "Cy", "Ann"]
  expect tab.texts(css(".day header p")) == ["240 of 240 min", "70 of 75 min"]
  expect tab.is_visible("Pistachio by Ann, 9:05–9:55")
  expect tab.name_of(css(".gap:not(.wash)")) == "Rinse for color. Charged to Bo 10 min."
  expect tab.name_of(css(".wash:has(b)")) == "Full wash for pistachio. Charged to Ann 40 min."
}

test "the ribbons are drawn to scale, on one clock, in each flavor's color" {
  var late_tuesday = small_week()
  late_tuesday.set_hours(week.Hours { day: :tuesday, opens: 600, closes: 675 })
  tab = open_week(late_tuesday)
  tab.resize(1280, 900)
  track = tab.bounding_box(css("[data-day=monday] .ribbon"))
  drawn = tab.bounding_boxes(css(".piece")).map(box => {
    [box.x - track.x, box.width].map(pixels => (pixels * 240.0 / track.width).to_fixed(0)).join("+")
  })

  expect drawn.join(" ") == "0+15 15+10 25+40 65+50 115+40 155+45 200+40 120+30 150+40 190+5"
  expect tab.attribute("Pistachio by Ann, 9:05–9:55", "style")?.contains("#b3c96d") == true
}

test "a shared wash lists each maker once, with all of their shares" {
  tab = open_week(week_of([200], [[(lemon, 30), (pistachio, 30)], [(vanilla, 30)]]))
  expect tab.name_of(css(".wash")) == "Closing wash. Charged to Ann 27 min, Bo 13 min."
}

// Free time and the ledger's bars only repeat figures that are printed on the page.
test "whatever has a tooltip can take the focus" {
  tab = open_week(small_week())
  expect tab.count(css(".gap[data-tip]")) == 4
  expect tab.count(css("[data-tip]:not(button, [tabindex='0'], .spare, .bar span)")) == 0
}
