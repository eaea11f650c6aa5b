import test_tabs { BrowserTab, css, open_tab }
import ../pages { flavors_on, open_week, small_week, two_day_week }
import ../rules/examples { ann_and_bo, lemon, limited, oclock, only, pistachio, vanilla, week_of }
import ../rules/flavor { Flavor }
import ../rules/week { Minutes, Week }

with test_tabs

// In pixels, between Chromium's margins.
const a4_width = 717

// Each piece's start and length in minutes, if Monday is open for the 240 that the clock spans.
fn pieces_drawn(tab: BrowserTab) -> Text {
  track = tab.bounding_box(css("[data-day=monday] .ribbon"))
  drawn = tab.bounding_boxes(css(".piece")).map(box => {
    [box.x - track.x, box.width].map(pixels => (pixels * 240.0 / track.width).to_fixed(0)).join("+")
  })

  drawn.join(" ")
}

test "the ribbons show each batch and cleaning, and who pays" {
  tab = open_week(small_week())
  expect flavors_on(tab, "monday") == ["Cassis", "Vanilla", "Pistachio", "Peanut"]
  expect flavors_on(tab, "tuesday") == ["Lemon"]
  expect tab.texts(css(".scoop small")) == ["Bo", "Bo", "Ann", "Cy", "Ann"]
  expect tab.texts(css(".day header p")) == ["240 of 240 min", "70 of 75 min"]
  expect tab.is_visible("Pistachio by Ann, 9:05–9:55")
  expect tab.name_of(css(".gap:not(.wash)")) == "Rinse for color. Charged to Bo 10 min."
  expect tab.name_of(css(".wash:has(b)")) == "Full wash for pistachio. Charged to Ann 40 min."
}

test "the ribbons are drawn to scale, on one clock, in each flavor's color" {
  var late_tuesday = small_week()
  late_tuesday.set_hours(week.Hours { day: :tuesday, opens: 600, closes: 675 })
  tab = open_week(late_tuesday)
  tab.resize(1280, 900)
  expect pieces_drawn(tab) == "0+15 15+10 25+40 65+50 115+40 155+45 200+40 120+30 150+40 190+5"
  expect tab.attribute("Pistachio by Ann, 9:05–9:55", "style")?.contains("#b3c96d") == true
}

test "over a long day, the clock marks every second hour" {
  tab = open_week(two_day_week())
  tab.click("Hours and cleaning")
  tab.type("Monday opens", "05:30")
  tab.type("Monday closes", "21:00")
  tab.click("Save")
  expect tab.texts(css(".axis span"))
    == ["5:00", "7:00", "9:00", "11:00", "13:00", "15:00", "17:00", "19:00", "21:00"]
}

test "a shared wash lists each maker once, with all of their shares" {
  tab = open_week(week_of([200], [[(vanilla, 30), (pistachio, 30)], [(vanilla, 30)]]))
  expect tab.name_of(css(".wash")) == "Closing wash. Charged to Ann 27 min, Bo 13 min."
}

fn long_monday(wishes: [List<(Flavor, Minutes)>]) -> Week {
  var entered = week_of([], wishes)
  entered.set_hours(week.Hours { day: :monday, opens: 6 * 60, closes: 20 * 60 })
  entered
}

fn sorbet(name: Str, minutes: Minutes) -> (Flavor, Minutes) { (Flavor { ..lemon, name }, minutes) }

fn six_sorbets() -> Week {
  long_monday([
    [sorbet("Lemon", 15), sorbet("Lychee", 20), sorbet("Pear", 25)],
    [sorbet("Lime", 15), sorbet("Coconut", 20), sorbet("White Peach", 25)],
  ])
}

test "short batches on a long day are numbered and named, on screen and in print" {
  tab = open_week(six_sorbets())
  tab.set_printing(each(false, true))
  expect tab.has_text(css(".standfirst"), "There’s room for all 6 batches requested.")
  expect tab.texts(css(".numeral")) == ["1", "2", "3", "4", "5", "6"]
  expect tab.texts(css(".captions li")) == [
    "1 Lemon by Ann, 6:00", "2 Lime by Bo, 6:15", "3 Lychee by Ann, 6:30", "4 Coconut by Bo, 6:50",
    "5 Pear by Ann, 7:10", "6 White Peach by Bo, 7:35",
  ]
}

test "the sample needs no captions, on screen or in print" {
  tab = open_tab("/")
  expect tab.texts(css(".numeral, .captions li")) == []
  tab.resize(a4_width, 1000)
  tab.set_printing(true)
  expect tab.texts(css(".numeral, .captions li")) == []
}

// Words that are cut off at the foot leave the label as tall as its piece, with no room to spare.
fn is_label_whole(tab: BrowserTab, scoop: Str, is_hanging: Bool) -> Bool {
  (piece, words) = (tab.bounding_box(css(scoop)), css("{scoop} :is(strong, small)"))
  height = tab.bounding_boxes(words).sum(box => box.height)
  piece.width > 36.0
    and not tab.overflows_horizontally(words)
    and height <= piece.height - if is_hanging { 0.0 } else { 2.6 }
}

test "whatever its length and its names, a batch has a whole label or else a caption" {
  set_time_limit(5m)
  (width, is_printing) =
    each((1280, false), (1000, false), (760, false), (390, false), (a4_width, true))
  names = ["Fig", "Marshmallow", "RUM RAISIN", "Brown Butter and Sour Cherry Crumble", "抹茶小豆"]
  for name in names {
    lengths: List<Minutes> = [1, 12, 28, 35, 50, 65, 85, 110, 150]
    var entered =
      long_monday([lengths.map(it => sorbet(name, it)), [sorbet(name, 45), sorbet(name, 80)]])
    entered.makers[1].name = "Midnight Churn Cooperative"
    tab = open_week(entered)
    tab.resize(width, 900)
    tab.set_printing(is_printing)
    expect tab.count(css(".scoop")) == 11
    for place in 1..=11 {
      has_caption = tab.texts(css(".captions li:nth-child({place})")).any(it => it.contains(name))
      expect has_caption or is_label_whole(tab, ".scoop:nth-of-type({place})", width == 390)
    }

    tab.close()
  }
}

// Free time and the ledger's bars only repeat figures that are printed on the page.
test "whatever has a tooltip can take the focus" {
  tab = open_week(small_week())
  expect tab.count(css(".gap[data-tip]")) == 4
  expect tab.count(css("[data-tip]:not(button, [tabindex='0'], .spare, .bar span)")) == 0
}

test "a wait is drawn in its place as free time, and isn't in the day's minutes" {
  tab = open_week(ann_and_bo([only(:monday, oclock(10, 0), oclock(12, 0))], []))
  tab.set_printing(each(false, true))
  expect pieces_drawn(tab) == "0+50 50+40 90+30 120+40 160+40 200+40"
  expect tab.texts(css(".spare")) == ["30-minute wait for Ann", "40 min free"]
  expect tab.name_of(css(".wait")) == "30-minute wait for Ann, 9:30–10:00. Charged to nobody."
  expect tab.texts(css(".day header p")) == ["170 of 240 min"]
}

test "a day can begin with a wait" {
  tab = open_week(ann_and_bo([only(:monday, oclock(9, 50), oclock(15, 0))], []))
  expect pieces_drawn(tab) == "0+110 110+40 150+50 200+40"
  expect tab.texts(css(".spare")) == ["110-minute wait for Ann"]
}

test "whatever its length, a wait says whom it's for, on a phone and in print too" {
  set_time_limit(5m)
  (width, is_printing) = each((1280, false), (760, false), (390, false), (a4_width, true))
  for minutes in [1, 10, 45, 70, 110, 200] {
    var entered =
      limited(long_monday([[sorbet("Fig", 90)]]), [[only(:monday, 6 * 60 + minutes, 20 * 60)]])
    entered.makers[0].name = "Midnight Churn Cooperative"
    tab = open_week(entered)
    tab.resize(width, 900)
    tab.set_printing(is_printing)
    (wait, label) = (tab.bounding_box(css(".wait")), css(".wait span"))
    is_whole = wait.width > 36.0
      and not tab.overflows_horizontally(label)
      and tab.bounding_box(label).height < wait.height - if width == 390 { 0.0 } else { 2.6 }
    words = "{minutes}-minute wait for Midnight Churn Cooperative"
    expect (is_whole and tab.texts(label) == [words])
      or tab.texts(css(".captions li")).has("{words}, 6:00")
    if width == 390 { expect wait.y < tab.bounding_box(css(".scoop")).y }
    tab.close()
  }
}
