import random
import test_tabs { BrowserTab, css }
import ../pages { ledger_lines, open_week, small_week, totals, two_batch_week }

with test_tabs

test "the ledger has each maker's minutes, and they add up" {
  tab = open_week(small_week())
  expect ledger_lines(tab) == ["Ann 80 80 160", "Bo 55 10 65", "Cy 45 40 85"]
  expect tab.texts(css(".balance"))
    == ["180 freezing + 130 cleaning = 310 minutes charged, of 315 open."]
}

test "the bars are to scale, and stay with their makers when the table is sorted" {
  tab = open_week(small_week())
  tab.resize(1280, 1200)
  tab.click("Total")
  expect tab.texts(css(".ledger td b")) == ["Bo", "Cy", "Ann"]
  full_width = tab.bounding_boxes(css(".bar"))[0].width
  drawn =
    tab.bounding_boxes(css(".bar span")).map(box => (box.width * 160.0 / full_width).to_fixed(0))
  expect drawn.join(" ") == "40 15 10 45 40 50 30 80"
}

// A4 is 794 pixels wide, and 717 between Chromium's margins.
test "printed on A4, with any margins, the bars have a third of the page" {
  tab = open_week(small_week())
  tab.set_printing(true)
  for width in [680, 717, 740, 794] {
    tab.resize(width, 1100)
    expect tab.bounding_boxes(css(".bar")).all(bar => bar.width > F64(width) / 3.0)
  }
}

fn open_with_names(first: Str, second: Str) -> BrowserTab {
  var named = two_batch_week()
  (named.makers[0].name, named.makers[1].name) = (first, second)
  open_week(named)
}

test "two makers whose names begin alike can be told apart" {
  tab = open_with_names("Hudson Valley Creamery", "Hudson Valley Gelato")
  for width in [1280, 800, 390] {
    tab.resize(width, 800)
    expect tab.texts(css(".maker b")) == ["Hudson Valley Creamery", "Hudson Valley Gelato"]
    expect not tab.overflows_horizontally(css(".maker b")) and totals(tab) == ["70", "60"]
  }
}

test "any name shows in full at any width, clear of bars that start in line and share one scale" {
  set_time_limit(3m)
  var rng = random.new(1)
  words = List.filled_by(6, _ => "M" + "m".repeat(rng.below(16)))
  tab = open_with_names(each("W".repeat(40), words.join(" ")), "Bo")
  for width in [1280, 800, 390, 320] + List.filled_by(8, _ => rng.between(320, 1600)) {
    tab.resize(width, 800)
    expect not tab.overflows_horizontally(css("html, .ledger td, .maker, .maker b"))
    bars = tab.bounding_boxes(css(".bar"))
    figures = tab.bounding_boxes(css(".ledger td + td"))
    for name in tab.bounding_boxes(css(".maker b")) {
      expect not (bars + figures).any(box => box.overlaps(name))
    }

    expect (bars[0].x, bars[0].width) == (bars[1].x, bars[1].width) and bars[0].width > 0.0
  }
}
