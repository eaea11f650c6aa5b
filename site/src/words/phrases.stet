// Small pieces of English that the rest of the page is written with.

pub fn clock(minutes: Int) -> Text { "{minutes / 60}:{(minutes % 60).zero_pad(2)}" }

pub fn clock_range(from: Int, to: Int) -> Text { "{clock(from)}–{clock(to)}" }

pub fn in_minutes(count: Int) -> Text { count.with_noun("minute", "minutes") }

pub fn in_batches(count: Int) -> Text { count.with_noun("batch", "batches") }

pub fn signed(number: Int) -> Text {
  if number > 0 { "+{number}" } else if number < 0 { "−{number.abs()}" } else { "±0" }
}

pub fn percent(part: Int, whole: Int) -> Int { (part * 200 + whole) / (whole * 2) }

pub fn listed(items: [Text]) -> Text {
  if items.size < 2 { return items.join("") }
  "{items[..items.size - 1].join(", ")} and {items[items.size - 1]}"
}

pub fn whose(names: [Text]) -> Text { listed(names.map(name => "{name}’s")) }

expect clock(485) == "8:05" and clock(840) == "14:00"
expect percent(2, 3) == 67 and percent(1, 3) == 33
expect listed(["milk"]) == "milk" and listed(["milk", "egg", "soy"]) == "milk, egg and soy"
