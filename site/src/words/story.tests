import ../rules/examples { chocolate, lemon, peanut, pistachio, vanilla, week_of }
import ../rules/flavor { Flavor }

test "the headline names the maker who pays most for washes, and why" {
  plan = Plan(week_of([300], [[(pistachio, 40), (lemon, 20)], [(vanilla, 60), (peanut, 60)]]))
  expect examples.flavors_by_day(plan.schedule) == ["Lemon Vanilla Pistachio Peanut"]
  expect headline(plan) == "Washing out pistachio costs Ann 40 minutes"
}

test "the paragraph compares the makers, and says what the order saves" {
  plan = Plan(week_of([200], [[(chocolate, 20)], [(vanilla, 60), (lemon, 500)], []]))
  expect headline(plan) == "The freezer runs out of hours, with 1 batch left out"
  expect standfirst(plan)
    == [
      "Cleaning takes 50% of the time charged to Ann, against 25% for Bo.",
      "There’s room for 2 of the 3 batches requested.",
      "This order saves 10 minutes of cleaning, compared with running each day maker by maker.",
    ].join(" ")
}

// After its closing wash, the day has room for `room` of the batches.
fn tally_of(room: Int, requested: Size) -> Text {
  tally(Plan(week_of([40 + room * 5], [List.filled(requested, (lemon, 5))])))
}

test tally_of {
  0, 1 => "There’s no room for the one batch requested."
  1, 1 => "There’s room for the one batch requested."
  0, 2 => "There’s no room for either of the 2 batches requested."
  1, 2 => "There’s room for 1 of the 2 batches requested."
  2, 2 => "There’s room for both batches requested."
  0, 6 => "There’s no room for any of the 6 batches requested."
  5, 6 => "There’s room for 5 of the 6 batches requested."
  6, 6 => "There’s room for all 6 batches requested."
}

test "a long list of allergens is counted" {
  loaded = Flavor { ..vanilla, allergens: ["milk", "egg", "soy", "wheat", "pecan"] }
  nutty = Flavor {
    ..vanilla,
    allergens: ["milk", "almond", "cashew", "hazelnut", "peanut", "walnut"],
  }

  plan = Plan(week_of([300], [[(loaded, 40)], [(nutty, 40)]]))
  expect headline(plan) == "Washing out 4 allergens costs Ann 40 minutes"
}

test "a quiet week has a headline too" {
  expect headline(Plan(week_of([99], [[]]))).starts_with("The freezer is free")
  expect headline(Plan(week_of([], [[(lemon, 5)]]))).starts_with("The freezer is closed")
  expect headline(Plan(week_of([44], [[(lemon, 5)]]))).starts_with("Nothing fits")
  expect headline(Plan(week_of([45], [[(lemon, 5)]]))).starts_with("Everything fits")
}

test "the headline doesn't blame the freezer's hours for what the makers' leave out" {
  gone = examples.away(:monday)
  expect headline(Plan(examples.ann_and_bo([], [gone]))) == "The makers’ hours leave 1 batch out"
  expect headline(Plan(examples.ann_and_bo([gone], [gone])))
    == "Nothing fits in the makers’ hours this week"
}
