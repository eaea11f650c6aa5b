import ../rules/examples { chocolate, lemon, peanut, pistachio, vanilla, week_of }
import ../rules/flavor { Flavor }

test "the headline names the maker who pays most for washes, and why" {
  plan = Plan(week_of([300], [[(pistachio, 40), (lemon, 20)], [(vanilla, 60), (peanut, 60)]]))
  expect examples.flavors_by_day(plan.schedule) == ["Lemon Vanilla Pistachio Peanut"]
  expect headline(plan) == "Washing out pistachio costs Ann 40 minutes"
}

test "the paragraph compares the makers, and says what the order saves" {
  plan = Plan(week_of([200], [[(chocolate, 20)], [(vanilla, 60), (lemon, 500)], []]))
  expect headline(plan) == "The freezer runs out of hours, with 1 batch left out"
  expect standfirst(plan)
    == [
      "Cleaning takes 50% of the time charged to Ann, against 25% for Bo.",
      "There’s room for 2 of the 3 batches requested.",
      "This order saves 10 minutes of cleaning, compared with running each day maker by maker.",
    ].join(" ")
}

test "a long list of allergens is counted" {
  loaded = Flavor { ..vanilla, allergens: ["milk", "egg", "soy", "wheat", "pecan"] }
  nutty = Flavor {
    ..vanilla,
    allergens: ["milk", "almond", "cashew", "hazelnut", "peanut", "walnut"],
  }

  plan = Plan(week_of([300], [[(loaded, 40)], [(nutty, 40)]]))
  expect headline(plan) == "Washing out 4 allergens costs Ann 40 minutes"
}

test "a quiet week has a headline too" {
  expect headline(Plan(week_of([99], [[]]))).starts_with("The freezer is free")
  expect headline(Plan(week_of([], [[(lemon, 5)]]))).starts_with("The freezer is closed")
  expect headline(Plan(week_of([44], [[(lemon, 5)]]))).starts_with("Nothing fits")
  expect headline(Plan(week_of([45], [[(lemon, 5)]]))).starts_with("Everything fits")
}
