fn flavor(color: Color, take allergens: List<Text>) -> Flavor {
  Flavor { name: "Any", color, allergens }
}

test "pistachio follows vanilla straight on, but vanilla waits for a wash" {
  (vanilla, pistachio) = (flavor(:cream, ["milk"]), flavor(:green, ["pistachio", "milk"]))
  expect cleaning_between(vanilla, pistachio) == :nothing
  expect cleaning_between(pistachio, vanilla) == :wash
  expect pistachio.allergens_foreign_to(vanilla) == ["pistachio"]
}

test "one nut doesn't excuse another, however dark it is" {
  expect cleaning_between(flavor(:green, ["pistachio"]), flavor(:brown, ["hazelnut"])) == :wash
}

test "a color is rinsed out unless the next one hides it" {
  expect cleaning_between(flavor(:brown, []), flavor(:pink, [])) == :rinse
  expect cleaning_between(flavor(:mint, []), flavor(:pink, [])) == :rinse
  expect cleaning_between(flavor(:pink, []), flavor(:pink, [])) == :nothing
  expect cleaning_between(flavor(:pink, []), flavor(:brown, [])) == :nothing
  expect cleaning_between(flavor(:cream, []), flavor(:white, [])) == :nothing
}

expect tidy_allergens([" Milk", "milk ", "", "SÉSAME"]) == ["milk", "sésame"]
