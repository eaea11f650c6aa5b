// An invented week, which the page shows until the manager enters her own.
import ./flavor { Color, Flavor }
import ./week { Hours, Minutes, Week }

fn add_maker(edit week: Week, maker_name: Str, batches: [(Str, Color, Minutes, Str)]) {
  maker = week.add_maker(maker_name)
  for (name, color, minutes, allergens) in batches {
    flavor = Flavor { name, color, allergens: allergens.words().list().map(word => "{word}") }
    week.add_batch(maker, flavor, minutes)
  }
}

pub fn sample_week() -> Week {
  var week = Week {}
  week.set_hours(Hours { day: :tuesday, opens: 8 * 60, closes: 14 * 60 })
  week.set_hours(Hours { day: :wednesday, opens: 8 * 60, closes: 14 * 60 })
  week.set_hours(Hours { day: :thursday, opens: 8 * 60, closes: 14 * 60 })
  week.set_hours(Hours { day: :friday, opens: 8 * 60, closes: 11 * 60 })
  add_maker(edit week, "Nonna Verde", [
    ("Sicilian Pistachio", :green, 55, "milk pistachio"),
    ("Gianduja", :brown, 45, "milk hazelnut"),
    ("Almond Granita", :white, 40, "almond"),
    ("Amarena Cherry", :red, 45, "milk"),
  ])
  add_maker(edit week, "Plain Jane", [
    ("Vanilla Bean", :cream, 50, "milk"),
    ("Sweet Cream", :white, 40, "milk"),
    ("Strawberry", :pink, 45, "milk"),
    ("Garden Mint", :mint, 40, "milk"),
    ("Banana", :yellow, 35, "milk"),
  ])
  add_maker(edit week, "Sol Sorbet", [
    ("Alphonso Mango", :orange, 45, ""),
    ("Raspberry", :red, 40, ""),
    ("Meyer Lemon", :yellow, 35, ""),
    ("Cassis", :purple, 40, ""),
  ])
  add_maker(edit week, "Midnight Churn", [
    ("Dark Chocolate", :brown, 50, "milk"),
    ("Peanut Butter Cup", :tan, 50, "milk peanut"),
    ("Salted Caramel", :tan, 40, "milk"),
    ("Cookie Dough", :cream, 45, "milk egg wheat"),
  ])
  add_maker(edit week, "Kōri Kōri", [
    ("Matcha", :green, 45, "milk"),
    ("Ube", :purple, 45, "milk"),
    ("Yuzu", :yellow, 35, ""),
    ("Black Sesame", :black, 40, "milk sesame"),
  ])
  add_maker(edit week, "Custard Club", [
    ("French Vanilla", :cream, 50, "milk egg"),
    ("Blue Moon", :blue, 40, "milk egg"),
    ("Rhubarb Ripple", :pink, 45, "milk egg"),
    ("Butter Pecan", :tan, 45, "milk egg pecan"),
  ])
  week
}
