// How close a batch that's left out came to having a place.
import ./packing { Packing }
import ./week { Request, Week, Weekday }
import ./availability { can_run_alone }

// The day that comes closest to holding a batch. `needed` counts the cleaning that it would add.
// If the day has those minutes, `in_the_way` names the makers whose hours keep the batch out. It
// doesn't hold their positions, since a List<Size> in the page's state slows the search's own
// lists.
pub data NearMiss { day: Weekday, needed: Int, spare: Int, in_the_way: List<Text> = [] }

// It's none if no open day could hold the batch even alone.
pub fn nearest_fit(request: Request, packing: Packing, week: Week) -> NearMiss? {
  var misses = List<(Size, Int, Int)>()
  for at, hours in week.open_days {
    if not can_run_alone(request, hours, week) { continue }
    misses.push((at, packing.minutes_added(at, request), packing.spare(at)))
  }

  (at, needed, spare) = try misses.min_by(miss => miss.1 - miss.2)
  in_the_way: List<Text> = if needed > spare {
    []
  } else {
    packing.makers_in_the_way(at, newcomer: request)
  }

  NearMiss { day: week.open_days[at].day, needed, spare, in_the_way }
}
