// Makes a change on top of another that was saved first. `was` is the week that both started from,
// `theirs` is what's saved now, and `ours` is what the later change made of `was`.
// merging.stet says how this differs from what an open form does.
import ./merging { is_someone_else, merged, merged_flavor }
import ./pinning { PinsPlaced }
import ./plan { Revision }
import ./refusals { PinRefusal }
import ./week { Batch, CleaningTimes, Hours, Limit, Maker, Stretch, Week, Weekday, repeats_a_name }

// The two can't both be kept, as when one removes a batch that the other changes.
pub data Conflict {}

// The rounds are played afresh, unless ours only changes names, or both have the same rounds and
// differ in which pins came after them.
pub fn accept_both(was: Week, ours: Week, theirs: Week) -> Revision fails Conflict | PinRefusal {
  var week = merged_week(was, ours, theirs), pins = theirs.pinned()
  if have_the_same_rounds(ours, theirs) { pins += ours.pinned() }
  for request in pins {
    week.change_batch(request.batch.id, batch => if batch.pin == request.batch.pin {
      batch.is_pinned_in_place = request.batch.is_pinned_in_place
    })
  }

  if have_the_same_rounds(week, theirs) { :as_before(week) } else { :afresh(PinsPlaced(week)) }
}

fn have_the_same_rounds(first: Week, second: Week) -> Bool {
  first.as_played().without_names() == second.as_played().without_names()
}

// If both changed one field, ours wins. No pin is left in place.
fn merged_week(was: Week, ours: Week, theirs: Week) -> Week fails Conflict {
  (base, other) = (was.with_pins_first(), theirs.with_pins_first())
  own = renumbered(ours.with_pins_first(), was, max(was.next_id, theirs.next_id))
  rinse = merged(was.times.rinse, ours.times.rinse, theirs.times.rinse)
  wash = merged(was.times.wash, ours.times.wash, theirs.times.wash)
  week = Week {
    makers: merged_list(base.makers, own.makers, other.makers, it => it.id, merged_maker),
    open_days: Weekday.all.filter_map(
      day => merged_hours(was.hours_on(day), ours.hours_on(day), theirs.hours_on(day))
    ),
    times: CleaningTimes.checked(rinse, wash) else fail Conflict {},
    next_id: own.next_id,
  }

  if repeats_a_name(week.makers.map(it => it.name)) or not week.is_consistent() { fail Conflict {} }
  week
}

// Both may have given the same id to something new, so ours get others, from `first_free` on.
fn renumbered(take ours: Week, was: Week, first_free: Int) -> Week {
  var next_id = first_free
  for edit maker in ours.makers {
    known = was.maker(maker.id)
    if known is none { maker.id = replace(edit next_id, next_id + 1) }
    for edit batch in maker.batches {
      is_known = known is some(before) and before.batches.any(it => it.id == batch.id)
      if not is_known { batch.id = replace(edit next_id, next_id + 1) }
    }
  }

  Week { ..ours, next_id }
}

fn merged_list<T: Equal + Copy + Owned>(
  was: [T],
  ours: [T],
  theirs: [T],
  id_of: fn(T) -> Int,
  merge: fn(T, T, T) -> T fails Conflict,
) -> List<T> fails Conflict {
  var items = List<T>()
  for id in merged_order(was.map(id_of), ours.map(id_of), theirs.map(id_of)) {
    own = ours.first_where(it => id_of(it) == id)
    other = theirs.first_where(it => id_of(it) == id)
    match (was.first_where(it => id_of(it) == id), own, other) {
      (some(before), some(mine), some(yours)) => items.push(merge(before, mine, yours))
      (none, some(added), _) | (none, _, some(added)) => items.push(added)
      (before, _, _) => if (own else other) != before { fail Conflict {} }
    }
  }

  items
}

// Every id that either has. They're in our order if we changed it, and otherwise in theirs. One
// that only the other list has goes just before the one that it's before there.
fn merged_order(was: [Int], ours: [Int], theirs: [Int]) -> List<Int> {
  has_reordered = ours.filter(id => was.has(id)) != was.filter(id => ours.has(id))
  (leading, following) = if has_reordered { (ours, theirs) } else { (theirs, ours) }
  var ids: List<Int> = leading, at: Size = leading.size
  for id in reverse following {
    if ids.find(id) is some(found) { at = found } else { ids.insert(at, id) }
  }

  ids
}

fn merged_maker(was: Maker, ours: Maker, theirs: Maker) -> Maker fails Conflict {
  if ours == was or theirs == was { return merged(was, ours, theirs) }
  if is_someone_else(was, ours) or is_someone_else(was, theirs) { fail Conflict {} }

  Maker {
    id: was.id,
    name: merged(was.name, ours.name, theirs.name),
    batches: merged_list(was.batches, ours.batches, theirs.batches, it => it.id, merged_batch),
    limits: Weekday.all.filter_map(
      day => merged_limit(limit_on(day, was), limit_on(day, ours), limit_on(day, theirs))
    ),
  }
}

fn merged_batch(was: Batch, ours: Batch, theirs: Batch) -> Batch {
  Batch {
    id: was.id,
    flavor: merged_flavor(was.flavor, ours.flavor, theirs.flavor),
    minutes: merged(was.minutes, ours.minutes, theirs.minutes),
    pin: merged(was.pin, ours.pin, theirs.pin),
  }
}

fn limit_on(day: Weekday, maker: Maker) -> Limit? { maker.limits.first_where(it => it.day == day) }

// A day is one field, unless both keep its stretch.
fn merged_limit(was: Limit?, ours: Limit?, theirs: Limit?) -> Limit? fails Conflict {
  (some(before), some(own), some(other)) =
    (was?.stretch, ours?.stretch, theirs?.stretch) else return merged(was, ours, theirs)
  from = merged(before.from, own.from, other.from)
  until = merged(before.until, own.until, other.until)
  stretch = Stretch.checked(from, until) else fail Conflict {}
  ours.map(limit => Limit { ..limit, stretch })
}

fn merged_hours(was: Hours?, ours: Hours?, theirs: Hours?) -> Hours? fails Conflict {
  (some(before), some(own), some(other)) = (was, ours, theirs) else return merged(was, ours, theirs)
  opens = merged(before.opens, own.opens, other.opens)
  closes = merged(before.closes, own.closes, other.closes)
  Hours.checked(own.day, opens, closes) else fail Conflict {}
}
