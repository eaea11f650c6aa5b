// One day on the freezer. Any order of batches can be proposed, and this puts in the cleaning and
// the waits that it needs, so that no mistake in a search can make a day unsafe or too long, or
// call a maker in when they can't come.
import ./flavor { Cleaning, Flavor, cleaning_between }
import ./shares { Share, cleaning_needed, closing_wash_spares_sorbets, go_to_the_causes, share_out }
import ./week { CleaningTimes, Hours, Request }
import ./availability { Availability, can_be_there }

// A batch, with the minutes that the freezer waits for its maker, and the cleaning that comes
// after.
pub data Slot {
  request: Request,
  wait: Size,
  start: Int,
  cleaning: Cleaning,
  cleaning_minutes: Size,
  shares: List<Share>,
}

pub fn Slot.flavor(self) -> read Flavor { @request.batch.flavor }
pub fn Slot.wait_start(self) -> Int { @start - @wait }
pub fn Slot.cleaning_start(self) -> Int { @start + @request.batch.minutes }
pub fn Slot.minutes(self) -> Int { @request.batch.minutes + @cleaning_minutes }
pub fn Slot.end(self) -> Int { @start + @minutes() }

pub type Timetable {
  pub readonly hours: Hours,
  pub readonly times: CleaningTimes,
  pub readonly slots: List<Slot>,
}
  // A batch never follows one that has an allergen it lacks without a full wash between them.
  claim every i in 1..@slots.size {
    @slots[i - 1].cleaning == :wash
      or every allergen in @slots[i - 1].request.batch.flavor.allergens {
        @slots[i].request.batch.flavor.allergens.has(allergen)
      }
  }
  // Nor does it overnight.
  claim if @slots.last() is some(last) { last.cleaning == :wash }
  // A wash gets all of its time, and nothing else happens during it.
  claim every slot in @slots {
    if slot.cleaning == :wash { slot.cleaning_minutes == @times.wash }
  }
  claim every i in 1..@slots.size {
    @slots[i].start - @slots[i].wait
      == @slots[i - 1].start + @slots[i - 1].request.batch.minutes + @slots[i - 1].cleaning_minutes
  }
  // No batch is frozen when its maker can't be there.
  claim every slot in @slots {
    can_be_there(
      slot.request.limits,
      @hours.day,
      slot.start,
      slot.start + slot.request.batch.minutes,
    )
  }
  // Each starts as early as its order allows, so a wait ends as its maker arrives.
  claim if @slots.first() is some(first) { first.start - first.wait == @hours.opens }
  claim every slot in @slots {
    slot.wait == 0 or slot.start == Availability(slot.request.limits, @hours).from
  }
  // There's no more cleaning than the flavors call for, so nobody pays for a needless one.
  claim every i in 1..@slots.size {
    @slots[i - 1].cleaning
      == cleaning_between(@slots[i - 1].request.batch.flavor, @slots[i].request.batch.flavor)
  }
  claim every slot in @slots {
    if slot.cleaning != :wash {
      slot.cleaning_minutes == if slot.cleaning == :rinse { @times.rinse } else { 0 }
    }
  }
  // Every minute of cleaning is charged to someone, once, and nobody gets time back.
  claim every slot in @slots {
    slot.shares.sum(share => share.minutes) == slot.cleaning_minutes
  }
  claim every slot in @slots {
    every share in slot.shares { share.minutes >= 0 }
  }
  // It's charged to the batches that caused it, and their shares differ by a minute at most.
  claim every at, slot in @slots {
    go_to_the_causes(slot.shares, @slots.map(it => it.request), at)
  }
  claim every slot in @slots {
    every share in slot.shares {
      every other in slot.shares { share.minutes <= other.minutes + 1 }
    }
  }
  // It's all within the day's hours.
  claim every slot in @slots {
    @hours.opens <= slot.start
      and slot.start + slot.request.batch.minutes + slot.cleaning_minutes <= @hours.closes
  }
  claim @slots.sum(slot => slot.minutes()) <= @hours.closes - @hours.opens

pub spec fn Timetable.order(self) -> [Request] { @slots.map(slot => slot.request) }

// How long these batches take in this order, with their cleaning.
pub spec fn time_taken(order: [Request], times: CleaningTimes) -> Int {
  first = order.first() else return 0
  cleaning: Cleaning = if order.size == 1 {
    :wash
  } else {
    cleaning_between(first.batch.flavor, order[1].batch.flavor)
  }

  first.batch.minutes + times.minutes_for(cleaning) + time_taken(order[1..], times)
}

// When these batches and their cleaning would end, if the freezer is ready for them at `ready`.
// It's none if this order can't keep everyone's hours, and the freezer's.
pub spec fn end_time(order: [Request], ready: Int, hours: Hours, times: CleaningTimes) -> Int? {
  claim if result is some(end) { ready <= end <= hours.closes }

  first = order.first() else return if ready <= hours.closes { some(ready) } else { none }
  available = Availability(first.limits, hours)
  frozen = max(ready, available.from) + first.batch.minutes
  if frozen > available.until { return none }
  cleaning: Cleaning = if order.size == 1 {
    :wash
  } else {
    cleaning_between(first.batch.flavor, order[1].batch.flavor)
  }

  end_time(order[1..], frozen + times.minutes_for(cleaning), hours, times)
}

// No other order of its batches that keeps everyone's hours has less cleaning, or has as much and
// ends sooner.
pub spec fn Timetable.is_in_best_order(self) -> Bool {
  opaque

  every other: List<Request> {
    if is_permutation(other, @order())
        and end_time(other, @hours.opens, @hours, @times) is some(end) {
      busy = @slots.sum(slot => slot.minutes())
      busy < time_taken(other, @times) or (busy == time_taken(other, @times) and @end() <= end)
    }
  }
}

// This is `time_taken`, for code to call.
pub fn minutes_needed(order: [Request], times: CleaningTimes) -> Int {
  claim result == time_taken(order, times)

  var minutes = 0
  for at, request in order {
    invariant minutes + time_taken(order[at..], times) == time_taken(order, times)

    minutes += request.batch.minutes + times.minutes_for(cleaning_needed(order, at, at + 1))
  }

  minutes
}

// Returns none if a batch would run past its maker's hours, or its cleaning past closing time.
pub fn Timetable.new(hours: Hours, times: CleaningTimes, order: [Request]) -> Timetable? {
  claim (result is none) == (end_time(order, hours.opens, hours, times) is none)
  claim if result is some(day) { end_time(order, hours.opens, hours, times) == day.end() }
  claim if result is some(day) { day.hours == hours and day.times == times }
  claim if result is some(day) { day.slots.map(slot => slot.request) == order }
  claim if result is some(day) {
    day.slots.sum(slot => slot.minutes()) == time_taken(order, times)
  }

  var slots = List<Slot>(), clock: Int = hours.opens
  for at, request in order {
    invariant slots.sum(slot => slot.minutes()) + time_taken(order[at..], times)
      == time_taken(order, times)
    invariant end_time(order[at..], clock, hours, times)
      == end_time(order, hours.opens, hours, times)
    invariant slots.sum(slot => slot.minutes()) <= clock - hours.opens
    invariant clock == if slots.last() is some(last) { last.end() } else { hours.opens }
    invariant every earlier, done in slots { go_to_the_causes(done.shares, order, earlier) }

    cleaning = cleaning_needed(order, at, at + 1)
    cleaning_minutes = times.minutes_for(cleaning)
    shares = share_out(cleaning_minutes, order, at)
    available = Availability(request.limits, hours)
    start = max(clock, available.from)
    slot = Slot { request, wait: start - clock, start, cleaning, cleaning_minutes, shares }
    clock = slot.end()
    if slot.cleaning_start() > available.until or clock > hours.closes { return none }
    slots.push(slot)
  }

  Timetable { hours, times, slots }
}

pub fn Timetable.end(self) -> Int {
  if @slots.last() is some(last) { last.end() } else { @hours.opens }
}

// Waits don't count.
pub fn Timetable.busy_minutes(self) -> Int { @slots.sum(slot => slot.minutes()) }

pub fn Timetable.flavor_of(self, batch_id: Int) -> Flavor {
  at = @slots.find_where(slot => slot.request.batch.id == batch_id)
  @slots[at else panic("the batch isn't on this day")].flavor()
}

// The harm that the rule is there to prevent: an allergen never reaches a batch that doesn't list
// it, however many others are frozen in between.
pub proof fn no_allergen_lingers(day: Timetable, earlier: Size, later: Size, allergen: Text) {
  require earlier <= later < day.slots.size
  require day.slots[earlier].request.batch.flavor.allergens.has(allergen)
  require every between in earlier..later { day.slots[between].cleaning != :wash }
  claim day.slots[later].request.batch.flavor.allergens.has(allergen)

  if earlier < later { no_allergen_lingers(day, earlier, later - 1, allergen) }
}

// The grievance that the page is there to settle: nobody pays toward a wash between two batches
// unless they have frozen something with an allergen that the second one lacks.
pub proof fn nobody_pays_for_anothers_allergen(day: Timetable, at: Size, payer: Size) {
  require at + 1 < day.slots.size and day.slots[at].cleaning == :wash
  require payer < day.slots[at].shares.size
  claim any own in 0..=at {
    day.slots[own].request.maker == day.slots[at].shares[payer].maker
      and any allergen in day.slots[own].request.batch.flavor.allergens {
        not day.slots[at + 1].request.batch.flavor.allergens.has(allergen)
      }
  }

  spec cause = day.slots[at + 1 - day.slots[at].shares.size + payer].request
  prove cause.maker == day.slots[at].shares[payer].maker
  prove cleaning_between(cause.batch.flavor, day.slots[at + 1].request.batch.flavor) == :wash
}

// The sorbet makers' grievance: a batch with no allergens has no share of the closing wash if any
// batch since the last wash has one. That batch does have a share. The shares are those of the
// day's last batches, in order.
pub proof fn no_sorbet_pays_to_close_after_an_allergen(day: Timetable, soiling: Size, payer: Size) {
  spec last = day.slots.size - 1

  require soiling <= last and not day.slots[soiling].request.batch.flavor.allergens.is_empty()
  require every between in soiling..last { day.slots[between].cleaning != :wash }
  require payer < day.slots[last].shares.size

  spec first = day.slots.size - day.slots[last].shares.size
  claim 0 <= first <= soiling
  claim day.slots[last].shares[payer].batch_id == day.slots[first + payer].request.batch.id
  claim not day.slots[first + payer].request.batch.flavor.allergens.is_empty()

  proof closing_wash_spares_sorbets(day.slots[last].shares, day.order(), soiling)
}
