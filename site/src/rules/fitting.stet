// Whether a day holds its batches, and with how much to spare. Trading and shuffling go by this, so
// they needn't ask whose hours cut in. Where nobody's do, it's enough to count minutes.
part of packing

fn Packing.length(self, order: [Size]) -> Int { @problem.sequencer.length(order) }
fn Packing.capacity(self, day: Size) -> Int { @problem.week.open_days[day].minutes() }

// This counts waits as spare, and is negative if there's more work than the day is long.
pub fn Packing.spare(self, day: Size) -> Int { @capacity(day) - @length(@orders[day]) }

fn Packing.spare_by_day(self) -> List<Int> { List.filled_by(@orders.size, day => @spare(day)) }

// How a day stands. It's overbooked if it runs past anyone's hours, even with minutes to spare.
data Fit { spare: Int, overrun: Int }

fn Packing.fit_of(self, order: [Size], day: Size) -> Fit {
  (spare, opening) = (@capacity(day) - @length(order), @problem.days[day])
  if not opening.has_limits { return Fit { spare, overrun: max(-spare, 0) } }
  Fit { spare, overrun: @problem.sequencer.run(order, opening).overrun }
}

fn Packing.fit(self, day: Size) -> Fit { @fit_of(@orders[day], day) }

fn Packing.fit_after(self, day: Size, own: Offer, other: Offer) -> Fit {
  batch = other.gives else return @fit_of(own.keeps, day)
  (spare, opening) = (@capacity(day) - own.length, @problem.days[day])
  if opening.has_limits {
    insertion = @problem.sequencer.best_insertion_within(own.keeps, batch, opening)
    return Fit { spare: spare - insertion.minutes, overrun: insertion.overrun }
  }

  added = @problem.sequencer.best_insertion(own.keeps, batch).minutes
  Fit { spare: spare - added, overrun: max(added - spare, 0) }
}

// No day is given a batch that its maker's hours keep off it.
fn Packing.can_take(self, day: Size, other: Offer) -> Bool {
  other.gives is not some(batch) or not @problem.sequencer.is_shut_out(batch, @problem.days[day])
}

pub fn Packing.overruns(self, day: Size) -> Bool {
  claim day < @orders.size and result == not @keeps_hours(day)

  fit = @fit(day)
  prove if not @problem.days[day].has_limits { (fit.overrun > 0) == not @keeps_hours(day) } by {
    @problem.sequencer.running_freely(
      @orders[day],
      @week().open_days[day].opens,
      @problem.days[day],
    )
  }

  fit.overrun > 0
}

fn Packing.is_overbooked(self) -> Bool {
  for day in 0..@orders.size {
    if @overruns(day) { return true }
  }

  false
}

// How much longer the day would be with this batch, and with any cleaning that it brings, if the
// makers could come at any time.
pub fn Packing.minutes_added(self, day: Size, request: Request) -> Int {
  var order = @order_with(day, request)
  if @problem.days[day].has_limits_on(order) { order = @problem.sequencer.shortest(order) }
  @length(order) - @length(@orders[day])
}

// Whether the hours of anyone who has a batch cut into an open day.
fn Packing.has_limits(self) -> Bool { @problem.days.any(day => day.has_limits) }
