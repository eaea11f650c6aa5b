// Trading stops when no one trade helps, so it misses room that takes several moves at once. This
// is simulated annealing: it trades at random, and puts up with setbacks, though less and less.
part of packing

pub const most_shuffles = 80_000

// Around the makers' hours a shuffle takes twice as long, so there's time for half as many. It
// takes longer still if the days are few and full, so each day short of four cuts a quarter more.
fn Packing.shuffles_in_the_time_of(self, plain_shuffles: Size) -> Size {
  if not @has_limits() { return plain_shuffles }
  plain_shuffles * min(@orders.size, 4) / 4 / 2
}

fn Packing.fit_by_shuffling(self, request: Request, shuffles: Size) -> Packing? {
  claim if result is some(fuller) { fuller.moves_no_pin_of(self) }
  claim if result is some(fuller) and @is_sequenced() { fuller.is_sequenced() }
  claim if result is some(fuller) { fuller.has_just_gained(request, self) }

  var attempt = copy self
  attempt.add(try @days_to_try(request).first(), request)

  var dice = Dice(), fits = List.filled_by(@orders.size, day => attempt.fit(day))
  for left in reverse 0..shuffles {
    // Most setbacks are small, which fits days to the minute, but a few can add a whole wash.
    ceiling = 2 + 3 * @problem.week.times.wash * left / shuffles
    tolerance = dice.below(1 + dice.below(1 + dice.below(ceiling)))
    if attempt.trade_at_random(edit fits, edit dice, tolerance)
        and fits.all(fit => fit.overrun == 0) {
      attempt.resequence_changed_days(self)
      return attempt
    }
  }

  none
}

// Returns whether the trade was made. A day that trades with itself puts a batch in its best place.
// `fits` has how each day stands, and is kept up to date.
fn Packing.trade_at_random(
  edit self,
  edit fits: List<Fit>,
  edit dice: Dice,
  tolerance: Int,
) -> Bool {
  claim @moves_no_pin_of(old self)
  claim every batch: Size { times_in(@orders, batch) == times_in(old @orders, batch) }

  (first, second) = (dice.below(@orders.size), dice.below(@orders.size))
  ours = @offer_at(first, dice.below(@orders[first].size + 1))
  if first == second {
    if ours.gives is none { return true }
    @accept(first, ours, ours)
    fits[first] = @fit(first)
    return true
  }

  theirs = @offer_at(second, dice.below(@orders[second].size + 1))
  if not @can_take(first, theirs) or not @can_take(second, ours) { return false }
  (our_fit, their_fit) = (@fit_after(first, ours, theirs), @fit_after(second, theirs, ours))
  if comfort(fits[first], fits[second]) - comfort(our_fit, their_fit) > tolerance { return false }
  (fits[first], fits[second]) = (our_fit, their_fit)
  @accept(first, ours, theirs)
  @accept(second, theirs, ours)
  true
}

// The spare minutes of two days, less their overrun. So time past closing counts twice.
fn comfort(first: Fit, second: Fit) -> Int {
  first.spare + second.spare - first.overrun - second.overrun
}
