// Who pays for a cleaning. It's split evenly among the batches whose traces it has to remove.
import ./flavor { Cleaning, cleaning_between }
import ./week { Request }

pub data Share { maker: Size, batch_id: Int, minutes: Int }

// The cleaning that the batch at `from` would need before the one at `to`. Past the last batch is
// closing time, when the freezer always gets a full wash.
pub fn cleaning_needed(order: [Request], from: Size, to: Size) -> Cleaning {
  next = order.get(to) else return :wash
  cleaning_between(order[from].batch.flavor, next.batch.flavor)
}

spec fn would_need(order: [Request], from: Int, to: Int) -> Cleaning {
  if not (0 <= from < to < order.size) { return :wash }
  cleaning_between(order[from].batch.flavor, order[to].batch.flavor)
}

// The cleaning after the batch at `last` is due for this one too, if it would have needed that
// cleaning even by itself, and hasn't been cleaned up after already.
spec fn is_due_for(order: [Request], batch: Int, last: Int) -> Bool {
  cleaning = would_need(order, last, last + 1)
  would_need(order, batch, last + 1) == cleaning and every between in batch..last {
    Int(would_need(order, between, between + 1)) < Int(cleaning)
  }
}

spec fn lists_allergens(order: [Request], batch: Int) -> Bool {
  order.get(batch) is some(request) and not request.batch.flavor.allergens.is_empty()
}

// A batch that lists no allergens is let off the closing wash, unless that leaves nobody to pay.
spec fn is_let_off(order: [Request], batch: Int, last: Int) -> Bool {
  last + 1 == order.size and not lists_allergens(order, batch) and any other in 0..=last {
    is_due_for(order, other, last) and lists_allergens(order, other)
  }
}

spec fn is_cause(order: [Request], batch: Int, last: Int) -> Bool {
  is_due_for(order, batch, last) and not is_let_off(order, batch, last)
}

// Each cause of the cleaning has one share, in its own maker's name, and no other batch has any.
pub spec fn go_to_the_causes(shares: [Share], order: [Request], last: Int) -> Bool {
  opaque

  first = last + 1 - shares.size
  0 <= first <= last < order.size
    and every batch in 0..=last { is_cause(order, batch, last) == (batch >= first) }
    and every i, share in shares {
      share.maker == order[first + i].maker and share.batch_id == order[first + i].batch.id
    }
}

// Shares out the minutes of the cleaning after the batch at `last`.
pub fn share_out(minutes: Size, order: [Request], last: Size) -> List<Share> {
  require last < order.size
  claim go_to_the_causes(result, order, last)

  split_evenly(minutes, order[first_cause(order, last)..=last])
}

// The cleaning after the batch at `last` is caused by the batches from this position to that one.
fn first_cause(order: [Request], last: Size) -> Size {
  require last < order.size
  claim result <= last
  claim every batch in 0..=last { is_cause(order, batch, last) == (batch >= result) }

  first = first_due(order, last)
  if last + 1 < order.size { return first }

  // Between two washes, the batches that list no allergens can only come first.
  for batch in first..=last {
    if not order[batch].batch.flavor.allergens.is_empty() { return batch }
  }

  // The closing wash still has to be charged, so a run of nothing but sorbets shares it.
  first
}

// The cleaning after the batch at `last` is due for the batches from this position to that one.
fn first_due(order: [Request], last: Size) -> Size {
  require last < order.size
  claim result <= last
  claim every batch in 0..=last { is_due_for(order, batch, last) == (batch >= result) }

  cleaning = cleaning_needed(order, last, last + 1)
  for earlier in reverse 0..last {
    // It's due for every batch that has been passed.
    invariant every batch in earlier..=last { is_due_for(order, batch, last) }

    prove every batch in 0..=earlier {
      if is_due_for(order, batch, last) { is_due_for(order, earlier, last) }
    } by {
      is_due_from_then_on(order, batch, earlier, last)
    }

    was_cleaned = cleaning_needed(order, earlier, earlier + 1).covers(cleaning)
    if was_cleaned or cleaning_needed(order, earlier, last + 1) != cleaning { return earlier + 1 }
  }

  0
}

// This is why the search can stop at the first batch that's blameless.
proof fn is_due_from_then_on(order: [Request], earlier: Int, later: Int, last: Int) {
  require 0 <= earlier <= later <= last < order.size and is_due_for(order, earlier, last)
  claim is_due_for(order, later, last)

  if earlier < later {
    is_due_from_then_on(order, earlier, later - 1, last)
    needs_no_more(order, later, last)
  }
}

// If there's no wash from this batch to the one after `last`, it didn't need one.
proof fn needs_no_more(order: [Request], batch: Int, last: Int) {
  require 0 <= batch <= last < order.size
  claim if every between in batch..=last { would_need(order, between, between + 1) != :wash } {
    would_need(order, batch, last + 1) != :wash
  }

  if batch < last { needs_no_more(order, batch + 1, last) }
}

// If the batch at `soiling` leaves an allergen for the closing wash, it's among those that pay, and
// they all have one.
pub proof fn closing_wash_spares_sorbets(shares: [Share], order: [Request], soiling: Int) {
  spec last = order.size - 1

  require go_to_the_causes(shares, order, last)
  require 0 <= soiling <= last and not order[soiling].batch.flavor.allergens.is_empty()
  require every between in soiling..last {
    cleaning_between(order[between].batch.flavor, order[between + 1].batch.flavor) != :wash
  }

  claim 0 <= order.size - shares.size <= soiling
  claim every batch in (order.size - shares.size)..=last {
    not order[batch].batch.flavor.allergens.is_empty()
  }
}

// The minutes that don't divide evenly go to the earliest batches, one each.
fn split_evenly(minutes: Size, causes: [Request]) -> List<Share> {
  require not causes.is_empty()
  claim result.sum(share => share.minutes) == minutes
  claim result.size == causes.size
  claim every i, share in result {
    share.maker == causes[i].maker and share.batch_id == causes[i].batch.id
  }

  claim every share in result {
    minutes / causes.size <= share.minutes <= minutes / causes.size + 1
  }

  (each_pays, odd_minutes) = (minutes / causes.size, minutes % causes.size)
  var shares = List<Share>()
  for at, cause in causes {
    invariant shares.sum(share => share.minutes) == at * each_pays + min(at, odd_minutes)

    extra = if at < odd_minutes { 1 } else { 0 }
    shares.push(Share { maker: cause.maker, batch_id: cause.batch.id, minutes: each_pays + extra })
  }

  shares
}
