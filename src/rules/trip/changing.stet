// Making a change. ../changes.stet has what one does to each booking.
part of trip

// The bookings as `change` would leave them.
fn Trip.bookings_after(self, change: Change, today: Day) -> List<Booking> {
  claim fails
    == (not change.can_release(@bookings, today)
      or not change.can_amend(@bookings, today)
      or @bookings.sum(booking => booking.amendments.size) + change.amend.size > max_amendments)

  claim if succeeds { result.size == @bookings.size }
  claim if succeeds {
    every at in 0..@bookings.size {
      result[at] == change.applied_to(@bookings[at], @lines, today)
    }
  }

  claim if succeeds {
    every at, was in @bookings { is_next(was, result[at], today) }
  }

  if not change.can_release(@bookings, today) { fail Refusal.bad_release }
  if not change.can_amend(@bookings, today) { fail Refusal.bad_amendment }
  if @bookings.sum(booking => booking.amendments.size) + change.amend.size > max_amendments {
    fail Refusal.too_many_amendments
  }

  @bookings.map(booking => change.applied_to(booking, @lines, today))
}

// The trip as `change` would leave it.
pub fn Trip.changed(self, change: Change, today: Day) -> Trip {
  claim succeeds
    == (not @is_canceled()
      and @bookings_after(change, today) succeeds
      and adds_no_clash(@bookings, @bookings_after(change, today))
      and (change.fee else @fee) + @bookings_after(change, today).sum(booking => booking.cost())
        <= (change.price else @price))

  // What the change leaves out stays as it is, and the schedule starts again from today.
  claim if succeeds {
    result == Trip {
      ..self,
      price: change.price else @price,
      fee: change.fee else @fee,
      lines: change.lines else @lines,
      bookings: result.bookings,
      scheduled_on: today,
      fallen_due: result.fallen_due,
    }
  }

  claim if succeeds { is_rescheduled(self, result, today) }
  claim if succeeds { result.bookings.size == @bookings.size }
  claim if succeeds {
    every at in 0..@bookings.size {
      result.bookings[at] == change.applied_to(@bookings[at], @lines, today)
    }
  }

  claim if succeeds {
    every at, was in @bookings { is_next(was, result.bookings[at], today) }
  }

  claim if succeeds { adds_no_clash(@bookings, result.bookings) }

  if @is_canceled() { fail Refusal.canceled }

  bookings = @bookings_after(change, today)
  if has_new_clash(@bookings, bookings) { fail Refusal.repeated_confirmation }

  (price, fee) = (change.price else @price, change.fee else @fee)
  if fee + bookings.sum(booking => booking.cost()) > price { fail Refusal.over_price }

  // A trip can never have more fallen due than its price, and the new price may be below what has.
  // So this starts with none, and `reschedule` puts back as much as is still needed.
  var after = Trip { ..self, price, fee, lines: change.lines else @lines, bookings, fallen_due: [] }
  after.reschedule(schedule.planned_before(self, today), today)
  after
}

// A charge may have risen since the change was previewed, so the planner says what they expect to
// lose.
pub fn Trip.apply(edit self, change: Change, accepted_loss: Amount, today: Day) {
  claim if succeeds { self == (old self).changed(change, today) }
  claim succeeds
    == ((old self).changed(change, today) succeeds
      and (old self).changed(change, today).lost() == (old self).lost() + accepted_loss)
  claim if succeeds { @lost() == (old self).lost() + accepted_loss }
  claim if fails { self == old self }

  after = @changed(change, today)
  if after.lost() - @lost() != accepted_loss { fail Refusal.loss_not_accepted }

  self = after
}
