// All that the rules need to know of one itinerary, and the only ways to change it.
import ./bookings {
  Booking, Release, adds_no_repeat, are_numbered, has_new_repeat, is_kept_or_renamed, is_next,
  max_amendments,
}
import ./changes { Change }
import ./copies { FormerNames, has_had_names, is_copy }
import ./dues { Installment, are_in_order, due_by }
import ./payments { Payment, lowest_balance }
import ./refusal_reasons { Refusal }
import ./renames { Rename, Renamed }
import ./schedule { is_rescheduled, owed_by, required }
import ./stays { Lines, SavedLines, Stay, has_new_overlap, has_same_places }
import ./terms { Confirmation }
import ./units { Amount, Day, SignedAmount, max_amount }

part trip/sums

pub const max_bookings = 200
pub const max_payments = 500

// How long before a rise its money is due.
pub type NoticeDays = Int where 1 <= it <= 365

pub type Trip {
  pub readonly price: Amount,
  // The part of the price that the planner keeps if the couple cancels.
  pub readonly fee: Amount,
  pub readonly notice_days: NoticeDays,
  // When the installments were last set, which is whenever the lines, price or bookings change
  // in more than their names.
  pub readonly scheduled_on: Day,
  // The installments from before that day, paid or not. The later ones follow from the other
  // fields.
  pub readonly fallen_due: List<Installment> = [],
  pub readonly lines: SavedLines,
  pub readonly bookings: List<Booking> = [],
  pub readonly payments: List<Payment> = [],
  pub readonly canceled_on: Day? = none,
  pub readonly former_names: List<FormerNames> = [],
}
  // The price covers everything, so no schedule has to ask for more.
  claim @fee + @bookings.sum(booking => booking.cost()) <= @price
  claim @fallen_due.sum(each => each.amount) <= @price
  claim are_in_order(@fallen_due) and every each in @fallen_due { each.due_on < @scheduled_on }
  claim @bookings.size <= max_bookings and @payments.size <= max_payments
  claim -max_amount <= @payments.sum(payment => payment.amount) <= max_amount

  // The money received is below zero only once it's canceled, and by no more than has come in.
  claim @canceled_on is not none or @payments.sum(payment => payment.amount) >= 0
  claim -@payments.sum(payment => payment.amount)
    <= @payments.sum(payment => max(payment.amount, 0))

  // Canceling is final, though money may still move.
  claim every method {
    if (old @canceled_on) is not none { is_same_but_for_payments(old self, self) }
  }

pub spec fn is_same_but_for_payments(was: Trip, now: Trip) -> Bool {
  now == Trip { ..was, payments: now.payments }
}

// Whether the two differ only in the suppliers and services of their lines and live bookings.
pub spec fn is_same_but_for_names(was: Trip, now: Trip) -> Bool {
  now == Trip { ..was, lines: now.lines, bookings: now.bookings, former_names: now.former_names }
    and now.lines.size == was.lines.size
    and now.bookings.size == was.bookings.size
    and every at, line in was.lines { has_same_places(line, now.lines[at]) }
    and every at, booking in was.bookings { is_kept_or_renamed(booking, now.bookings[at]) }
}

pub fn Trip.new(
  price: Amount,
  fee: Amount,
  notice_days: NoticeDays,
  take lines: Lines,
  today: Day,
) -> Trip {
  claim fails == (fee > price)
  claim if succeeds {
    result == Trip { price, fee, notice_days, scheduled_on: today, lines: old lines }
  }

  if fee > price { fail Refusal.over_price }
  Trip { price, fee, notice_days, scheduled_on: today, lines }
}

// Puts a saved trip back together.
pub fn Trip.restore(
  price: Amount,
  fee: Amount,
  notice_days: NoticeDays,
  scheduled_on: Day,
  take fallen_due: List<Installment>,
  take lines: SavedLines,
  take bookings: List<Booking>,
  take payments: List<Payment>,
  canceled_on: Day?,
  take former_names: List<FormerNames>,
) -> Trip {
  require bookings.size <= max_bookings and payments.size <= max_payments
  require fee + bookings.sum(booking => booking.cost()) <= price
  require lowest_balance(payments, canceled_on is not none)
    <= payments.sum(payment => payment.amount)
    <= max_amount
  require fallen_due.sum(each => each.amount) <= price
  require are_in_order(fallen_due) and fallen_due.all(each => each.due_on < scheduled_on)

  Trip {
    price,
    fee,
    notice_days,
    scheduled_on,
    fallen_due,
    lines,
    bookings,
    payments,
    canceled_on,
    former_names,
  }
}

pub fn Trip.is_canceled(self) -> Bool { @canceled_on is not none }

pub fn Trip.received(self) -> SignedAmount { @payments.sum(payment => payment.amount) }

// What suppliers have kept of the bookings that were amended or released.
pub fn Trip.lost(self) -> Amount { @bookings.sum(booking => booking.loss()) }

// What's left of the price for nights that aren't confirmed yet.
pub fn Trip.uncommitted(self) -> Amount { @price - @fee - @bookings.sum(booking => booking.cost()) }

pub fn Trip.starts_on(self) -> Day {
  claim every line in @lines { result <= line.starts_on }
  claim any line in @lines { result == line.starts_on }

  (@lines.min_by(line => line.starts_on) else panic("a trip has a line")).starts_on
}

pub fn Trip.ends_on(self) -> Day {
  claim every line in @lines { line.ends_on <= result }
  claim any line in @lines { result == line.ends_on }

  (@lines.max_by(line => line.ends_on) else panic("a trip has a line")).ends_on
}

// Sets the schedule from today. It keeps what had `fallen_due`, as far as that's still needed.
fn Trip.reschedule(edit self, fallen_due: [Installment], today: Day) {
  proved require not @is_canceled()
  proved require are_in_order(fallen_due) and every each in fallen_due { each.due_on < today }
  claim self == Trip { ..old self, fallen_due: @fallen_due, scheduled_on: today }
  claim every day: Day {
    owed_by(self, day)
      == if day < today {
        min(due_by(fallen_due, day), required(self, today))
      } else {
        required(self, day)
      }
  }

  @fallen_due = dues.cut_to(fallen_due, schedule.required_by(self, today))
  @scheduled_on = today
  prove every day: Day {
    if day >= today { required(self, today) <= required(self, day) }
  } by {
    if day >= today { schedule.required_never_falls(self, today, day) }
  }
}

// Records a confirmation whether or not any line wants its dates, since its charges apply either
// way. Returns the booking's number.
pub fn Trip.confirm(edit self, take confirmation: Confirmation, today: Day) -> Int {
  claim fails
    == ((old self).is_canceled()
      or (old @bookings).any(
        booking => booking.release is none
          and booking.confirmation.reference.matches(confirmation.reference)
          and booking.confirmation.stay.overlaps(confirmation.stay)
      )
      or (old @bookings).any(booking => is_copy(confirmation, booking, old @former_names))
      or (old @bookings).size >= max_bookings
      or confirmation.terms.cost > (old self).uncommitted())
  claim if fails { self == old self }
  claim if succeeds {
    self == Trip {
      ..old self,
      bookings: old @bookings + [Booking { number: result, confirmation }],
      scheduled_on: today,
      fallen_due: @fallen_due,
    }
  }

  claim if succeeds { is_rescheduled(old self, self, today) }

  if @is_canceled() { fail Refusal.canceled }
  if @bookings.any(
    booking => booking.is_repeated_by(confirmation) or is_copy(confirmation, booking, @former_names)
  ) {
    fail Refusal.repeated_confirmation
  }

  if @bookings.size >= max_bookings { fail Refusal.too_many_confirmations }
  if confirmation.terms.cost > @uncommitted() { fail Refusal.over_price }

  (number, fallen_due) = (@bookings.size + 1, schedule.planned_before(self, today))
  @bookings.push(Booking { number, confirmation })
  @reschedule(fallen_due, today)
  number
}

// Money that has arrived is recorded even if it's more than the price, or the trip is canceled.
pub fn Trip.receive(edit self, take payment: Payment) {
  spec balance = (old self).received() + (old payment).amount
  spec came_in = (old @payments).sum(earlier => max(earlier.amount, 0))
  claim fails
    == ((old @payments).any(earlier => earlier.reference.matches(payment.reference))
      or (old @payments).size >= max_payments
      or not (-max_amount <= balance <= max_amount)
      or balance < if (old self).is_canceled() { -came_in } else { 0 })

  // Once a trip is canceled, any payment that came in can be recorded as bounced, whatever has been
  // sent back of the money that was there.
  claim if (old self).is_canceled()
      and (old self).received() >= 0
      and (old @payments).any(earlier => earlier.amount > 0 and earlier.amount == -payment.amount) {
    never fails Refusal.balance_out_of_range
  }

  claim if fails { self == old self }
  claim if succeeds {
    self == Trip { ..old self, payments: old @payments + [payment] }
  }

  if @payments.any(earlier => earlier.is_repeated_by(payment)) { fail Refusal.repeated_payment }
  if @payments.size >= max_payments { fail Refusal.too_many_payments }
  if not (lowest_balance(@payments, @is_canceled()) <= @received() + payment.amount <= max_amount) {
    fail Refusal.balance_out_of_range
  }

  @payments.push(payment)
}

// The bookings as `change` would leave them.
fn Trip.bookings_after(self, change: Change, today: Day) -> List<Booking> {
  claim fails
    == (not change.can_release(@bookings, today)
      or not change.can_amend(@bookings, today)
      or @bookings.sum(booking => booking.amendments.size) + change.amend.size > max_amendments)

  claim if succeeds { result.size == @bookings.size }
  claim if succeeds {
    every at in 0..@bookings.size {
      result[at] == change.applied_to(@bookings[at], @lines, today)
    }
  }

  claim if succeeds {
    every at, was in @bookings { is_next(was, result[at], today) }
  }

  if not change.can_release(@bookings, today) { fail Refusal.bad_release }
  if not change.can_amend(@bookings, today) { fail Refusal.bad_amendment }
  if @bookings.sum(booking => booking.amendments.size) + change.amend.size > max_amendments {
    fail Refusal.too_many_amendments
  }

  @bookings.map(booking => change.applied_to(booking, @lines, today))
}

// The trip as `change` would leave it.
pub fn Trip.changed(self, change: Change, today: Day) -> Trip {
  claim succeeds
    == (not @is_canceled()
      and @bookings_after(change, today) succeeds
      and adds_no_repeat(@bookings, @bookings_after(change, today))
      and (change.fee else @fee) + @bookings_after(change, today).sum(booking => booking.cost())
        <= (change.price else @price))

  // What the change leaves out stays as it is, and the schedule starts again from today.
  claim if succeeds {
    result == Trip {
      ..self,
      price: change.price else @price,
      fee: change.fee else @fee,
      lines: change.lines else @lines,
      bookings: result.bookings,
      scheduled_on: today,
      fallen_due: result.fallen_due,
    }
  }

  claim if succeeds { is_rescheduled(self, result, today) }
  claim if succeeds { result.bookings.size == @bookings.size }
  claim if succeeds {
    every at in 0..@bookings.size {
      result.bookings[at] == change.applied_to(@bookings[at], @lines, today)
    }
  }

  claim if succeeds {
    every at, was in @bookings { is_next(was, result.bookings[at], today) }
  }

  claim if succeeds { adds_no_repeat(@bookings, result.bookings) }

  if @is_canceled() { fail Refusal.canceled }

  bookings = @bookings_after(change, today)
  if has_new_repeat(@bookings, bookings) { fail Refusal.repeated_confirmation }

  (price, fee) = (change.price else @price, change.fee else @fee)
  if fee + bookings.sum(booking => booking.cost()) > price { fail Refusal.over_price }

  var after = Trip { ..self, price, fee, lines: change.lines else @lines, bookings, fallen_due: [] }
  after.reschedule(schedule.planned_before(self, today), today)
  after
}

// A charge may have risen since the change was previewed, so the planner says what they expect to
// lose.
pub fn Trip.apply(edit self, change: Change, accepted_loss: Amount, today: Day) {
  claim if succeeds { self == (old self).changed(change, today) }
  claim succeeds
    == ((old self).changed(change, today) succeeds
      and (old self).changed(change, today).lost() == (old self).lost() + accepted_loss)
  claim if succeeds { @lost() == (old self).lost() + accepted_loss }
  claim if fails { self == old self }

  after = @changed(change, today)
  if after.lost() - @lost() != accepted_loss { fail Refusal.loss_not_accepted }

  self = after
}

// No money depends on a name, so the schedule isn't set again. A new name may be in use already,
// unless two lines would come to share a night, or a confirmation to be recorded twice.
pub fn Trip.rename(edit self, asked: Rename) -> Renamed {
  spec was = old self
  claim fails
    == (was.is_canceled()
      or not (was.lines.any(line => asked.finds(line))
        or was.bookings.any(
          booking => booking.release is none and asked.finds(booking.confirmation.stay)
        ))
      or any later in 0..was.lines.size {
        any earlier in 0..later {
          asked.stay_after(was.lines[later]).overlaps(asked.stay_after(was.lines[earlier]))
            and not was.lines[later].overlaps(was.lines[earlier])
        }
      }
      or not adds_no_repeat(
        was.bookings,
        was.bookings.map(booking => asked.booking_after(booking)),
      ))

  claim if fails { self == was }
  claim is_same_but_for_names(was, self)
  claim adds_no_repeat(was.bookings, @bookings)
  claim not has_new_overlap(was.lines, @lines)
  claim if are_numbered(was.bookings) {
    every at, booking in was.bookings {
      every like: Stay {
        has_had_names(@bookings[at], @former_names, like)
          == (has_had_names(booking, was.former_names, like)
            or @bookings[at].confirmation.stay.is_same_service(like))
      }
    }
  }

  claim if succeeds { renames.is_renamed(asked, was, self) }
  claim if succeeds {
    result.lines == was.lines.count(line => asked.finds(line))
      and result.bookings
        == was.bookings
          .filter(booking => booking.release is none and asked.finds(booking.confirmation.stay))
          .map(booking => booking.number)
  }

  if @is_canceled() { fail Refusal.canceled }

  found = Renamed {
    lines: @lines.count(line => asked.finds(line)),
    bookings: @bookings
      .filter(booking => asked.finds_booking(booking))
      .map(booking => booking.number),
  }

  if found.lines == 0 and found.bookings.is_empty() { fail Refusal.no_such_name }

  lines = @lines.map(line => asked.stay_after(line))
  if has_new_overlap(@lines, lines) { fail Refusal.overlapping_lines }

  bookings = @bookings.map(booking => asked.booking_after(booking))
  if has_new_repeat(@bookings, bookings) { fail Refusal.repeated_confirmation }

  former = FormerNames {
    supplier: asked.supplier,
    service: asked.service,
    bookings: found.bookings,
  }

  self = Trip { ..self, lines, bookings, former_names: @former_names + [former] }
  found
}

// The trip as canceling on `day` would leave it, with every booking released at that day's charge.
pub fn Trip.canceled(self, day: Day) -> Trip {
  claim fails == (@is_canceled() or day >= @ends_on())
  claim if succeeds {
    result == Trip { ..self, bookings: result.bookings, canceled_on: day }
  }

  claim if succeeds { result.bookings.size == @bookings.size }
  claim if succeeds {
    every at, booking in @bookings {
      result.bookings[at] == Booking {
        ..booking,
        release: booking.release
          else Release { on: day, charge: booking.confirmation.charge_on(day) },
      }
    }
  }

  // The charges stop rising.
  claim if succeeds {
    every later: Day { result.charges_on(later) == @charges_on(day) }
  }

  if @is_canceled() { fail Refusal.canceled }
  if day >= @ends_on() { fail Refusal.trip_over }

  bookings = @bookings.map(booking => if booking.is_live() {
    booking.released(day, booking.confirmation.charge_on(day))
  } else {
    booking
  })

  Trip { ..self, bookings, canceled_on: day }
}

// As with a change, the planner says what they expect the suppliers to keep.
pub fn Trip.cancel(edit self, accepted_charges: Amount, today: Day) {
  claim succeeds
    == ((old self).canceled(today) succeeds and accepted_charges == (old self).charges_on(today))
  claim if succeeds { self == (old self).canceled(today) }
  claim if fails { self == old self }

  after = @canceled(today)
  if @charges_on(today) != accepted_charges { fail Refusal.charges_not_accepted }

  self = after
}
