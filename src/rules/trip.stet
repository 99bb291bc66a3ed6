// All that the rules need to know of one itinerary. Only this module can change one, and each
// request's rule is a part of it, in trip/.
import ./bookings {
  Booking, SavedRelease, are_numbered, is_kept_or_renamed, is_next, max_amendments,
}
import ./changes { Change }
import ./dues { Installment, are_in_order, due_by }
import ./payments { Payment, lowest_balance }
import ./refusal_reasons { Refusal }
import ./renames { Rename, Renamed }
import ./repeats { FormerNames, adds_no_clash, has_had_names, has_new_clash, is_copy, is_repeat }
import ./schedule { is_rescheduled, owed_by, required }
import ./stays { Lines, SavedLines, Stay, has_new_overlap, has_same_places }
import ./terms { Confirmation }
import ./units { Amount, Day, SignedAmount, max_amount }

part trip/canceling, trip/changing, trip/confirming, trip/paying, trip/renaming
part trip/restoring, trip/sums

pub const max_bookings = 200
pub const max_payments = 500

// How long before a rise its money is due.
pub type NoticeDays = Int where 1 <= it <= 365

pub type Trip {
  pub readonly price: Amount,
  // The part of the price that the planner keeps if the couple cancels.
  pub readonly fee: Amount,
  pub readonly notice_days: NoticeDays,
  // When the installments were last set, which is whenever the lines, price or bookings change
  // in more than their names.
  pub readonly scheduled_on: Day,
  // The installments from before that day, paid or not. The later ones follow from the other
  // fields.
  pub readonly fallen_due: List<Installment> = [],
  pub readonly lines: SavedLines,
  pub readonly bookings: List<Booking> = [],
  pub readonly payments: List<Payment> = [],
  pub readonly canceled_on: Day? = none,
  pub readonly former_names: List<FormerNames> = [],
}
  // The price covers everything, so no schedule has to ask for more.
  claim @fee + @bookings.sum(booking => booking.cost()) <= @price
  claim @fallen_due.sum(each => each.amount) <= @price
  claim are_in_order(@fallen_due) and every each in @fallen_due { each.due_on < @scheduled_on }
  claim @bookings.size <= max_bookings and @payments.size <= max_payments
  claim -max_amount <= @payments.sum(payment => payment.amount) <= max_amount

  // The money received is below zero only once it's canceled, and by no more than has come in.
  claim @canceled_on is not none or @payments.sum(payment => payment.amount) >= 0
  claim -@payments.sum(payment => payment.amount)
    <= @payments.sum(payment => max(payment.amount, 0))

  // Canceling is final, though money may still move.
  claim every method {
    if (old @canceled_on) is not none { is_same_but_for_payments(old self, self) }
  }

pub spec fn is_same_but_for_payments(was: Trip, now: Trip) -> Bool {
  now == Trip { ..was, payments: now.payments }
}

// Whether the two differ only in the suppliers and services of their lines and live bookings.
pub spec fn is_same_but_for_names(was: Trip, now: Trip) -> Bool {
  now == Trip { ..was, lines: now.lines, bookings: now.bookings, former_names: now.former_names }
    and now.lines.size == was.lines.size
    and now.bookings.size == was.bookings.size
    and every at, line in was.lines { has_same_places(line, now.lines[at]) }
    and every at, booking in was.bookings { is_kept_or_renamed(booking, now.bookings[at]) }
}

pub fn Trip.new(
  price: Amount,
  fee: Amount,
  notice_days: NoticeDays,
  take lines: Lines,
  today: Day,
) -> Trip {
  claim fails == (fee > price)
  claim if succeeds {
    result == Trip { price, fee, notice_days, scheduled_on: today, lines: old lines }
  }

  if fee > price { fail Refusal.over_price }
  Trip { price, fee, notice_days, scheduled_on: today, lines }
}

pub fn Trip.is_canceled(self) -> Bool { @canceled_on is not none }

pub fn Trip.received(self) -> SignedAmount { @payments.sum(payment => payment.amount) }

// What suppliers have kept of the bookings that were amended or released.
pub fn Trip.lost(self) -> Amount { @bookings.sum(booking => booking.loss()) }

// What's left of the price for nights that aren't confirmed yet.
pub fn Trip.uncommitted(self) -> Amount { @price - @fee - @bookings.sum(booking => booking.cost()) }

pub fn Trip.starts_on(self) -> Day {
  claim every line in @lines { result <= line.starts_on }
  claim any line in @lines { result == line.starts_on }

  (@lines.min_by(line => line.starts_on) else panic("a trip has a line")).starts_on
}

pub fn Trip.ends_on(self) -> Day {
  claim every line in @lines { line.ends_on <= result }
  claim any line in @lines { result == line.ends_on }

  (@lines.max_by(line => line.ends_on) else panic("a trip has a line")).ends_on
}

// Sets the schedule from today. It keeps what had `fallen_due`, as far as that's still needed.
fn Trip.reschedule(edit self, fallen_due: [Installment], today: Day) {
  proved require not @is_canceled()
  proved require are_in_order(fallen_due) and every each in fallen_due { each.due_on < today }
  claim self == Trip { ..old self, fallen_due: @fallen_due, scheduled_on: today }
  claim every day: Day {
    owed_by(self, day)
      == if day < today {
        min(due_by(fallen_due, day), required(self, today))
      } else {
        required(self, day)
      }
  }

  @fallen_due = dues.cut_to(fallen_due, schedule.required_by(self, today))
  @scheduled_on = today
  prove every day: Day {
    if day >= today { required(self, today) <= required(self, day) }
  } by {
    if day >= today { schedule.required_never_falls(self, today, day) }
  }
}
