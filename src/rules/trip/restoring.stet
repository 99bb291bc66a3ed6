// Putting a saved trip back together.
part of trip

// A trip's fields, before they're checked against each other. None has a default, so that a load
// can't leave one out.
pub data SavedTrip {
  price: Amount,
  fee: Amount,
  notice_days: NoticeDays,
  scheduled_on: Day,
  fallen_due: List<Installment>,
  lines: SavedLines,
  bookings: List<Booking>,
  payments: List<Payment>,
  canceled_on: Day?,
  former_names: List<FormerNames>,
}

pub fn Trip.restore(take saved: SavedTrip) -> Trip {
  require saved.bookings.size <= max_bookings and saved.payments.size <= max_payments
  require saved.fee + saved.bookings.sum(booking => booking.cost()) <= saved.price
  require lowest_balance(saved.payments, saved.canceled_on is not none)
    <= saved.payments.sum(payment => payment.amount)
    <= max_amount
  require saved.fallen_due.sum(each => each.amount) <= saved.price
  require are_in_order(saved.fallen_due)
    and saved.fallen_due.all(each => each.due_on < saved.scheduled_on)

  Trip {
    price: saved.price,
    fee: saved.fee,
    notice_days: saved.notice_days,
    scheduled_on: saved.scheduled_on,
    fallen_due: saved.fallen_due,
    lines: saved.lines,
    bookings: saved.bookings,
    payments: saved.payments,
    canceled_on: saved.canceled_on,
    former_names: saved.former_names,
  }
}
