// What any request may do to a saved trip. `storage.change` runs each route's rule through here, so
// these claims are proved for every route, including one that's added later.
import ./bookings { Booking, are_numbered, is_kept_or_released, is_next }
import ./payments { Payment }
import ./refusal_reasons { Refusal }
import ./repeats { adds_no_clash, is_copy }
import ./schedule { is_rescheduled }
import ./stays { has_new_overlap }
import ./terms { Confirmation }
import ./trip { Trip, is_same_but_for_names, is_same_but_for_payments }
import ./units { Day }

// Whether each payment from `first` on has a reference that no earlier one has.
spec fn are_distinct(payments: [Payment], first: Size) -> Bool {
  every later in first..payments.size {
    every earlier in 0..later {
      not payments[earlier].reference.matches(payments[later].reference)
    }
  }
}

// Whether the installments were set on the same day, and for the same costs and dates.
spec fn has_same_schedule(was: Trip, now: Trip) -> Bool {
  now.scheduled_on == was.scheduled_on
    and now.fallen_due == was.fallen_due
    and now.price == was.price
    and now.fee == was.fee
    and ((now.lines == was.lines and now.bookings == was.bookings)
      or is_same_but_for_names(was, now))
}

pub fn advance<T: Owned>(
  edit trip: Trip,
  today: Day,
  rule: pure fn(edit Trip, Day) -> T fails Refusal,
) -> T {
  // Nothing that's recorded is lost. `storage.change` relies on that, since it saves only new
  // rows, amendments, releases and names.
  claim trip.notice_days == (old trip).notice_days
  claim trip.payments.size >= (old trip).payments.size
    and trip.payments[..(old trip).payments.size] == (old trip).payments
  claim trip.bookings.size >= (old trip).bookings.size

  // A request that renames a booking changes nothing but names.
  claim is_same_but_for_names(old trip, trip)
    or every at, was in (old trip).bookings { is_next(was, trip.bookings[at], today) }

  // A cancellation fixes all but the payments, so its date, fee and charges never change.
  claim if (old trip).is_canceled() { is_same_but_for_payments(old trip, trip) }

  // Nothing is dated but today, not even a booking that's recorded and released in one request.
  claim every added in trip.bookings[(old trip).bookings.size..] {
    is_kept_or_released(Booking { ..added, release: none }, added, today)
  }

  claim trip.canceled_on == (old trip).canceled_on or trip.canceled_on == today

  claim not has_new_overlap((old trip).lines, trip.lines)

  // Nothing is counted twice.
  claim are_distinct(trip.payments, (old trip).payments.size)
  claim adds_no_clash((old trip).bookings, trip.bookings)
  claim if are_numbered((old trip).bookings) { are_numbered(trip.bookings) }

  // A booking's confirmation is a copy of it, and a copy stays one through every later request.
  claim every booking in trip.bookings { is_copy(booking.confirmation, booking, trip.former_names) }
  claim if are_numbered((old trip).bookings) {
    every at, was in (old trip).bookings {
      every sent: Confirmation {
        if is_copy(sent, was, (old trip).former_names) {
          is_copy(sent, trip.bookings[at], trip.former_names)
        }
      }
    }
  }

  // The schedule covers each day after `scheduled_on`. That moves only to today, and does so
  // whenever what's owed has changed.
  claim trip.scheduled_on == today
    or (trip.canceled_on == today and trip.scheduled_on == (old trip).scheduled_on)
    or has_same_schedule(old trip, trip)

  // Whatever sets the schedule again keeps the dates of what has fallen due.
  claim trip.is_canceled()
    or has_same_schedule(old trip, trip)
    or is_rescheduled(old trip, trip, today)

  rule(edit trip, today)
}
