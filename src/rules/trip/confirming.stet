// Recording a supplier's confirmation.
part of trip

// Records a confirmation whether or not any line wants its dates, since its charges apply either
// way. Returns the booking's number.
pub fn Trip.confirm(edit self, take confirmation: Confirmation, today: Day) -> Int {
  claim fails
    == ((old self).is_canceled()
      or (old @bookings).any(
        booking => booking.release is none
          and booking.confirmation.reference.matches(confirmation.reference)
          and booking.confirmation.stay.overlaps(confirmation.stay)
      )
      or (old @bookings).any(booking => is_copy(confirmation, booking, old @former_names))
      or (old @bookings).size >= max_bookings
      or confirmation.terms.cost > (old self).uncommitted())
  claim if fails { self == old self }
  claim if succeeds {
    self == Trip {
      ..old self,
      bookings: old @bookings + [Booking { number: result, confirmation }],
      scheduled_on: today,
      fallen_due: @fallen_due,
    }
  }

  claim if succeeds { is_rescheduled(old self, self, today) }

  if @is_canceled() { fail Refusal.canceled }
  if @bookings.any(booking => is_repeat(confirmation, booking, @former_names)) {
    fail Refusal.repeated_confirmation
  }

  if @bookings.size >= max_bookings { fail Refusal.too_many_confirmations }
  if confirmation.terms.cost > @uncommitted() { fail Refusal.over_price }

  (number, fallen_due) = (@bookings.size + 1, schedule.planned_before(self, today))
  @bookings.push(Booking { number, confirmation })
  @reschedule(fallen_due, today)
  number
}
