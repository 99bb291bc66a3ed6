// Canceling a trip. ../settlement.stet divides the money.
part of trip

// The trip as canceling on `day` would leave it, with every booking released at that day's charge.
pub fn Trip.canceled(self, day: Day) -> Trip {
  claim fails == (@is_canceled() or day >= @ends_on())
  claim if succeeds {
    result == Trip { ..self, bookings: result.bookings, canceled_on: day }
  }

  claim if succeeds { result.bookings.size == @bookings.size }
  claim if succeeds {
    every at, booking in @bookings {
      result.bookings[at] == Booking {
        ..booking,
        release: booking.release
          else SavedRelease { on: day, charge: booking.confirmation.charge_on(day) },
      }
    }
  }

  // The charges stop rising.
  claim if succeeds {
    every later: Day { result.charges_on(later) == @charges_on(day) }
  }

  if @is_canceled() { fail Refusal.canceled }
  if day >= @ends_on() { fail Refusal.trip_over }

  bookings = @bookings.map(booking => if booking.is_live() {
    booking.released(day, booking.confirmation.charge_on(day))
  } else {
    booking
  })

  Trip { ..self, bookings, canceled_on: day }
}

// As with a change, the planner says what they expect the suppliers to keep.
pub fn Trip.cancel(edit self, accepted_charges: Amount, today: Day) {
  claim succeeds
    == ((old self).canceled(today) succeeds and accepted_charges == (old self).charges_on(today))
  claim if succeeds { self == (old self).canceled(today) }
  claim if fails { self == old self }

  after = @canceled(today)
  if @charges_on(today) != accepted_charges { fail Refusal.charges_not_accepted }

  self = after
}
