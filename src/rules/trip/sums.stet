// What a trip's bookings come to on each day, and the proof that their exposure never falls.
part of trip

// What suppliers keep if everything is canceled on `day`.
pub fn Trip.charges_on(self, day: Day) -> Amount {
  claim result == @bookings.sum(
    booking => booking.amendment_charges()
      + (booking.release?.charge else booking.confirmation.charge_on(day))
  )
  claim result <= @exposure_on(day)

  @bookings.sum(booking => booking.charge_on(day))
}

pub spec fn exposure(trip: Trip, day: Day) -> Int {
  trip.bookings.sum(booking => booking.exposure_on(day))
}

pub proof fn total_never_falls(trip: Trip, earlier: Day, later: Day) {
  require earlier <= later
  claim exposure(trip, earlier) <= exposure(trip, later)

  prove every booking in trip.bookings {
    booking.exposure_on(earlier) <= booking.exposure_on(later)
  } by {
    // A live booking's exposure only rises, and a released one's is fixed.
    terms.exposure_never_falls(booking.confirmation, earlier, later)
  }
}

// What the planner has had to pay suppliers by `day`, or would have to on canceling then.
pub fn Trip.exposure_on(self, day: Day) -> Amount {
  claim result == exposure(self, day)
  claim @fee + result <= @price

  @bookings.sum(booking => booking.exposure_on(day))
}

// The first day after `day` on which the exposure may rise, or `limit` if that's sooner.
pub fn Trip.next_rise(self, day: Day, limit: Day) -> Day {
  require day < limit
  claim day < result <= limit
  claim exposure(self, result) >= exposure(self, day) by { total_never_falls(self, day, result) }
  claim every later: Day {
    if day <= later < result { exposure(self, later) == exposure(self, day) }
  }

  var next = limit
  for at, booking in @bookings {
    invariant every later: Day {
      every seen in @bookings[..at] {
        if day <= later < next { seen.exposure_on(later) == seen.exposure_on(day) }
      }
    }

    next = booking.confirmation.next_rise(day, next)
  }

  next
}
