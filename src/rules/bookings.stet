// A booking is a confirmation that an itinerary has recorded.
import json { Json }
import ./terms { Confirmation }
import ./units { Amount, Day }

// The day that a booking was canceled, and what its supplier kept.
pub data Release { on: Day, charge: Amount }

// An itinerary's bookings are numbered from 1, in the order that they were recorded.
pub data Booking { number: Int, confirmation: Confirmation, release: Release? = none }
pub Booking is Json

pub fn Booking.is_live(self) -> Bool { @release is none }

pub fn Booking.released(self, on: Day, charge: Amount) -> Booking {
  Booking { ..self, release: Release { on, charge } }
}

// What has been lost on it for good.
pub fn Booking.loss(self) -> Amount { @release?.charge else 0 }

// What this comes to in the end.
pub fn Booking.cost(self) -> Amount { @release?.charge else @confirmation.terms.cost }

pub fn Booking.charge_on(self, day: Day) -> Amount {
  claim result
    == if @release is some(release) { release.charge } else { @confirmation.charge_on(day) }
  claim result <= @exposure_on(day)

  @release?.charge else @confirmation.charge_on(day)
}

pub fn Booking.exposure_on(self, day: Day) -> Amount {
  claim result
    == if @release is some(release) { release.charge } else { @confirmation.exposure_on(day) }
  claim if @release is none { result >= @confirmation.deposits_by(day) }
  claim result <= @cost()

  @release?.charge else @confirmation.exposure_on(day)
}

// One reference may be used for several stays, but not twice for one night of a service.
pub fn Booking.is_repeated_by(self, other: Confirmation) -> Bool {
  @is_live()
    and @confirmation.stay.overlaps(other.stay)
    and @confirmation.reference.matches(other.reference)
}
