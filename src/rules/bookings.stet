// A booking is a confirmation that an itinerary has recorded.
import json { Json }
import unicode
import ./terms { Confirmation }
import ./units { Amount, Day }

// An itinerary's bookings are numbered from 1, in the order that they were recorded.
pub data Booking { number: Int, confirmation: Confirmation }
pub Booking is Json

// What this comes to in the end.
pub fn Booking.cost(self) -> Amount { @confirmation.terms.cost }

pub fn Booking.charge_on(self, day: Day) -> Amount {
  claim result <= @exposure_on(day)

  @confirmation.charge_on(day)
}

pub fn Booking.exposure_on(self, day: Day) -> Amount {
  claim result <= @cost()

  @confirmation.exposure_on(day)
}

// One reference may be used for several stays, but not twice for one night of a service.
pub fn Booking.is_repeated_by(self, other: Confirmation) -> Bool {
  @confirmation.stay.overlaps(other.stay)
    and unicode.name_key(@confirmation.reference) == unicode.name_key(other.reference)
}
