// An amendment that a planner asks for, and what it does to its booking.
import ./bookings { Amendment, Booking, Replaced, max_amendments }
import ./stays { Guests, Stay, earliest_night, max_nights }
import ./terms { Confirmation, Terms }
import ./units { Amount, Day }

// Its dates have a stay's limits.
pub data Revision {
  booking: Int,
  starts_on: Day,
  ends_on: Day,
  guests: Guests,
  terms: Terms,
  charge: Amount? = none,
}
  where starts_on < ends_on <= starts_on + max_nights, "must end 1 to 180 days after it starts",
    starts_on >= earliest_night, "can't start before the year 1"

pub type Revisions = List<Revision>
  where it.size <= max_amendments and names_each_once(it),
    "must name at most 200 bookings, each of them once"

fn names_each_once(revisions: [Revision]) -> Bool {
  every i in 0..revisions.size {
    every j in 0..i { revisions[i].booking != revisions[j].booking }
  }
}

pub fn Revision.new_stay(self, was: Stay) -> Stay {
  Stay { ..was, starts_on: @starts_on, ends_on: @ends_on, guests: @guests }
}

pub fn Revision.is_allowed(self, booking: Booking) -> Bool { booking.is_live() }

pub fn Revision.applied_to(self, booking: Booking, today: Day) -> Booking {
  require @is_allowed(booking) and booking.amendments.size < max_amendments

  Confirmation { reference, stay, terms } = booking.confirmation
  amendment = Amendment { on: today, charge: @charge else 0, was: Replaced { stay, terms } }
  Booking {
    number: booking.number,
    confirmation: Confirmation { reference, stay: @new_stay(stay), terms: @terms },
    amendments: booking.amendments + [amendment],
  }
}
