// What the planner stands to pay suppliers, day by day.
import json { Json }
import ./trip { Trip }
import ./units { Amount, Day }

pub data DayExposure {
  day: Day,
  // What suppliers would keep if everything were canceled that day.
  charges: Amount,
  exposure: Amount,
  // The part of the exposure that the money received so far doesn't cover, plus any of that
  // money that's below zero. So it can be above the largest amount.
  uncovered: Size,
}

pub DayExposure is Json

pub fn on(trip: Trip, day: Day) -> DayExposure {
  claim result.day == day and result.charges == trip.charges_on(day)
  claim result.exposure == trip.exposure_on(day)
  claim min(trip.received(), result.exposure) + result.uncovered == result.exposure

  exposure = trip.exposure_on(day)
  DayExposure {
    day,
    charges: trip.charges_on(day),
    exposure,
    uncovered: max(exposure - trip.received(), 0),
  }
}

// The day by which every line and every live booking has ended. Nothing rises after it.
pub fn last_day(trip: Trip) -> Day {
  claim result >= trip.ends_on()
  claim every booking in trip.bookings {
    if booking.release is none { booking.confirmation.stay.ends_on <= result }
  }

  claim result == trip.ends_on() or any booking in trip.bookings {
    booking.release is none and booking.confirmation.stay.ends_on == result
  }

  // A list that stops here hides no exposure from the planner.
  claim every day: Day { trip.exposure_on(day) <= trip.exposure_on(result) }

  var last = trip.ends_on()
  for booking in trip.bookings {
    if booking.is_live() { last = max(last, booking.confirmation.stay.ends_on) }
  }

  last
}
