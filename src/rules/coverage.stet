// Matches confirmations to an itinerary's lines, night by night.
import json { Json }
import ./bookings { Booking }
import ./stays { Stay }
import ./trip { Trip }
import ./units { Day }

pub data Night { night: Day, guests: Int }

// Some of a line's nights, each with the number of guests in question.
pub data LineNights { line: Stay, nights: List<Night> }
pub LineNights is Json

pub data BookingNights { booking: Int, nights: List<Night> }
pub BookingNights is Json

// How many guests the live bookings name for that night of the line's service.
spec fn named_guests(bookings: [Booking], line: Stay, night: Day) -> Int {
  bookings.sum(booking => {
    stay = booking.confirmation.stay
    is_named = stay.is_same_service(line) and stay.starts_on <= night < stay.ends_on
    if is_named and booking.release is none { stay.guests } else { 0 }
  })
}

// The stays that are confirmed for the same service as `like`.
fn confirmed_like(trip: Trip, like: Stay) -> List<Stay> {
  claim every night: Day {
    guests_on(result, night) == named_guests(trip.bookings, like, night)
  }

  trip.bookings
    .filter(booking => booking.is_live() and booking.confirmation.stay.is_same_service(like))
    .map(booking => booking.confirmation.stay)
}

fn wanted_like(trip: Trip, like: Stay) -> List<Stay> {
  trip.lines.filter(line => line.is_same_service(like))
}

fn guests_on(stays: [Stay], night: Day) -> Int {
  stays.sum(stay => if stay.has_night(night) { stay.guests } else { 0 })
}

// The stay's nights for which `count` is above zero.
fn nights_with(stay: Stay, count: fn(Day) -> Int) -> List<Night> {
  var nights = List<Night>()
  for night in stay.starts_on..stay.ends_on {
    guests = count(night)
    if guests > 0 { nights.push(Night { night, guests }) }
  }

  nights
}

// The line's nights that aren't confirmed for its whole party, and how many guests each is short.
pub fn unconfirmed_nights(trip: Trip, line: Stay) -> List<Night> {
  // Every night is listed unless confirmations name it, for enough guests.
  claim every night in line.starts_on..line.ends_on {
    named_guests(trip.bookings, line, night) >= line.guests
      or any short in result { short.night == night }
  }

  claim every short in result {
    line.starts_on <= short.night < line.ends_on
      and short.guests > 0
      and short.guests == line.guests - named_guests(trip.bookings, line, short.night)
  }

  confirmed = confirmed_like(trip, line)
  nights_with(line, night => line.guests - guests_on(confirmed, night))
}

pub fn unconfirmed(trip: Trip) -> List<LineNights> {
  claim every short in result {
    trip.lines.has(short.line) and short.nights == unconfirmed_nights(trip, short.line)
  }

  claim every line in trip.lines {
    unconfirmed_nights(trip, line).is_empty() or any short in result { short.line == line }
  }

  trip.lines
    .map(line => LineNights { line, nights: unconfirmed_nights(trip, line) })
    .filter(short => not short.nights.is_empty())
}

// What's confirmed and not wanted, such as the wrong dates or too large a party. If two bookings
// are for the same place, both are listed, since either could go.
pub fn surplus(trip: Trip) -> List<BookingNights> {
  trip.bookings
    .filter(booking => booking.is_live())
    .map(booking => BookingNights {
      booking: booking.number,
      nights: surplus_nights(trip, booking.confirmation.stay),
    })
    .filter(spare => not spare.nights.is_empty())
}

fn surplus_nights(trip: Trip, stay: Stay) -> List<Night> {
  (confirmed, wanted) = (confirmed_like(trip, stay), wanted_like(trip, stay))
  nights_with(
    stay,
    night => min(stay.guests, guests_on(confirmed, night) - guests_on(wanted, night)),
  )
}
