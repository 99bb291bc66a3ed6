// Matches confirmations to an itinerary's lines, night by night.
import json { Json }
import ./bookings { Booking }
import ./stays { Guests, Stay }
import ./trip { Trip }
import ./units { Day }

part coverage/after_change

pub data Night { night: Day, guests: Int }

// Some of a line's nights, each with the number of guests in question.
pub data LineNights { line: Stay, nights: List<Night> }
pub LineNights is Json

pub data BookingNights { booking: Int, nights: List<Night> }
pub BookingNights is Json

// How many guests the live bookings name for that night of the line's service.
pub spec fn named_guests(bookings: [Booking], line: Stay, night: Day) -> Int {
  bookings.sum(booking => {
    stay = booking.confirmation.stay
    is_named = stay.is_same_service(line) and stay.starts_on <= night < stay.ends_on
    if is_named and booking.release is none { stay.guests } else { 0 }
  })
}

// How many guests the lines have for that night of the same service.
spec fn wanted_guests(lines: [Stay], like: Stay, night: Day) -> Int {
  lines.sum(line => if line.is_same_service(like) and line.starts_on <= night < line.ends_on {
    line.guests
  } else {
    0
  })
}

// How many guests have no place that night, on all of the lines for a service. It's negative if
// more are confirmed than wanted.
spec fn service_shortage(trip: Trip, like: Stay, night: Day) -> Int {
  wanted_guests(trip.lines, like, night) - named_guests(trip.bookings, like, night)
}

// Where saved lines share a night, its confirmed places go to the earliest first. This is how many
// guests come before those of the line `at`.
pub spec fn guests_ahead(trip: Trip, at: Int, night: Day) -> Int {
  require 0 <= at < trip.lines.size

  wanted_guests(trip.lines[..at], trip.lines[at], night)
}

// How many of one line's guests have no place that night. It's negative if places are left over.
spec fn line_shortage(trip: Trip, at: Int, night: Day) -> Int {
  require 0 <= at < trip.lines.size

  line = trip.lines[at]
  line.guests - max(named_guests(trip.bookings, line, night) - guests_ahead(trip, at, night), 0)
}

// So a line that shares no night is short of just what the bookings don't name.
pub proof fn nobody_is_ahead(trip: Trip, at: Int, night: Day) {
  require 0 <= at < trip.lines.size and trip.lines[at].has_night(night)
  require stays.are_apart(trip.lines)
  claim guests_ahead(trip, at, night) == 0
  claim line_shortage(trip, at, night) == service_shortage(trip, trip.lines[at], night)
}

// What a trip wants of one service, and what's confirmed of it.
data Service { wanted: List<Stay>, confirmed: List<Stay> }

fn Service.of(trip: Trip, like: Stay) -> Service {
  claim every night: Day {
    guests_on(result.wanted, night) == wanted_guests(trip.lines, like, night)
  }

  claim every night: Day {
    guests_on(result.confirmed, night) == named_guests(trip.bookings, like, night)
  }

  Service {
    wanted: trip.lines.filter(line => line.is_same_service(like)),
    confirmed: trip.bookings
      .filter(booking => booking.is_live() and booking.confirmation.stay.is_same_service(like))
      .map(booking => booking.confirmation.stay),
  }
}

// This counts all of the service's lines. It's negative if more guests are confirmed than wanted.
fn Service.shortage(self, night: Day) -> Int {
  guests_on(@wanted, night) - guests_on(@confirmed, night)
}

// How many of a confirmed stay's places aren't needed.
fn Service.spare(self, stay: Stay, night: Day) -> Int { (-@shortage(night)).clamp(0, stay.guests) }

// One line's guests, and the earlier lines for its service, which are filled first.
data Line { guests: Guests, ahead: List<Stay> }

fn Line.of(trip: Trip, at: Int) -> Line {
  require 0 <= at < trip.lines.size
  claim result.guests == trip.lines[at].guests
  claim every night: Day {
    guests_on(result.ahead, night) == guests_ahead(trip, at, night)
  }

  line = trip.lines[at]
  Line {
    guests: line.guests,
    ahead: trip.lines[..at].filter(earlier => earlier.is_same_service(line)),
  }
}

// How many guests have no place on a night. `own` is negative if the line leaves places over.
data LineShortage { own: Int, of_lines_ahead: Int }

// The line gets the confirmed places that the lines ahead of it leave.
fn Line.shortage(self, service: Service, night: Day) -> LineShortage {
  left = guests_on(service.confirmed, night) - guests_on(@ahead, night)
  LineShortage { own: @guests - max(left, 0), of_lines_ahead: max(-left, 0) }
}

fn guests_on(stays: [Stay], night: Day) -> Int {
  stays.sum(stay => if stay.has_night(night) { stay.guests } else { 0 })
}

// So no night is listed twice.
spec fn is_in_order(nights: [Night]) -> Bool {
  every later in 0..nights.size {
    every earlier in 0..later { nights[earlier].night < nights[later].night }
  }
}

// Whether no two entries could list the same night of a service.
spec fn share_no_night(listed: [LineNights]) -> Bool {
  every later in 0..listed.size {
    every earlier in 0..later { not listed[later].line.overlaps(listed[earlier].line) }
  }
}

// The stay's nights for which `count` is above zero.
fn nights_with(stay: Stay, count: fn(Day) -> Int) -> List<Night> {
  var nights = List<Night>()
  for night in stay.starts_on..stay.ends_on {
    guests = count(night)
    if guests > 0 { nights.push(Night { night, guests }) }
  }

  nights
}

// Each line for which `nights_of`, given its position, finds any.
fn lines_with(lines: [Stay], nights_of: fn(Int) -> List<Night>) -> List<LineNights> {
  var listed = List<LineNights>()
  for at, line in lines {
    nights = nights_of(at)
    if not nights.is_empty() { listed.push(LineNights { line, nights }) }
  }

  listed
}

// The line's nights that aren't confirmed for its whole party, and how many guests each is short.
pub fn unconfirmed_nights(trip: Trip, at: Int) -> List<Night> {
  require 0 <= at < trip.lines.size

  // Every night is listed unless confirmations name it, for enough guests.
  claim every night in trip.lines[at].starts_on..trip.lines[at].ends_on {
    line_shortage(trip, at, night) <= 0 or any short in result { short.night == night }
  }

  claim every short in result {
    trip.lines[at].has_night(short.night)
      and short.guests > 0
      and short.guests == line_shortage(trip, at, short.night)
  }

  claim is_in_order(result)

  stay = trip.lines[at]
  (line, service) = (Line.of(trip, at), Service.of(trip, stay))
  nights_with(stay, night => line.shortage(service, night).own)
}

pub fn unconfirmed(trip: Trip) -> List<LineNights> {
  claim every short in result {
    not short.nights.is_empty() and any at, line in trip.lines {
      short.line == line and short.nights == unconfirmed_nights(trip, at)
    }
  }

  claim every at, line in trip.lines {
    unconfirmed_nights(trip, at).is_empty() or any short in result {
      short.line == line and short.nights == unconfirmed_nights(trip, at)
    }
  }

  claim if stays.are_apart(trip.lines) { share_no_night(result) }

  lines_with(trip.lines, at => unconfirmed_nights(trip, at))
}

// What's confirmed and not wanted, such as the wrong dates or too large a party. If two bookings
// are for the same place, both are listed, since either could go.
pub fn surplus(trip: Trip) -> List<BookingNights> {
  claim every booking in trip.bookings {
    nights = surplus_nights(trip, booking.confirmation.stay)
    booking.release is not none
      or nights.is_empty()
      or any spare in result { spare.booking == booking.number and spare.nights == nights }
  }

  trip.bookings
    .filter(booking => booking.is_live())
    .map(booking => BookingNights {
      booking: booking.number,
      nights: surplus_nights(trip, booking.confirmation.stay),
    })
    .filter(spare => not spare.nights.is_empty())
}

fn surplus_nights(trip: Trip, stay: Stay) -> List<Night> {
  // No night with a place that nobody wants goes unlisted.
  claim every night in stay.starts_on..stay.ends_on {
    service_shortage(trip, stay, night) >= 0 or any spare in result { spare.night == night }
  }

  service = Service.of(trip, stay)
  nights_with(stay, night => service.spare(stay, night))
}
