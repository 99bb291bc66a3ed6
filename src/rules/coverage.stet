// Matches confirmations to an itinerary's lines, night by night.
import json { Json }
import ./bookings { Booking }
import ./stays { Stay }
import ./trip { Trip }
import ./units { Day }

pub data Night { night: Day, guests: Int }

// Some of a line's nights, each with the number of guests in question.
pub data LineNights { line: Stay, nights: List<Night> }
pub LineNights is Json

pub data BookingNights { booking: Int, nights: List<Night> }
pub BookingNights is Json

// How many guests the live bookings name for that night of the line's service.
pub spec fn named_guests(bookings: [Booking], line: Stay, night: Day) -> Int {
  bookings.sum(booking => {
    stay = booking.confirmation.stay
    is_named = stay.is_same_service(line) and stay.starts_on <= night < stay.ends_on
    if is_named and booking.release is none { stay.guests } else { 0 }
  })
}

// How many guests the lines have for that night of the same service.
spec fn wanted_guests(lines: [Stay], like: Stay, night: Day) -> Int {
  lines.sum(line => if line.is_same_service(like) and line.starts_on <= night < line.ends_on {
    line.guests
  } else {
    0
  })
}

// What a trip wants of one service, and what's confirmed of it.
data Service { wanted: List<Stay>, confirmed: List<Stay> }

fn Service.of(trip: Trip, like: Stay) -> Service {
  claim every night: Day {
    guests_on(result.wanted, night) == wanted_guests(trip.lines, like, night)
  }

  claim every night: Day {
    guests_on(result.confirmed, night) == named_guests(trip.bookings, like, night)
  }

  Service {
    wanted: trip.lines.filter(line => line.is_same_service(like)),
    confirmed: trip.bookings
      .filter(booking => booking.is_live() and booking.confirmation.stay.is_same_service(like))
      .map(booking => booking.confirmation.stay),
  }
}

// It's negative if more guests are confirmed than wanted.
fn Service.shortage(self, night: Day) -> Int {
  guests_on(@wanted, night) - guests_on(@confirmed, night)
}

// How many of a confirmed stay's places aren't needed.
fn Service.spare(self, stay: Stay, night: Day) -> Int { (-@shortage(night)).clamp(0, stay.guests) }

fn guests_on(stays: [Stay], night: Day) -> Int {
  stays.sum(stay => if stay.has_night(night) { stay.guests } else { 0 })
}

// So no night is listed twice.
spec fn is_in_order(nights: [Night]) -> Bool {
  every later in 0..nights.size {
    every earlier in 0..later { nights[earlier].night < nights[later].night }
  }
}

// Whether no two entries could list the same night of a service.
spec fn are_apart(listed: [LineNights]) -> Bool {
  every later in 0..listed.size {
    every earlier in 0..later { not listed[later].line.overlaps(listed[earlier].line) }
  }
}

// The stay's nights for which `count` is above zero.
fn nights_with(stay: Stay, count: fn(Day) -> Int) -> List<Night> {
  var nights = List<Night>()
  for night in stay.starts_on..stay.ends_on {
    guests = count(night)
    if guests > 0 { nights.push(Night { night, guests }) }
  }

  nights
}

// The line's nights that aren't confirmed for its whole party, and how many guests each is short.
pub fn unconfirmed_nights(trip: Trip, line: Stay) -> List<Night> {
  // Every night is listed unless confirmations name it, for enough guests.
  claim every night in line.starts_on..line.ends_on {
    named_guests(trip.bookings, line, night) >= line.guests
      or any short in result { short.night == night }
  }

  claim every short in result {
    line.starts_on <= short.night < line.ends_on
      and short.guests > 0
      and short.guests == line.guests - named_guests(trip.bookings, line, short.night)
  }

  claim is_in_order(result)

  confirmed = Service.of(trip, line).confirmed
  nights_with(line, night => line.guests - guests_on(confirmed, night))
}

pub fn unconfirmed(trip: Trip) -> List<LineNights> {
  claim every short in result {
    trip.lines.has(short.line)
      and short.nights == unconfirmed_nights(trip, short.line)
      and not short.nights.is_empty()
  }

  claim every line in trip.lines {
    unconfirmed_nights(trip, line).is_empty() or any short in result { short.line == line }
  }

  claim are_apart(result)

  trip.lines
    .map(line => LineNights { line, nights: unconfirmed_nights(trip, line) })
    .filter(short => not short.nights.is_empty())
}

// What's confirmed and not wanted, such as the wrong dates or too large a party. If two bookings
// are for the same place, both are listed, since either could go.
pub fn surplus(trip: Trip) -> List<BookingNights> {
  trip.bookings
    .filter(booking => booking.is_live())
    .map(booking => BookingNights {
      booking: booking.number,
      nights: surplus_nights(trip, booking.confirmation.stay),
    })
    .filter(spare => not spare.nights.is_empty())
}

fn surplus_nights(trip: Trip, stay: Stay) -> List<Night> {
  service = Service.of(trip, stay)
  nights_with(stay, night => service.spare(stay, night))
}

// ## What a change does

// How many fewer guests the lines have for that night after a change. It's negative if they have
// more.
spec fn dropped_guests(before: Trip, after: Trip, like: Stay, night: Day) -> Int {
  wanted_guests(before.lines, like, night) - wanted_guests(after.lines, like, night)
}

spec fn released_places(before: Trip, after: Trip, like: Stay, night: Day) -> Int {
  named_guests(before.bookings, like, night) - named_guests(after.bookings, like, night)
}

// It's negative if more guests are confirmed than wanted.
spec fn missing_guests(trip: Trip, like: Stay, night: Day) -> Int {
  wanted_guests(trip.lines, like, night) - named_guests(trip.bookings, like, night)
}

// The nights of a confirmed stay that were needed before a change, and aren't after it.
pub fn newly_surplus(before: Trip, after: Trip, stay: Stay) -> List<Night> {
  // A night is listed whenever the change takes guests off it, and leaves places that nobody wants.
  claim every night in stay.starts_on..stay.ends_on {
    if dropped_guests(before, after, stay, night) > 0 and missing_guests(after, stay, night) < 0 {
      any spare in result { spare.night == night }
    }
  }

  // Each dropped guest counts, up to the stay's own places and the number that nobody wants.
  claim every spare in result {
    dropped = dropped_guests(before, after, stay, spare.night)
    unwanted = -missing_guests(after, stay, spare.night)
    stay.starts_on <= spare.night < stay.ends_on
      and spare.guests > 0
      and spare.guests == min(stay.guests, min(dropped, unwanted))
  }

  claim is_in_order(result)

  (was, now) = (Service.of(before, stay), Service.of(after, stay))
  nights_with(stay, night => {
    dropped = guests_on(was.wanted, night) - guests_on(now.wanted, night)
    min(now.spare(stay, night), dropped)
  })
}

// The nights of a line that a change leaves short, by adding guests or by releasing their places.
fn newly_unconfirmed(before: Trip, after: Trip, line: Stay) -> List<Night> {
  // A night that's short is left out only if it has gained no guest and lost no place.
  claim every night in line.starts_on..line.ends_on {
    missing_guests(after, line, night) <= 0
      or (dropped_guests(before, after, line, night) >= 0
        and released_places(before, after, line, night) <= 0)
      or any short in result { short.night == night }
  }

  // Each new guest and each released place counts, up to the number that the night is short.
  claim every short in result {
    added = max(-dropped_guests(before, after, line, short.night), 0)
    released = max(released_places(before, after, line, short.night), 0)
    line.starts_on <= short.night < line.ends_on
      and short.guests > 0
      and short.guests == min(missing_guests(after, line, short.night), added + released)
  }

  claim is_in_order(result)

  (was, now) = (Service.of(before, line), Service.of(after, line))
  nights_with(line, night => {
    added = max(guests_on(now.wanted, night) - guests_on(was.wanted, night), 0)
    released = max(guests_on(was.confirmed, night) - guests_on(now.confirmed, night), 0)
    min(now.shortage(night), added + released)
  })
}

pub fn to_reconfirm(before: Trip, after: Trip) -> List<LineNights> {
  claim every short in result {
    after.lines.has(short.line)
      and short.nights == newly_unconfirmed(before, after, short.line)
      and not short.nights.is_empty()
  }

  claim every line in after.lines {
    newly_unconfirmed(before, after, line).is_empty() or any short in result { short.line == line }
  }

  claim are_apart(result)

  after.lines
    .map(line => LineNights { line, nights: newly_unconfirmed(before, after, line) })
    .filter(short => not short.nights.is_empty())
}
