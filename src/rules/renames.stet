// A correction of a supplier's or a service's name, and what it does to each line and booking.
import json { Json }
import ./bookings { Booking, is_kept_or_renamed }
import ./coverage { guests_ahead, named_guests, unconfirmed_nights }
import ./dues { due_by }
import ./exposure
import ./names { Name }
import ./schedule { installments, owed_by, required }
import ./settlement
import ./stays { Stay, has_new_overlap, has_same_places }
import ./terms { Confirmation }
import ./trip { Trip, is_same_but_for_names }
import ./units { Day }

// Without `service`, it's for all of the supplier's services.
pub data Rename {
  supplier: Name,
  service: Name? = none,
  new_supplier: Name? = none,
  new_service: Name? = none,
}
  where new_supplier is not none or new_service is not none,
    "must have new_supplier, new_service or both",
    new_service is none or service is not none, "can't have new_service without service"

pub Rename is Json

// How many lines a rename applied to, and which bookings.
pub data Renamed { lines: Int, bookings: List<Int> }
pub Renamed is Json

pub fn Rename.finds(self, stay: Stay) -> Bool {
  claim if @service is some(service) {
    result == (stay.supplier.matches(@supplier) and stay.service.matches(service))
  } else {
    result == stay.supplier.matches(@supplier)
  }

  stay.supplier.matches(@supplier) and stay.service.matches(@service else stay.service)
}

pub fn Rename.finds_booking(self, booking: Booking) -> Bool {
  booking.is_live() and @finds(booking.confirmation.stay)
}

pub fn Rename.stay_after(self, stay: Stay) -> Stay {
  claim has_same_places(stay, result)
  claim result.supplier
    == if @finds(stay) and @new_supplier is some(name) { name } else { stay.supplier }
  claim result.service
    == if @finds(stay) and @new_service is some(name) { name } else { stay.service }

  if not @finds(stay) { return stay }
  Stay {
    ..stay,
    supplier: @new_supplier else stay.supplier,
    service: @new_service else stay.service,
  }
}

pub fn Rename.booking_after(self, booking: Booking) -> Booking {
  claim is_kept_or_renamed(booking, result)
  claim if booking.release is none {
    result.confirmation.stay == @stay_after(booking.confirmation.stay)
  }

  if not @finds_booking(booking) { return booking }

  stay = @stay_after(booking.confirmation.stay)
  Booking { ..booking, confirmation: Confirmation { ..booking.confirmation, stay } }
}

// ## What a rename mustn't harm
//
// `Trip.rename` claims all that these require.

pub spec fn is_renamed(asked: Rename, was: Trip, now: Trip) -> Bool {
  now.lines.size == was.lines.size
    and now.bookings.size == was.bookings.size
    and every at, line in was.lines { now.lines[at] == asked.stay_after(line) }
    and every at, booking in was.bookings { now.bookings[at] == asked.booking_after(booking) }
}

proof fn same_is_required(was: Trip, now: Trip, day: Day) {
  require is_same_but_for_names(was, now)
  claim required(now, day) == required(was, day)

  // What's required depends only on each booking's exposure, which no name affects.
  ahead = Int(day) + was.notice_days
  if ahead < Int(was.starts_on()) {
    prove every at, booking in was.bookings {
      now.bookings[at].exposure_on(Day(ahead)) == booking.exposure_on(Day(ahead))
    }
  }
}

pub proof fn no_money_moves(was: Trip, now: Trip, day: Day) {
  require is_same_but_for_names(was, now)
  claim now.lost() == was.lost() and now.uncommitted() == was.uncommitted()
  claim was.received() < 0 or due_by(installments(now), day) == due_by(installments(was), day)
  claim exposure.on(now, day) == exposure.on(was, day)
  claim exposure.last_day(now) == exposure.last_day(was)
  claim now.ends_on() == was.ends_on() and settlement.on(now, day) == settlement.on(was, day)
  claim every at, booking in was.bookings {
    now.bookings[at].release == booking.release
      and now.bookings[at].charge_on(day) == booking.charge_on(day)
  }

  same_is_required(was, now, day)
  prove owed_by(now, day) == owed_by(was, day)
}

// A line is short of no night, and of no guest, that it wasn't short of before.
pub proof fn no_night_is_lost(asked: Rename, was: Trip, now: Trip, at: Int) {
  require is_renamed(asked, was, now) and 0 <= at < was.lines.size
  require not has_new_overlap(was.lines, now.lines)
  claim every short in unconfirmed_nights(now, at) {
    any earlier in unconfirmed_nights(was, at) {
      earlier.night == short.night and earlier.guests >= short.guests
    }
  }

  // A booking that had the line's names gets the same new ones.
  (line, renamed) = (was.lines[at], now.lines[at])
  prove every number, booking in was.bookings {
    if booking.release is none and booking.confirmation.stay.is_same_service(line) {
      now.bookings[number].confirmation.stay.is_same_service(renamed)
    }
  }

  prove every night: Day {
    named_guests(now.bookings, renamed, night) >= named_guests(was.bookings, line, night)
  }

  prove every night: Day {
    if line.has_night(night) { guests_ahead(now, at, night) <= guests_ahead(was, at, night) }
  }
}
