// A change that a planner proposes, and what it does to each booking.
import json { Json }
import ./amendments { AskedAmendment }
import ./bookings { Booking, SavedRelease, is_next }
import ./stays { Lines, Stay }
import ./trip { Trip, max_bookings }
import ./units { Amount, Day }

// `charge` is for a supplier who has agreed to keep less than their terms say.
pub data AskedRelease { booking: Int, charge: Amount? = none }

pub fn AskedRelease.is_allowed(self, booking: Booking, today: Day) -> Bool {
  claim if @charge is some(agreed) and agreed > booking.confirmation.charge_on(today) { not result }
  claim if booking.release is not none { not result }

  booking.is_live() and (@charge else 0) <= booking.confirmation.charge_on(today)
}

pub type AskedReleases = List<AskedRelease>
  where it.size <= max_bookings and names_each_once(it.map(asked => asked.booking)),
    "must name at most 200 bookings, each of them once"

pub type AskedAmendments = List<AskedAmendment>
  where it.size <= max_bookings and names_each_once(it.map(asked => asked.booking)),
    "must name at most 200 bookings, each of them once"

fn names_each_once(numbers: [Int]) -> Bool {
  every later in 0..numbers.size {
    every earlier in 0..later { numbers[earlier] != numbers[later] }
  }
}

// Whatever is left out stays as it is. `lines` replaces all of the lines.
pub data Change {
  lines: Lines? = none,
  price: Amount? = none,
  fee: Amount? = none,
  release: AskedReleases = [],
  amend: AskedAmendments = [],
}

pub Change is Json

// Whether each booking that it releases is a live one, and isn't to lose more than its terms say.
pub fn Change.can_release(self, bookings: [Booking], today: Day) -> Bool {
  claim result == every asked in @release {
    any booking in bookings { booking.number == asked.booking } and every booking in bookings {
      if booking.number == asked.booking {
        booking.release is none and (asked.charge else 0) <= booking.confirmation.charge_on(today)
      }
    }
  }

  @release.all(
    asked => bookings.any(booking => booking.number == asked.booking)
      and bookings.all(
        booking => booking.number != asked.booking or asked.is_allowed(booking, today)
      )
  )
}

pub fn Change.can_amend(self, bookings: [Booking], today: Day) -> Bool {
  claim result == every asked in @amend {
    any booking in bookings { booking.number == asked.booking }
      and every other in @release { other.booking != asked.booking }
      and every booking in bookings {
        if booking.number == asked.booking {
          booking.release is none and asked.outcome(booking.confirmation, today) is not none
        }
      }
  }

  @amend.all(
    asked => bookings.any(booking => booking.number == asked.booking)
      and bookings.all(
        booking => booking.number != asked.booking or asked.is_allowed(booking, today)
      )
      and not @release.any(other => other.booking == asked.booking)
  )
}

// Whether the new lines take away the last night that a booking filled. One that never filled any
// is the planner's to release, since its supplier may yet correct it.
fn Change.strands(self, booking: Booking, old_lines: [Stay]) -> Bool {
  stay = booking.confirmation.stay
  lines = @lines else return false
  old_lines.any(line => line.overlaps(stay)) and not lines.any(line => line.overlaps(stay))
}

// What the booking's supplier keeps if the change releases it, or none if it doesn't.
pub spec fn kept(change: Change, booking: Booking, old_lines: [Stay], today: Day) -> Amount? {
  if booking.release is not none { return none }
  if any asked in change.amend { asked.booking == booking.number } { return none }

  (stay, by_terms) = (booking.confirmation.stay, booking.confirmation.charge_on(today))
  if change.release.first_where(asked => asked.booking == booking.number) is some(asked) {
    return asked.charge else by_terms
  }

  was_used = any line in old_lines { line.overlaps(stay) }
  is_used = any line in (change.lines else old_lines) { line.overlaps(stay) }
  if was_used and not is_used { by_terms } else { none }
}

// The booking as this change leaves it.
pub fn Change.applied_to(self, booking: Booking, old_lines: [Stay], today: Day) -> Booking {
  require @release.all(asked => asked.booking != booking.number or asked.is_allowed(booking, today))

  claim result.release
    == if kept(self, booking, old_lines, today) is some(charge) {
      SavedRelease { on: today, charge }
    } else {
      booking.release
    }

  claim every asked in @amend {
    if asked.booking == booking.number { result == asked.applied_to(booking, today) }
  }

  claim is_next(booking, result, today)

  // Nothing is amended unless the planner asks.
  spec is_amended = any asked in @amend { asked.booking == booking.number }
  claim is_amended or result == Booking { ..booking, release: result.release }
  claim is_amended or result.cost() <= booking.cost()
  claim is_amended
    or result == booking
    or (result.release is some(release) and release.charge <= booking.confirmation.charge_on(today))

  // Unless its supplier has agreed to less, a booking that goes loses just what its terms say.
  claim if result.release != booking.release and @release.all(asked => asked.charge is none) {
    result.loss() == booking.charge_on(today)
  }

  // A booking that some line still uses goes only if the planner names it.
  claim if not is_amended
      and not @release.any(asked => asked.booking == booking.number)
      and (@lines else old_lines).any(line => line.overlaps(booking.confirmation.stay)) {
    result == booking
  }

  if @amend.first_where(asked => asked.booking == booking.number) is some(asked) {
    return asked.applied_to(booking, today)
  }

  if @release.first_where(asked => asked.booking == booking.number) is some(asked) {
    return booking.released(today, asked.charge else booking.confirmation.charge_on(today))
  }

  if booking.is_live() and @strands(booking, old_lines) {
    booking.released(today, booking.confirmation.charge_on(today))
  } else {
    booking
  }
}

// ## What a change mustn't harm

// A change that's sent twice running is refused the second time or loses nothing more, whatever it
// asks for and however many days lie between.
pub proof fn nothing_is_lost_twice(trip: Trip, change: Change, first: Day, second: Day) {
  require trip.changed(change, first) succeeds
  require trip.changed(change, first).changed(change, second) succeeds

  spec once = trip.changed(change, first)
  spec twice = once.changed(change, second)
  claim twice.bookings.size == once.bookings.size
  claim every at in 0..once.bookings.size {
    twice.bookings[at].loss() == once.bookings[at].loss()
  } by {
    (was, now) = (trip.bookings[at], once.bookings[at])
    prove now.number == was.number
    prove every asked in change.release { asked.booking != was.number }
    if change.amend.first_where(asked => asked.booking == was.number) is some(asked) {
      prove now == asked.applied_to(was, first)
      prove twice.bookings[at] == asked.applied_to(now, second)
      prove asked.new_stay(now.confirmation.stay) == now.confirmation.stay
      prove asked.terms is some(terms) and terms.matches(now.confirmation.terms)
      prove (asked.charge else 0) == 0
    } else {
      prove twice.bookings[at] == now
    }
  }
}
