// Whether a confirmation would count twice. There are two rules:
//
// - A clash is two live bookings with one reference for the same night of a service. No
//   confirmation, amendment or rename may bring one about.
// - A copy is a confirmation that's sent again, even after its booking was renamed, amended or
//   released. Only a new confirmation is refused as one.
import json { Json }
import ./bookings { Booking }
import ./names { Name }
import ./stays { Stay, has_same_places }
import ./terms { Confirmation, Terms }

pub fn is_repeat(sent: Confirmation, booking: Booking, former: [FormerNames]) -> Bool {
  clashes_with(sent, booking) or is_copy(sent, booking, former)
}

// ## Clashes

// One reference may be used for several stays, but not twice for one night of a service.
fn clashes_with(sent: Confirmation, booking: Booking) -> Bool {
  booking.is_live()
    and booking.confirmation.stay.overlaps(sent.stay)
    and booking.confirmation.reference.matches(sent.reference)
}

pub fn has_new_clash(was: [Booking], now: [Booking]) -> Bool {
  require was.size == now.size
  claim result == not adds_no_clash(was, now)

  any later in 0..now.size {
    any earlier in 0..later {
      bookings_clash(now[later], now[earlier]) and not bookings_clash(was[later], was[earlier])
    }
  }
}

fn bookings_clash(one: Booking, other: Booking) -> Bool {
  one.is_live() and clashes_with(one.confirmation, other)
}

// Whether both are live, and have one reference for the same night of a service.
spec fn is_clash(a: Booking, b: Booking) -> Bool {
  a.release is none
    and b.release is none
    and a.confirmation.reference.matches(b.confirmation.reference)
    and a.confirmation.stay.overlaps(b.confirmation.stay)
}

// Whether any two bookings that clash `now` did so before. Two can, if they were saved when their
// names counted as different.
pub spec fn adds_no_clash(was: [Booking], now: [Booking]) -> Bool {
  every later in 0..now.size {
    every earlier in 0..later {
      not is_clash(now[earlier], now[later])
        or (later < was.size and is_clash(was[earlier], was[later]))
    }
  }
}

// ## Copies

// The names that one rename replaced in these bookings. Without `service`, each kept its own.
// Renames have no limit, so this is kept once for the itinerary, and not in each booking.
pub data FormerNames { supplier: Name, service: Name? = none, bookings: List<Int> }
pub FormerNames is Json { is_saved = true }

// A copy may pair any names that the booking has had with any places and terms that it has had.
// `former` is oldest first.
pub fn is_copy(sent: Confirmation, booking: Booking, former: [FormerNames]) -> Bool {
  booking.confirmation.reference.matches(sent.reference)
    and has_had_places_and_terms(booking, sent)
    and has_had_names(booking, former, sent.stay)
}

// Whether the booking has, or once had together, the dates, guests and terms of `sent`.
fn has_had_places_and_terms(booking: Booking, sent: Confirmation) -> Bool {
  has_places_and_terms(sent, booking.confirmation.stay, booking.confirmation.terms)
    or booking.amendments.any(each => has_places_and_terms(sent, each.was.stay, each.was.terms))
}

// Whether it has those dates, guests and terms, whatever its names.
pub fn has_places_and_terms(confirmation: Confirmation, stay: Stay, terms: Terms) -> Bool {
  has_same_places(confirmation.stay, stay) and confirmation.terms.matches(terms)
}

// Whether the booking has, or once had together, the supplier and the service of `like`.
pub fn has_had_names(booking: Booking, former: [FormerNames], like: Stay) -> Bool {
  booking.confirmation.stay.is_same_service(like) or was_renamed_from(booking, former, like)
}

// Undoes the booking's renames, latest first. One that named no service left it as it was, so the
// walk starts from the service that the booking has now.
fn was_renamed_from(booking: Booking, former: [FormerNames], like: Stay) -> Bool {
  spec has_service = booking.confirmation.stay.service.matches(like.service)
  claim result == undoes_to(like, booking.number, former, has_service)

  var had_service = booking.confirmation.stay.service.matches(like.service)
  for was in reverse former {
    if not was.bookings.has(booking.number) { continue }
    if was.service is some(service) { had_service = service.matches(like.service) }
    if had_service and was.supplier.matches(like.supplier) { return true }
  }

  false
}

// Whether undoing the renames, latest first, ever gives the booking both of the names of `like`.
// `has_service` is whether it has that service once they've all been made.
pub spec fn undoes_to(like: Stay, number: Int, former: [FormerNames], has_service: Bool) -> Bool {
  last = former.last() else return false
  earlier = former[..former.size - 1]
  if not last.bookings.has(number) { return undoes_to(like, number, earlier, has_service) }

  had_service = if last.service is some(service) {
    service.matches(like.service)
  } else {
    has_service
  }

  (had_service and last.supplier.matches(like.supplier))
    or undoes_to(like, number, earlier, had_service)
}
