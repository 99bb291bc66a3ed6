// Knows a confirmation that's sent again after its booking was renamed, amended or released.
import json { Json }
import ./bookings { Booking }
import ./names { Name }
import ./stays { Stay }
import ./terms { Confirmation }

// The names that one rename replaced in these bookings. Without `service`, each kept its own.
// Renames have no limit, so this is kept once for the itinerary, and not in each booking.
pub data FormerNames { supplier: Name, service: Name? = none, bookings: List<Int> }
pub FormerNames is Json { is_saved = true }

// A copy may pair any names that the booking has had with any stay and terms that it has had.
// `former` is oldest first.
pub fn is_copy(sent: Confirmation, booking: Booking, former: [FormerNames]) -> Bool {
  booking.confirmation.reference.matches(sent.reference)
    and booking.has_had_deal_of(sent)
    and has_had_names(booking, former, sent.stay)
}

pub fn has_had_names(booking: Booking, former: [FormerNames], like: Stay) -> Bool {
  stay = booking.confirmation.stay
  stay.is_same_service(like)
    or was_renamed_from(like, booking.number, former, stay.service.matches(like.service))
}

// Whether undoing the renames, latest first, ever gives the booking both of the names of `like`.
// `has_service` is whether it has that service once they've all been made.
pub spec fn undoes_to(like: Stay, number: Int, former: [FormerNames], has_service: Bool) -> Bool {
  last = former.last() else return false
  earlier = former[..former.size - 1]
  if not last.bookings.has(number) { return undoes_to(like, number, earlier, has_service) }

  had_service = if last.service is some(service) {
    service.matches(like.service)
  } else {
    has_service
  }

  (had_service and last.supplier.matches(like.supplier))
    or undoes_to(like, number, earlier, had_service)
}

fn was_renamed_from(like: Stay, number: Int, former: [FormerNames], has_service: Bool) -> Bool {
  claim result == undoes_to(like, number, former, has_service)

  var had_service = has_service
  for was in reverse former {
    if not was.bookings.has(number) { continue }
    if was.service is some(service) { had_service = service.matches(like.service) }
    if had_service and was.supplier.matches(like.supplier) { return true }
  }

  false
}
