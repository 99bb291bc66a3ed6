// A booking is a confirmation that an itinerary has recorded.
//
// A release or an amendment has three types. The planner sends the Asked one, the booking keeps the
// Saved one, and a preview or a change's reply lists the Shown one.
import json { Json }
import ./stays { Stay, has_same_places }
import ./terms { Confirmation, Terms }
import ./units { Amount, Day }

// The day that a booking was canceled, and what its supplier kept.
pub data SavedRelease { on: Day, charge: Amount }

pub data Replaced { stay: Stay, terms: Terms }

// The day that a booking got another stay or terms, what its supplier kept for that, and what it
// had until then.
pub data SavedAmendment { on: Day, charge: Amount, was: Replaced }
pub SavedAmendment is Json { is_saved = true }

// The limit is for a whole itinerary, so no one booking has more.
pub const max_amendments = 200
pub type SavedAmendments = List<SavedAmendment> where it.size <= max_amendments

// An itinerary's bookings are numbered from 1, in the order that they were recorded.
pub data Booking {
  number: Int,
  confirmation: Confirmation,        // as it now stands
  amendments: SavedAmendments = [],  // oldest first
  release: SavedRelease? = none,
}

pub Booking is Json

pub spec fn are_numbered(bookings: [Booking]) -> Bool {
  every at, booking in bookings { booking.number == at + 1 }
}

pub fn Booking.is_live(self) -> Bool { @release is none }

pub fn Booking.released(self, on: Day, charge: Amount) -> Booking {
  Booking { ..self, release: SavedRelease { on, charge } }
}

pub fn Booking.amendment_charges(self) -> Int {
  claim result == @amendments.sum(each => each.charge) and result >= 0

  @amendments.sum(each => each.charge)
}

// What has been lost on it for good.
pub fn Booking.loss(self) -> Int { @amendment_charges() + (@release?.charge else 0) }

// What this comes to in the end.
pub fn Booking.cost(self) -> Int {
  @amendment_charges() + (@release?.charge else @confirmation.terms.cost)
}

// All that its supplier will have kept, if it's canceled on `day` or has been already.
pub fn Booking.charge_on(self, day: Day) -> Int {
  claim result - @amendment_charges()
    == if @release is some(release) { release.charge } else { @confirmation.charge_on(day) }
  claim result <= @exposure_on(day)

  @amendment_charges() + (@release?.charge else @confirmation.charge_on(day))
}

pub fn Booking.exposure_on(self, day: Day) -> Int {
  claim result - @amendment_charges()
    == if @release is some(release) { release.charge } else { @confirmation.exposure_on(day) }
  claim if @release is none {
    result >= @amendment_charges() + @confirmation.deposits_by(day)
  }

  claim result <= @cost()

  @amendment_charges() + (@release?.charge else @confirmation.exposure_on(day))
}

// ## What a request may do to a booking

// Whether a booking is as it was, or has been released today for no more than its terms charge.
pub spec fn is_kept_or_released(was: Booking, now: Booking, today: Day) -> Bool {
  now == was
    or (was.release is none
      and now.number == was.number
      and now.confirmation == was.confirmation
      and now.amendments == was.amendments
      and now.release is some(release)
      and release.on == today
      and release.charge <= was.confirmation.charge_on(today))
}

// Whether a live booking has had one amendment today, which has the stay and the terms that it
// replaced. Its earlier amendments, number, reference, supplier and service are as they were.
pub spec fn is_amended(was: Booking, now: Booking, today: Day) -> Bool {
  (before, after, count) = (was.confirmation, now.confirmation, was.amendments.size)
  was.release is none
    and now.release is none
    and now.number == was.number
    and after.reference == before.reference
    and after.stay.supplier == before.stay.supplier
    and after.stay.service == before.stay.service
    and now.amendments.size == count + 1
    and now.amendments[..count] == was.amendments
    and now.amendments[count].on == today
    and now.amendments[count].was == Replaced { stay: before.stay, terms: before.terms }
}

pub spec fn is_next(was: Booking, now: Booking, today: Day) -> Bool {
  is_kept_or_released(was, now, today) or is_amended(was, now, today)
}

// Whether a booking is as it was, or is live and differs only in its stay's supplier and service.
pub spec fn is_kept_or_renamed(was: Booking, now: Booking) -> Bool {
  now == was
    or (was.release is none
      and now.release is none
      and now.number == was.number
      and now.amendments == was.amendments
      and now.confirmation.reference == was.confirmation.reference
      and now.confirmation.terms == was.confirmation.terms
      and has_same_places(was.confirmation.stay, now.confirmation.stay))
}
