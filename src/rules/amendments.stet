// An amendment that a planner asks for, and what it does to its booking.
import ./bookings { Booking, Replaced, SavedAmendment, is_amended, max_amendments }
import ./cuts { Share, places }
import ./repeats { has_places_and_terms }
import ./stays { Guests, Stay }
import ./terms { Confirmation, Terms }
import ./units { Amount, Day }

// With `terms`, the supplier has agreed to it. Without them it's a cut. Its dates have a stay's
// limits. A message has to be written in its `where`, so a scene checks that these match a stay's.
pub data AskedAmendment {
  booking: Int,
  starts_on: Day,
  ends_on: Day,
  guests: Guests,
  terms: Terms? = none,
  charge: Amount? = none,
}
  where stays.has_allowed_length(starts_on, ends_on), "must end 1 to 180 days after it starts",
    stays.has_allowed_start(starts_on), "can't start before the year 1"

pub fn AskedAmendment.new_stay(self, was: Stay) -> Stay {
  Stay { ..was, starts_on: @starts_on, ends_on: @ends_on, guests: @guests }
}

// A confirmation as it's amended, and what its supplier keeps for that.
pub data Outcome { confirmation: Confirmation, charge: Amount }

// What cutting `was` to `stay` comes to, unless its supplier agrees to keep less.
pub fn cut(was: Confirmation, stay: Stay, today: Day) -> Outcome {
  require cuts.is_allowed(was.stay, stay, today)

  spec kept = Share { kept: places(stay), before: places(was.stay) }
  claim result.confirmation == Confirmation { ..was, stay, terms: kept.of_terms(was.terms) }
  claim result.charge == was.charge_on(today) - kept.of_amount(was.charge_on(today))

  // Canceling today would cost what it did, and the booking comes to no more in all.
  claim result.charge + result.confirmation.charge_on(today) == was.charge_on(today)
  claim result.charge + result.confirmation.terms.cost <= was.terms.cost

  (share, charge) = (Share { kept: places(stay), before: places(was.stay) }, was.charge_on(today))
  proof cuts.shares_keep_order(share, charge, was.terms.cost)

  Outcome {
    confirmation: Confirmation { ..was, stay, terms: share.of_terms(was.terms) },
    charge: charge - share.of_amount(charge),
  }
}

// It's none for a cut, or a cut's charge, that isn't allowed. It's none too for a charge that comes
// with the stay and terms that the booking has already, as when an amendment is sent twice.
pub fn AskedAmendment.outcome(self, was: Confirmation, today: Day) -> Outcome? {
  spec asked = @new_stay(was.stay)
  claim (result is not none)
    == if @terms is some(terms) {
      (@charge else 0) == 0 or asked != was.stay or not terms.matches(was.terms)
    } else {
      cuts.is_allowed(was.stay, asked, today) and (@charge else 0) <= cut(was, asked, today).charge
    }

  claim if result is some(made) {
    made.confirmation == Confirmation {
      ..was,
      stay: asked,
      terms: @terms else cut(was, asked, today).confirmation.terms,
    }
      and made.charge
        == (@charge else if @terms is none { cut(was, asked, today).charge } else { 0 })
  }

  stay = @new_stay(was.stay)
  if @terms is some(terms) {
    charge = @charge else 0
    if charge > 0 and has_places_and_terms(was, stay, terms) { return none }
    return Outcome { confirmation: Confirmation { ..was, stay, terms }, charge }
  }

  if not cuts.is_allowed(was.stay, stay, today) { return none }

  by_terms = cut(was, stay, today)
  charge = @charge else by_terms.charge
  if charge > by_terms.charge { return none }
  Outcome { ..by_terms, charge }
}

pub fn AskedAmendment.is_allowed(self, booking: Booking, today: Day) -> Bool {
  booking.is_live() and @outcome(booking.confirmation, today) is not none
}

pub fn AskedAmendment.applied_to(self, booking: Booking, today: Day) -> Booking {
  require @is_allowed(booking, today) and booking.amendments.size < max_amendments

  claim is_amended(booking, result, today)
  claim result.confirmation.stay.starts_on == @starts_on
    and result.confirmation.stay.ends_on == @ends_on
    and result.confirmation.stay.guests == @guests
  claim @outcome(booking.confirmation, today) is some(made)
    and result.confirmation == made.confirmation
    and result.loss() == booking.loss() + made.charge

  // A cut never raises what a booking comes to, and by itself doesn't alter what canceling costs.
  claim if @terms is none { result.cost() <= booking.cost() }
  claim if @terms is none and @charge is none {
    result.charge_on(today) == booking.charge_on(today)
  }

  outcome = @outcome(booking.confirmation, today) else panic("it's allowed")
  was = Replaced { stay: booking.confirmation.stay, terms: booking.confirmation.terms }
  Booking {
    ..booking,
    confirmation: outcome.confirmation,
    amendments: booking.amendments + [SavedAmendment { on: today, charge: outcome.charge, was }],
  }
}
