// What a change would lose, and what it would leave to reconfirm.
import json { Json }
import ./amendments { AskedAmendment }
import ./bookings { Booking, is_next }
import ./coverage { BookingNights, LineNights, Night }
import ./cuts
import ./dues { Installment }
import ./schedule
import ./stays { Stay }
import ./terms { Terms }
import ./trip { Trip }
import ./units { Amount, Day }

pub data ShownRelease { booking: Int, stay: Stay, charge: Amount }
pub ShownRelease is Json

// A booking's new stay and terms, and what its supplier keeps for them.
pub data ShownAmendment { booking: Int, stay: Stay, terms: Terms, charge: Amount }
pub ShownAmendment is Json

// A booking that's kept, at its whole cost, though these nights or guests are no longer wanted. The
// planner can make the `cut`, if there is one, or ask its supplier to amend it, or release it.
pub data PartlyLost {
  booking: Int,
  nights: List<Night>,
  cost: Amount,
  charge_if_released: Amount,
  cut: AskedAmendment? = none,
  charge_if_cut: Amount? = none,
  cost_if_cut: Amount? = none,
}

pub data Effects {
  loss: Amount,
  released: List<ShownRelease>,
  amended: List<ShownAmendment>,
  partly_lost: List<PartlyLost>,
  to_reconfirm: List<LineNights>,
  uncommitted: Amount,
  installments: List<Installment>,
  // All that's confirmed and not wanted afterward, whether or not the change is the cause.
  surplus: List<BookingNights>,
}

pub Effects is Json

spec fn release_loss(was: Booking, now: Booking) -> Int {
  if was.release is none { now.release?.charge else 0 } else { 0 }
}

spec fn amendment_loss(was: Booking, now: Booking) -> Int {
  now.amendments.get(was.amendments.size)?.charge else 0
}

// What's lost never shrinks, and grows only by the charge of one release or one amendment.
pub proof fn loss_is_counted_once(was: Booking, now: Booking, today: Day) {
  require is_next(was, now, today)
  claim now.loss() == was.loss() + release_loss(was, now) + amendment_loss(was, now)
  claim now.loss() >= was.loss()
}

proof fn losses_add_up(was: [Booking], now: [Booking], today: Day, count: Int) {
  require was.size == now.size and 0 <= count <= now.size
  require every at, each in was { is_next(each, now[at], today) }
  claim now[..count].sum(each => each.loss()) - was[..count].sum(each => each.loss())
    == range_list(0, count).sum(at => release_loss(was[at], now[at]))
      + range_list(0, count).sum(at => amendment_loss(was[at], now[at]))

  if count > 0 {
    losses_add_up(was, now, today, count - 1)
    loss_is_counted_once(was[count - 1], now[count - 1], today)
  }
}

// `after` is what a change made of `before`, today.
pub fn between(before: Trip, after: Trip, today: Day) -> Effects {
  require before.bookings.size == after.bookings.size
  proved require not after.is_canceled()
  proved require every at, was in before.bookings { is_next(was, after.bookings[at], today) }

  claim result.loss == after.lost() - before.lost()
  claim result.loss
    == result.released.sum(each => each.charge) + result.amended.sum(each => each.charge)
  claim result.released == released(before, after)
  claim result.amended == amended(before, after)
  claim result.partly_lost == partly_lost(before, after, today)
  claim result.to_reconfirm == coverage.to_reconfirm(before, after)
  claim result.surplus == coverage.surplus(after)
  claim result.installments == schedule.installments(after)
  claim result.uncommitted
    == after.price - after.fee - after.bookings.sum(booking => booking.cost())

  proof losses_add_up(before.bookings, after.bookings, today, after.bookings.size)
  Effects {
    loss: after.lost() - before.lost(),
    released: released(before, after),
    amended: amended(before, after),
    partly_lost: partly_lost(before, after, today),
    to_reconfirm: coverage.to_reconfirm(before, after),
    uncommitted: after.uncommitted(),
    installments: schedule.installments(after),
    surplus: coverage.surplus(after),
  }
}

// The bookings that a change released, in making `after` of `before`.
pub fn released(before: Trip, after: Trip) -> List<ShownRelease> {
  require before.bookings.size == after.bookings.size

  claim result.sum(each => each.charge) == range_list(0, after.bookings.size)
    .sum(at => release_loss(before.bookings[at], after.bookings[at]))

  // Each booking that goes is listed once, with what its supplier keeps.
  claim result
    == range_list(0, after.bookings.size)
      .filter(at => before.bookings[at].release is none and after.bookings[at].release is not none)
      .map(at => ShownRelease {
        booking: after.bookings[at].number,
        stay: after.bookings[at].confirmation.stay,
        charge: after.bookings[at].release?.charge else 0,
      })

  var listed = List<ShownRelease>()
  for at, booking in after.bookings {
    invariant listed.sum(each => each.charge)
      == range_list(0, at).sum(seen => release_loss(before.bookings[seen], after.bookings[seen]))

    if before.bookings[at].is_live() and booking.release is some(release) {
      (stay, charge) = (booking.confirmation.stay, release.charge)
      listed.push(ShownRelease { booking: booking.number, stay, charge })
    }
  }

  listed
}

// The bookings that a change amended, in making `after` of `before`.
pub fn amended(before: Trip, after: Trip) -> List<ShownAmendment> {
  require before.bookings.size == after.bookings.size

  claim result.sum(each => each.charge) == range_list(0, after.bookings.size)
    .sum(at => amendment_loss(before.bookings[at], after.bookings[at]))

  // Each is listed once, in booking order, as it now stands and with only what it has newly lost.
  claim result
    == range_list(0, after.bookings.size)
      .filter(at => after.bookings[at].amendments.size > before.bookings[at].amendments.size)
      .map(at => ShownAmendment {
        booking: after.bookings[at].number,
        stay: after.bookings[at].confirmation.stay,
        terms: after.bookings[at].confirmation.terms,
        charge: after.bookings[at].amendments.get(before.bookings[at].amendments.size)?.charge
          else 0,
      })

  var listed = List<ShownAmendment>()
  for at, booking in after.bookings {
    invariant listed.sum(each => each.charge)
      == range_list(0, at).sum(seen => amendment_loss(before.bookings[seen], after.bookings[seen]))

    if booking.amendments.get(before.bookings[at].amendments.size) is some(added) {
      (stay, terms) = (booking.confirmation.stay, booking.confirmation.terms)
      listed.push(ShownAmendment { booking: booking.number, stay, terms, charge: added.charge })
    }
  }

  listed
}

fn partly_lost(before: Trip, after: Trip, today: Day) -> List<PartlyLost> {
  // Every booking that's kept is listed if it has a night that's no longer wanted, and no other is.
  claim every booking in after.bookings {
    booking.release is not none
      or coverage.newly_surplus(before, after, booking.confirmation.stay).is_empty()
      or any each in result { each.booking == booking.number }
  }

  claim every each in result {
    not each.nights.is_empty() and any booking in after.bookings {
      booking.release is none
        and each.booking == booking.number
        and each.nights == coverage.newly_surplus(before, after, booking.confirmation.stay)
        and each.cost == booking.confirmation.terms.cost
        and each.charge_if_released == booking.confirmation.charge_on(today)
    }
  }

  after.bookings
    .filter(booking => booking.is_live())
    .map(
      booking => PartlyLost.of(
        booking,
        coverage.newly_surplus(before, after, booking.confirmation.stay),
        after.lines,
        today,
      )
    )
    .filter(each => not each.nights.is_empty())
}

fn PartlyLost.of(booking: Booking, nights: [Night], lines: [Stay], today: Day) -> PartlyLost {
  claim result.booking == booking.number and result.nights == nights
  claim result.cost == booking.confirmation.terms.cost
  claim result.charge_if_released == booking.confirmation.charge_on(today)

  confirmed = booking.confirmation
  uncut = PartlyLost {
    booking: booking.number,
    nights,
    cost: confirmed.terms.cost,
    charge_if_released: confirmed.charge_on(today),
  }

  stay = cuts.to_fit(confirmed.stay, lines, today) else return uncut
  outcome = amendments.cut(confirmed, stay, today)
  PartlyLost {
    ..uncut,
    cut: AskedAmendment {
      booking: booking.number,
      starts_on: stay.starts_on,
      ends_on: stay.ends_on,
      guests: stay.guests,
    },
    charge_if_cut: outcome.charge,
    cost_if_cut: outcome.confirmation.terms.cost,
  }
}
