// What a change would lose, and what it would leave to reconfirm.
import json { Json }
import ./coverage { LineNights, Night }
import ./dues { Installment }
import ./schedule
import ./stays { Stay }
import ./trip { Trip }
import ./units { Amount, Day }

pub data Released { booking: Int, stay: Stay, charge: Amount }
pub Released is Json

// A booking that's kept, at its whole cost, though these nights or guests are no longer wanted. The
// planner can ask its supplier to amend it, or else release it.
pub data PartlyLost { booking: Int, nights: List<Night>, cost: Amount, charge_if_released: Amount }

pub data Effects {
  loss: Amount,
  released: List<Released>,
  partly_lost: List<PartlyLost>,
  to_reconfirm: List<LineNights>,
  uncommitted: Amount,
  installments: List<Installment>,
}

pub Effects is Json

// `after` is what a change made of `before`, today.
pub fn between(before: Trip, after: Trip, today: Day) -> Effects {
  require before.bookings.size == after.bookings.size
  proved require every at, booking in before.bookings {
    booking.release is none or after.bookings[at] == booking
  }

  claim result.loss == after.lost() - before.lost()
  claim result.loss == result.released.sum(each => each.charge)
  claim result.released == released(before, after)
  claim result.partly_lost == partly_lost(before, after, today)
  claim result.to_reconfirm == coverage.to_reconfirm(before, after)
  claim result.installments == schedule.installments(after)
  claim result.uncommitted
    == after.price - after.fee - after.bookings.sum(booking => booking.cost())

  Effects {
    loss: after.lost() - before.lost(),
    released: released(before, after),
    partly_lost: partly_lost(before, after, today),
    to_reconfirm: coverage.to_reconfirm(before, after),
    uncommitted: after.uncommitted(),
    installments: schedule.installments(after),
  }
}

// The bookings that a change released, in making `after` of `before`.
pub fn released(before: Trip, after: Trip) -> List<Released> {
  require before.bookings.size == after.bookings.size
  proved require every at, booking in before.bookings {
    booking.release is none or after.bookings[at] == booking
  }

  claim result.sum(each => each.charge) == after.lost() - before.lost()

  // Each booking that goes is listed once, with what its supplier keeps.
  claim result
    == range_list(0, after.bookings.size)
      .filter(at => before.bookings[at].release is none and after.bookings[at].release is not none)
      .map(at => Released {
        booking: after.bookings[at].number,
        stay: after.bookings[at].confirmation.stay,
        charge: after.bookings[at].release?.charge else 0,
      })

  var listed = List<Released>()
  for at, booking in after.bookings {
    invariant listed.sum(each => each.charge)
      == after.bookings[..at].sum(each => each.loss())
        - before.bookings[..at].sum(each => each.loss())

    if before.bookings[at].is_live() and booking.release is some(release) {
      (stay, charge) = (booking.confirmation.stay, release.charge)
      listed.push(Released { booking: booking.number, stay, charge })
    }
  }

  listed
}

fn partly_lost(before: Trip, after: Trip, today: Day) -> List<PartlyLost> {
  // Every booking that's kept is listed if it has a night that's no longer wanted, and no other is.
  claim every booking in after.bookings {
    booking.release is not none
      or coverage.newly_surplus(before, after, booking.confirmation.stay).is_empty()
      or any each in result { each.booking == booking.number }
  }

  claim every each in result {
    not each.nights.is_empty() and any booking in after.bookings {
      booking.release is none
        and each.booking == booking.number
        and each.nights == coverage.newly_surplus(before, after, booking.confirmation.stay)
        and each.cost == booking.confirmation.terms.cost
        and each.charge_if_released == booking.confirmation.charge_on(today)
    }
  }

  after.bookings
    .filter(booking => booking.is_live())
    .map(booking => PartlyLost {
      booking: booking.number,
      nights: coverage.newly_surplus(before, after, booking.confirmation.stay),
      cost: booking.confirmation.terms.cost,
      charge_if_released: booking.confirmation.charge_on(today),
    })
    .filter(each => not each.nights.is_empty())
}
