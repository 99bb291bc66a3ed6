// What a change would lose, and what it would leave to reconfirm.
import json { Json }
import ./coverage { LineNights, Night }
import ./schedule { Installment }
import ./stays { Stay }
import ./trip { Trip }
import ./units { Amount, Day }

pub data Released { booking: Int, stay: Stay, charge: Amount }

// A booking that's kept, at its whole cost, though these nights or guests are no longer wanted. The
// planner can ask its supplier to amend it, or else release it.
pub data PartlyLost { booking: Int, nights: List<Night>, cost: Amount, charge_if_released: Amount }

pub data Effects {
  loss: Amount,
  released: List<Released>,
  partly_lost: List<PartlyLost>,
  to_reconfirm: List<LineNights>,
  uncommitted: Amount,
  installments: List<Installment>,
}

pub Effects is Json

// `after` is what a change made of `before`, today.
pub fn between(before: Trip, after: Trip, today: Day) -> Effects {
  require before.bookings.size == after.bookings.size
  proved require every at, booking in before.bookings {
    booking.release is none or after.bookings[at] == booking
  }

  claim result.loss == after.lost() - before.lost()
  claim result.loss == result.released.sum(each => each.charge)
  claim result.to_reconfirm == coverage.to_reconfirm(before, after)
  claim result.installments == schedule.installments(after)
  claim result.uncommitted
    == after.price - after.fee - after.bookings.sum(booking => booking.cost())

  // Each booking that goes is listed once, with what its supplier keeps.
  claim result.released
    == range_list(0, after.bookings.size)
      .filter(at => before.bookings[at].release is none and after.bookings[at].release is not none)
      .map(at => Released {
        booking: after.bookings[at].number,
        stay: after.bookings[at].confirmation.stay,
        charge: after.bookings[at].loss(),
      })

  var released = List<Released>(), partly_lost = List<PartlyLost>()
  for at, booking in after.bookings {
    invariant released.sum(each => each.charge)
      == after.bookings[..at].sum(each => each.loss())
        - before.bookings[..at].sum(each => each.loss())

    if not before.bookings[at].is_live() { continue }

    (stay, charge) = (booking.confirmation.stay, booking.charge_on(today))
    if not booking.is_live() {
      released.push(Released { booking: booking.number, stay, charge })
      continue
    }

    nights = coverage.newly_surplus(before, after, stay)
    if not nights.is_empty() {
      partly_lost.push(PartlyLost {
        booking: booking.number,
        nights,
        cost: booking.cost(),
        charge_if_released: charge,
      })
    }
  }

  Effects {
    loss: after.lost() - before.lost(),
    released,
    partly_lost,
    to_reconfirm: coverage.to_reconfirm(before, after),
    uncommitted: after.uncommitted(),
    installments: schedule.installments(after),
  }
}
