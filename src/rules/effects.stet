// What a change would lose, and what it would leave to reconfirm.
import json { Json }
import ./coverage { LineNights, Night }
import ./schedule { Installment }
import ./stays { Stay }
import ./trip { Trip }
import ./units { Amount, Day }

pub data Released { booking: Int, stay: Stay, charge: Amount }

// A booking that's kept, at its whole cost, though these nights or guests are no longer wanted. The
// planner can ask its supplier to amend it, or else release it.
pub data PartlyLost { booking: Int, nights: List<Night>, cost: Amount, charge_if_released: Amount }

pub data Effects {
  loss: Amount,
  released: List<Released>,
  partly_lost: List<PartlyLost>,
  to_reconfirm: List<LineNights>,
  uncommitted: Amount,
  installments: List<Installment>,
}

pub Effects is Json

// `after` is what a change made of `before`, today.
pub fn between(before: Trip, after: Trip, today: Day) -> Effects {
  require before.bookings.size == after.bookings.size
  claim result.loss == after.lost() - before.lost()

  var released = List<Released>(), partly_lost = List<PartlyLost>()
  for at, booking in after.bookings {
    if not before.bookings[at].is_live() { continue }

    (stay, charge) = (booking.confirmation.stay, booking.charge_on(today))
    if not booking.is_live() {
      released.push(Released { booking: booking.number, stay, charge })
      continue
    }

    nights = coverage.newly_surplus(before, after, stay)
    if not nights.is_empty() {
      partly_lost.push(PartlyLost {
        booking: booking.number,
        nights,
        cost: booking.cost(),
        charge_if_released: charge,
      })
    }
  }

  Effects {
    loss: after.lost() - before.lost(),
    released,
    partly_lost,
    to_reconfirm: coverage.to_reconfirm(before, after),
    uncommitted: after.uncommitted(),
    installments: schedule.installments(after),
  }
}
