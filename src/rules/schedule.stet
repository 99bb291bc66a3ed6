// Sets the couple's installments.
import ./trip { Trip, exposure, total_never_falls }
import ./units { Amount, Day }

pub data Installment { due_on: Day, amount: Amount }

// What the couple has to have paid by the end of `day`: the fee and all the exposure that's within
// the days of notice, or the whole price once the trip itself is.
pub spec fn required(trip: Trip, day: Day) -> Int {
  // There's at least a day of notice, so tomorrow is always covered.
  claim every covered: Day {
    if Int(covered) <= Int(day) + 1 { trip.fee + exposure(trip, covered) <= result }
  }

  ahead = Int(day) + trip.notice_days
  if ahead >= Int(trip.starts_on()) { return trip.price }

  prove every covered: Day {
    if covered <= Day(ahead) { exposure(trip, covered) <= exposure(trip, Day(ahead)) }
  } by {
    if covered <= Day(ahead) { total_never_falls(trip, covered, Day(ahead)) }
  }

  trip.fee + exposure(trip, Day(ahead))
}

fn required_by(trip: Trip, day: Day) -> Amount {
  claim result == required(trip, day)

  ahead = Int(day) + trip.notice_days
  if ahead >= Int(trip.starts_on()) { trip.price } else { trip.fee + trip.exposure_on(Day(ahead)) }
}

// What the couple will have paid by the end of `day`, if they keep to the installments.
pub spec fn paid_by(trip: Trip, installments: [Installment], day: Day) -> Int {
  trip.received() + installments.sum(each => if each.due_on <= day { each.amount } else { 0 })
}

// All that has fallen due by the end of `day`, whether or not it has been paid.
pub spec fn owed_by(trip: Trip, day: Day) -> Int {
  if day < trip.scheduled_on { 0 } else { required(trip, day) }
}

// Whether `now` has the schedule that's right for a confirmation or a change made to `was` today.
// What fell due on earlier days keeps its dates, as far as it's still needed, and nothing is added
// to those days. From today on, money is due just when it's required.
pub spec fn is_rescheduled(was: Trip, now: Trip, today: Day) -> Bool {
  every day: Day {
    owed_by(now, day)
      == if day < today { min(owed_by(was, day), required(now, today)) } else { required(now, day) }
  }
}

// What's still to pay, earliest first. Whatever should have been paid before the schedule was set
// is due on that day.
pub fn installments(trip: Trip) -> List<Installment> {
  // On every later day, the money due before that day covers the fee, the charges and the deposits.
  claim every day: Day {
    if day > trip.scheduled_on {
      paid_by(trip, result, day - 1) >= trip.fee + max(trip.charges_on(day), exposure(trip, day))
    }
  }

  // Nothing is collected later than it's owed, or sooner, and payments go to the earliest.
  claim every day: Day {
    paid_by(trip, result, day) == max(trip.received(), owed_by(trip, day))
  }

  claim every each in result { each.amount > 0 and each.due_on >= trip.scheduled_on }

  // The couple is asked for the rest of the price, and no more.
  claim result.sum(each => each.amount) == max(trip.price - trip.received(), 0)

  var planned = List<Installment>(), collected = trip.received(), day = trip.scheduled_on
  loop {
    invariant day >= trip.scheduled_on
    invariant collected == trip.received() + planned.sum(each => each.amount)
    invariant collected <= max(trip.received(), required(trip, day))
    invariant every each in planned { each.amount > 0 and trip.scheduled_on <= each.due_on < day }
    invariant every earlier: Day {
      if trip.scheduled_on <= earlier < day {
        paid_by(trip, planned, earlier) == max(trip.received(), required(trip, earlier))
      }
    }

    due = required_by(trip, day)
    if due > collected {
      planned.push(Installment { due_on: day, amount: due - collected })
      collected = due
    }

    day = next_deadline(trip, day) else return planned
  }
}

// The first day after `day` on which more may be required, or none if the whole price already is.
fn next_deadline(trip: Trip, day: Day) -> Day? {
  claim if result is some(next) { next > day and required(trip, next) >= required(trip, day) }

  claim if result is none { required(trip, day) == trip.price }
  claim every later: Day {
    if later >= day and not (result is some(next) and later >= next) {
      required(trip, later) == required(trip, day)
    }
  }

  ahead = Int(day) + trip.notice_days
  if ahead >= Int(trip.starts_on()) { return none }
  Day(Int(trip.next_rise(Day(ahead), trip.starts_on())) - trip.notice_days)
}
