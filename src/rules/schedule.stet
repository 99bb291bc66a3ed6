// Sets the couple's installments.
import ./dues { Installment, are_in_order, due_by, total }
import ./trip { Trip, exposure, total_never_falls }
import ./units { Amount, Day }

// What the couple has to have paid by the end of `day`: the fee and all the exposure that's within
// the days of notice, or the whole price once the trip itself is.
pub spec fn required(trip: Trip, day: Day) -> Int {
  // There's at least a day of notice, so tomorrow is always covered.
  claim every covered: Day {
    if Int(covered) <= Int(day) + 1 { trip.fee + exposure(trip, covered) <= result }
  }

  ahead = Int(day) + trip.notice_days
  if ahead >= Int(trip.starts_on()) { return trip.price }

  prove every covered: Day {
    if covered <= Day(ahead) { exposure(trip, covered) <= exposure(trip, Day(ahead)) }
  } by {
    if covered <= Day(ahead) { total_never_falls(trip, covered, Day(ahead)) }
  }

  trip.fee + exposure(trip, Day(ahead))
}

pub proof fn required_never_falls(trip: Trip, earlier: Day, later: Day) {
  require earlier <= later
  claim required(trip, earlier) <= required(trip, later)

  ahead = Int(later) + trip.notice_days
  if ahead < Int(trip.starts_on()) {
    total_never_falls(trip, Day(Int(earlier) + trip.notice_days), Day(ahead))
  }
}

pub fn required_by(trip: Trip, day: Day) -> Amount {
  claim result == required(trip, day)

  ahead = Int(day) + trip.notice_days
  if ahead >= Int(trip.starts_on()) { trip.price } else { trip.fee + trip.exposure_on(Day(ahead)) }
}

// What the couple will have paid by the end of `day`, if they keep to the installments.
pub spec fn paid_by(trip: Trip, installments: [Installment], day: Day) -> Int {
  trip.received() + due_by(installments, day)
}

// All that has fallen due by the end of `day`, whether or not it has been paid.
pub spec fn owed_by(trip: Trip, day: Day) -> Int {
  if day < trip.scheduled_on { return due_by(trip.fallen_due, day) }
  max(total(trip.fallen_due), required(trip, day))
}

// Whether `now` has the schedule that's right for a confirmation or a change made to `was` today.
// What fell due on earlier days keeps its dates, as far as it's still needed, and nothing is added
// to those days. From today on, money is due just when it's required.
pub spec fn is_rescheduled(was: Trip, now: Trip, today: Day) -> Bool {
  every day: Day {
    owed_by(now, day)
      == if day < today { min(owed_by(was, day), required(now, today)) } else { required(now, day) }
  }
}

// What's still to pay, earliest first.
pub fn installments(trip: Trip) -> List<Installment> {
  proved require trip.received() >= 0  // It's less only on a canceled trip, which has no schedule.

  // On every later day, the money due before that day covers the fee, the charges and the deposits.
  claim every day: Day {
    if day > trip.scheduled_on {
      paid_by(trip, result, day - 1) >= trip.fee + max(trip.charges_on(day), exposure(trip, day))
    }
  }

  // Nothing is collected later than it's owed, or sooner, and payments go to the earliest.
  claim every day: Day {
    paid_by(trip, result, day) == max(trip.received(), owed_by(trip, day))
  }

  claim every each in result { each.amount > 0 }

  // The couple is asked for the rest of the price, and no more.
  claim result.sum(each => each.amount) == max(trip.price - trip.received(), 0)

  dues.after_paying(planned_before(trip, none), trip.received())
}

// A couple who are behind stay behind. By any day up to today, they're asked for as much as they
// were before, unless that's more than is now required.
pub proof fn nothing_is_put_off(was: Trip, now: Trip, today: Day, day: Day) {
  require not was.is_canceled()
  require is_rescheduled(was, now, today) and now.payments == was.payments and day <= today
  claim paid_by(now, installments(now), day)
    >= min(paid_by(was, installments(was), day), required(now, today))
}

// The installments, paid or not, that are due before `end`, or all of them if there's no end.
// Whatever more was required by the day that the schedule was set is due on that day.
pub fn planned_before(trip: Trip, end: Day?) -> List<Installment> {
  claim are_in_order(result)
  claim every each in result { is_before(each.due_on, end) }
  claim every day: Day {
    if is_before(day, end) { due_by(result, day) == owed_by(trip, day) }
  }

  claim if end is none { total(result) == trip.price }

  if not is_before(trip.scheduled_on, end) {
    return trip.fallen_due.filter(each => is_before(each.due_on, end))
  }

  var planned = copy trip.fallen_due, day = trip.scheduled_on
  var owed = planned.sum(each => each.amount)
  while is_before(day, end) {
    invariant day >= trip.scheduled_on and owed == total(planned)
    invariant total(trip.fallen_due) <= owed <= owed_by(trip, day)

    // Each new installment is on a later day than all before it.
    invariant are_in_order(planned)
    invariant every each in planned { each.due_on < day and is_before(each.due_on, end) }
    invariant every earlier: Day {
      if earlier < day { due_by(planned, earlier) == owed_by(trip, earlier) }
    }

    due = required_by(trip, day)
    if due > owed {
      planned.push(Installment { due_on: day, amount: due - owed })
      owed = due
    }

    day = next_deadline(trip, day) else return planned
  }

  planned
}

fn is_before(day: Day, end: Day?) -> Bool { not (end is some(limit) and limit <= day) }

// The first day after `day` on which more may be required, or none if the whole price already is.
fn next_deadline(trip: Trip, day: Day) -> Day? {
  claim if result is some(next) { next > day and required(trip, next) >= required(trip, day) }

  claim if result is none { required(trip, day) == trip.price }
  claim every later: Day {
    if later >= day and not (result is some(next) and later >= next) {
      required(trip, later) == required(trip, day)
    }
  }

  ahead = Int(day) + trip.notice_days
  if ahead >= Int(trip.starts_on()) { return none }
  Day(Int(trip.next_rise(Day(ahead), trip.starts_on())) - trip.notice_days)
}
