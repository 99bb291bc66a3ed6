// A supplier's confirmation, and what its terms make it cost on each day.
import json { Json }
import ./names { Name }
import ./stays { Stay }
import ./units { Amount, Day }

// Part of the cost, which the planner has to pay the supplier ahead of the stay.
pub data Deposit { due_on: Day, amount: Amount }

// All that the supplier keeps, deposits included, if the booking is canceled on this day or later.
pub data Charge { from: Day, amount: Amount }

pub type Deposits = List<Deposit> where it.size <= 12, "must have at most 12 items"

pub type Charges = List<Charge>
  where it.size <= 12 and only_rise(it),
    "must be at most 12 charges, with one amount for each date, that never fall"

fn only_rise(charges: [Charge]) -> Bool {
  charges.all(a => charges.all(b => a.from > b.from or a.amount <= b.amount))
}

pub data Terms { cost: Amount, deposits: Deposits = [], charges: Charges = [] }
  where deposits.sum(deposit => deposit.amount) <= cost
      and charges.all(charge => charge.amount <= cost),
    "can't have a charge, or deposits in all, of more than the cost"

pub Terms is Json { is_saved = true }

// The order of deposits and charges makes no difference.
pub fn Terms.matches(self, other: Terms) -> Bool {
  claim result
    == (@cost == other.cost
      and is_permutation(@deposits, other.deposits)
      and is_permutation(@charges, other.charges))

  @cost == other.cost
    and has_same_items(@deposits, other.deposits)
    and has_same_items(@charges, other.charges)
}

fn has_same_items<T: Equal + Copy>(one: [T], other: [T]) -> Bool {
  (one + other).all(item => one.count(each => each == item) == other.count(each => each == item))
}

pub data Confirmation { reference: Name, stay: Stay, terms: Terms }
pub Confirmation is Json

// What the supplier keeps if this is canceled on `day`. Once the stay has begun, that's all of it.
pub fn Confirmation.charge_on(self, day: Day) -> Amount {
  claim result <= @terms.cost
  claim if day >= @stay.starts_on { result == @terms.cost }

  // Until then it's the latest charge to have begun, or nothing if none has.
  claim every charge in @terms.charges {
    if charge.from <= day { charge.amount <= result }
  }

  claim day >= @stay.starts_on
    or result == 0
    or any charge in @terms.charges { charge.from <= day and charge.amount == result }

  if day >= @stay.starts_on { return @terms.cost }

  var highest: Amount = 0
  for charge in @terms.charges {
    if charge.from <= day { highest = max(highest, charge.amount) }
  }

  highest
}

pub fn Confirmation.deposits_by(self, day: Day) -> Amount {
  claim result
    == @terms.deposits.filter(deposit => deposit.due_on <= day).sum(deposit => deposit.amount)
  claim result <= @terms.cost

  @terms.deposits.sum(deposit => if deposit.due_on <= day { deposit.amount } else { 0 })
}

// What the planner has had to pay, or would have to on canceling. A deposit counts toward the
// charge, so the two don't add up.
pub fn Confirmation.exposure_on(self, day: Day) -> Amount {
  claim @charge_on(day) <= result and @deposits_by(day) <= result and result <= @terms.cost
  claim result == @charge_on(day) or result == @deposits_by(day)

  max(@charge_on(day), @deposits_by(day))
}

// The first day after `day` on which the exposure may rise, or `limit` if that's sooner.
pub fn Confirmation.next_rise(self, day: Day, limit: Day) -> Day {
  require day < limit
  claim day < result <= limit
  claim every later: Day {
    if day <= later < result { @exposure_on(later) == @exposure_on(day) }
  }

  var next = limit
  if @stay.starts_on > day { next = min(next, @stay.starts_on) }
  for charge in @terms.charges {
    if charge.from > day { next = min(next, charge.from) }
  }

  for deposit in @terms.deposits {
    if deposit.due_on > day { next = min(next, deposit.due_on) }
  }

  next
}

pub proof fn exposure_never_falls(confirmation: Confirmation, earlier: Day, later: Day) {
  require earlier <= later
  claim confirmation.charge_on(earlier) <= confirmation.charge_on(later)
  claim confirmation.exposure_on(earlier) <= confirmation.exposure_on(later)
}
