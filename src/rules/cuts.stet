// Giving part of a stay back, on the terms that it already has.
import ./stays { Stay }
import ./terms { Charge, Deposit, Terms }
import ./units { Amount, Day }

// A place is one guest for one night.
pub type Places = Int where 1 <= it <= 180_000

pub fn places(stay: Stay) -> Places { (Int(stay.ends_on) - Int(stay.starts_on)) * stay.guests }

// A cut gives up a place, adds no night or guest, and doesn't move a first night that has come.
pub fn is_allowed(was: Stay, now: Stay, today: Day) -> Bool {
  places(now) < places(was)
    and was.starts_on <= now.starts_on
    and now.ends_on <= was.ends_on
    and now.guests <= was.guests
    and (today < was.starts_on or now.starts_on == was.starts_on)
}

// The part of a stay that a cut keeps.
pub data Share { kept: Places, before: Places } where kept <= before

pub fn Share.of_amount(self, amount: Amount) -> Amount {
  claim result * @before <= amount * @kept < (result + 1) * @before
  claim result <= amount

  amount * @kept / @before
}

// A larger amount keeps at least as much, and gives up at least as much, despite the rounding.
pub proof fn shares_keep_order(share: Share, less: Amount, more: Amount) {
  claim if less <= more { share.of_amount(less) <= share.of_amount(more) }
  claim if less <= more { less - share.of_amount(less) <= more - share.of_amount(more) }
}

pub fn Share.of_terms(self, terms: Terms) -> Terms {
  claim result.cost == @of_amount(terms.cost)
  claim result.deposits.size == terms.deposits.size and result.charges.size == terms.charges.size
  claim every at, was in terms.deposits {
    result.deposits[at].due_on == was.due_on
      and result.deposits[at].amount == @of_amount(was.amount)
  }

  claim every at, was in terms.charges {
    result.charges[at].from == was.from and result.charges[at].amount == @of_amount(was.amount)
  }

  Terms {
    cost: @of_amount(terms.cost),
    deposits: terms.deposits.map(each => Deposit { ..each, amount: @of_amount(each.amount) }),
    charges: terms.charges.map(each => Charge { ..each, amount: @of_amount(each.amount) }),
  }
}

// The stay cut down to what the lines want of it, if that's an allowed cut.
pub fn to_fit(stay: Stay, lines: [Stay], today: Day) -> Stay? {
  claim if result is some(cut) { is_allowed(stay, cut, today) }

  // It gives up no place that a line wants.
  claim if result is some(cut) {
    every line in lines {
      if line.overlaps(stay) {
        cut.starts_on <= max(line.starts_on, stay.starts_on)
          and cut.ends_on >= min(line.ends_on, stay.ends_on)
          and cut.guests >= min(line.guests, stay.guests)
      }
    }
  }

  wanting = lines.filter(line => line.overlaps(stay))
  first = try wanting.min_by(line => line.starts_on)
  last = try wanting.max_by(line => line.ends_on)
  largest = try wanting.max_by(line => line.guests)
  cut = Stay {
    ..stay,
    starts_on: if today < stay.starts_on {
      max(first.starts_on, stay.starts_on)
    } else {
      stay.starts_on
    },
    ends_on: min(last.ends_on, stay.ends_on),
    guests: min(largest.guests, stay.guests),
  }

  if is_allowed(stay, cut, today) { cut } else { none }
}
