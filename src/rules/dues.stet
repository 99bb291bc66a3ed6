// Lists of installments, and the two ends that money comes off.
import json { Json }
import ./units { Amount, Day }

pub data Installment { due_on: Day, amount: Amount }
pub Installment is Json { is_saved = true }

pub fn are_in_order(dues: [Installment]) -> Bool {
  every at in 1..dues.size { dues[at - 1].due_on < dues[at].due_on }
}

pub spec fn total(dues: [Installment]) -> Int { dues.sum(each => each.amount) }

pub spec fn due_by(dues: [Installment], day: Day) -> Int {
  dues.sum(each => if each.due_on <= day { each.amount } else { 0 })
}

// By the time that an installment is due, so are all that come before it.
proof fn earlier_are_due(dues: [Installment], at: Int) {
  require are_in_order(dues) and 0 <= at < dues.size
  claim every each in dues[..at] { each.due_on < dues[at].due_on }
  claim every day: Day {
    if day >= dues[at].due_on { due_by(dues[..at], day) == total(dues[..at]) }
  }

  if at > 0 { earlier_are_due(dues, at - 1) }
}

// What's left to pay once `received` has gone to the earliest.
pub fn after_paying(dues: [Installment], received: Amount) -> List<Installment> {
  proved require are_in_order(dues)
  claim every day: Day { due_by(result, day) == max(due_by(dues, day) - received, 0) }
  claim total(result) == max(total(dues) - received, 0)
  claim every each in result { each.amount > 0 }

  var left = List<Installment>(), unspent = received
  for at, each in dues {
    invariant unspent == max(received - total(dues[..at]), 0)
    invariant total(left) == max(total(dues[..at]) - received, 0)
    invariant every day: Day {
      due_by(left, day) == max(due_by(dues[..at], day) - received, 0)
    }

    paid = min(each.amount, unspent)
    unspent -= paid
    if paid < each.amount {
      left.push(Installment { ..each, amount: each.amount - paid })
    }
  }

  left
}

// What's left once all that's above `needed` has come off the latest.
pub fn cut_to(dues: [Installment], needed: Amount) -> List<Installment> {
  proved require are_in_order(dues)
  claim every day: Day { due_by(result, day) == min(due_by(dues, day), needed) }
  claim total(result) == min(total(dues), needed)
  claim are_in_order(result) and result.size <= dues.size
  claim every at, each in result { each.due_on == dues[at].due_on }

  var kept = List<Installment>(), room = needed
  for at, each in dues {
    invariant total(kept) == min(total(dues[..at]), needed) and room == needed - total(kept)

    // What's been kept so far is due on the same days as before, up to what's needed.
    invariant every day: Day { due_by(kept, day) == min(due_by(dues[..at], day), needed) }
    invariant kept.size == at or (room == 0 and kept.size < at)

    proof earlier_are_due(dues, at)
    if room == 0 { continue }

    amount = min(each.amount, room)
    room -= amount
    kept.push(Installment { ..each, amount })
  }

  kept
}
