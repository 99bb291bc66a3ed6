// Divides the money received when a couple cancels.
import json { Json }
import ./trip { Trip }
import ./units { Amount, Day, SignedAmount }

pub data Settlement {
  received: SignedAmount,
  supplier_charges: Amount,
  fee: Amount,
  // If it's negative, the couple has to return it.
  refund: SignedAmount,
  // What the money received didn't stretch to.
  unpaid_charges: Amount,
  unpaid_fee: Amount,
}

pub Settlement is Json

// Suppliers are paid first, and then the planner. For a trip that's already canceled, the day makes
// no difference, but a later payment does.
pub fn on(trip: Trip, day: Day) -> Settlement {
  claim result.received == trip.payments.sum(payment => payment.amount)
  claim result.supplier_charges + result.fee + result.refund == result.received

  // Nobody gets more than they're owed, and nothing that's owed goes unreported.
  claim result.supplier_charges + result.unpaid_charges == trip.charges_on(day)
  claim result.fee + result.unpaid_fee == trip.fee

  // Nobody is paid while someone ahead of them is short.
  claim if result.unpaid_charges > 0 { result.fee == 0 and result.refund <= 0 }
  claim if result.unpaid_fee > 0 { result.refund <= 0 }

  // The couple returns just what they've had beyond what they paid, and none of that is shown as
  // paid to anyone.
  claim min(result.refund, 0) == min(result.received, 0)
  claim if result.received < 0 { result.supplier_charges == 0 and result.fee == 0 }

  (received, charges) = (trip.received(), trip.charges_on(day))
  in_hand = max(received, 0)
  supplier_charges = min(charges, in_hand)
  fee = min(trip.fee, in_hand - supplier_charges)
  Settlement {
    received,
    supplier_charges,
    fee,
    refund: received - supplier_charges - fee,
    unpaid_charges: charges - supplier_charges,
    unpaid_fee: trip.fee - fee,
  }
}
