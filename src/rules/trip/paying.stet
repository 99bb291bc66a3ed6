// Recording money that has come from the couple, or gone back.
part of trip

// Money that has arrived is recorded even if it's more than the price, or the trip is canceled.
pub fn Trip.receive(edit self, take payment: Payment) {
  spec balance = (old self).received() + (old payment).amount
  spec came_in = (old @payments).sum(earlier => max(earlier.amount, 0))
  claim fails
    == ((old @payments).any(earlier => earlier.reference.matches(payment.reference))
      or (old @payments).size >= max_payments
      or not (-max_amount <= balance <= max_amount)
      or balance < if (old self).is_canceled() { -came_in } else { 0 })

  // Once a trip is canceled, any payment that came in can be recorded as bounced, whatever has been
  // sent back of the money that was there.
  claim if (old self).is_canceled()
      and (old self).received() >= 0
      and (old @payments).any(earlier => earlier.amount > 0 and earlier.amount == -payment.amount) {
    never fails Refusal.balance_out_of_range
  }

  claim if fails { self == old self }
  claim if succeeds {
    self == Trip { ..old self, payments: old @payments + [payment] }
  }

  if @payments.any(earlier => earlier.is_repeated_by(payment)) { fail Refusal.repeated_payment }
  if @payments.size >= max_payments { fail Refusal.too_many_payments }
  if not (lowest_balance(@payments, @is_canceled()) <= @received() + payment.amount <= max_amount) {
    fail Refusal.balance_out_of_range
  }

  @payments.push(payment)
}
