// Why a rule can refuse a request. src/refusals.stet has what the caller is told.

pub type Refusal =
  | over_price
  | repeated_confirmation
  | too_many_confirmations
  | repeated_payment
  | too_many_payments
  | balance_out_of_range
  | bad_release
  | bad_amendment
  | too_many_amendments
  | loss_not_accepted
  | no_such_name
  | overlapping_lines
  | charges_not_accepted
  | trip_over
  | canceled
