// What a caller is told when a rule refuses their request.
import error
import ./rules/refusal_reasons { Refusal }

pub fn explain(refusal: Refusal) -> error.Error {
  match refusal {
    :over_price => error.conflict(
      "The fee and the bookings would come to more than the price.",
      code: "over_price",
    )
    :repeated_confirmation => error.conflict(
      "That reference is already recorded for some of those nights, or a booking has had that very stay and those terms under it.",
      code: "repeated_confirmation",
    )
    :too_many_confirmations => error.conflict(
      "The itinerary has as many confirmations as it can hold.",
      code: "too_many_confirmations",
    )
    :repeated_payment =>
      error.conflict("A payment with that reference is already recorded.", code: "repeated_payment")
    :too_many_payments => error.conflict(
      "The itinerary has as many payments as it can hold.",
      code: "too_many_payments",
    )
    :balance_out_of_range => error.conflict(
      "The money received would be beyond the largest amount, or below zero. Once an itinerary is canceled, it can be below zero by as much as has come in.",
      code: "balance_out_of_range",
    )
    :bad_release => error.conflict(
      "Only a live booking can be released, for no more than its terms charge today.",
      code: "bad_release",
    )
    :bad_amendment => error.conflict(
      "Only a live booking that isn't being released can be amended. With terms and a charge, it has to get other dates, guests or terms. A cut has to give up a place, add none, keep a first night that has come, and lose no more than its terms say.",
      code: "bad_amendment",
    )
    :too_many_amendments => error.conflict(
      "The itinerary would have more amendments than it can hold.",
      code: "too_many_amendments",
    )
    :loss_not_accepted => error.conflict(
      "The change's loss isn't accepted_loss. Preview it again.",
      code: "loss_not_accepted",
    )
    :no_such_name => error.conflict("No line or live booking has that name.", code: "no_such_name")
    :overlapping_lines => error.conflict(
      "Two lines would have the same night of the same service.",
      code: "overlapping_lines",
    )
    :charges_not_accepted => error.conflict(
      "Today's charges aren't accepted_charges. Get a new quote.",
      code: "charges_not_accepted",
    )
    :trip_over => error.conflict("A trip can't be canceled once it's over.", code: "trip_over")
    :canceled => error.conflict("The itinerary has been canceled.", code: "canceled")
  }
}
