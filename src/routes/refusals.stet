// What a caller is told when a rule refuses their request.
import error
import ../rules/trip { Refusal }

pub fn explain(refusal: Refusal) -> error.Error {
  match refusal {
    :over_price => error.conflict("The price doesn't cover the fee.", code: "over_price")
  }
}
