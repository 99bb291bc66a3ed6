// All that the rules need to know of one itinerary.
import ./stays { Lines }
import ./units { Amount }

// The price includes the fee, which is what the planner keeps if the couple cancels.
pub type Trip { pub readonly price: Amount, pub readonly fee: Amount, pub readonly lines: Lines }
  claim @fee <= @price

pub type Refusal = over_price

pub fn Trip.new(price: Amount, fee: Amount, take lines: Lines) -> Trip {
  claim fails == (fee > price)

  if fee > price { fail Refusal.over_price }
  Trip { price, fee, lines }
}
