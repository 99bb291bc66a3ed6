// Values for the rules' tests.
import ./stays { Guests, Lines, Stay }
import ./terms { Confirmation, Terms }
import ./trip { Trip }
import ./units { Day }

pub fn villa(starts_on: Day, ends_on: Day, guests: Guests = 2) -> Stay {
  Stay { supplier: "Coral Isle", service: "Villa", starts_on, ends_on, guests }
}

pub fn boat(on: Day) -> Stay {
  Stay { supplier: "Dhoni Tours", service: "Boat", starts_on: on, ends_on: on + 1, guests: 2 }
}

// It's sold on day 0 for 10,000, of which 500 is the fee, with 7 days of notice.
pub fn trip_of(take lines: Lines, confirmed: [(Stay, Terms)] = []) -> Trip {
  var trip = Trip(10_000, 500, 7, lines, 0)
  for at, (stay, terms) in confirmed {
    _ = trip.confirm(Confirmation { reference: "R{at}", stay, terms }, 0)
  }

  trip
}
