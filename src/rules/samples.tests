// Values for the rules' tests.
import ./coverage { Night }
import ./names { Name }
import ./stays { Guests, SavedLines, Stay }
import ./terms { Charge, Confirmation, Terms }
import ./trip { Trip }
import ./units { Day }

pub fn named(text: Str) -> Name { Name.read(text) else panic("not a name") }

pub fn villa(starts_on: Day, ends_on: Day, guests: Guests = 2) -> Stay {
  Stay { supplier: named("Coral Isle"), service: named("Villa"), starts_on, ends_on, guests }
}

pub fn boat(on: Day) -> Stay {
  Stay {
    supplier: named("Dhoni Tours"),
    service: named("Boat"),
    starts_on: on,
    ends_on: on + 1,
    guests: 2,
  }
}

pub const rising = Terms { cost: 2000, charges: [Charge { from: 50, amount: 300 }] }

// It's sold on day 0 for 10,000, of which 500 is the fee, with 7 days of notice. Its lines may
// share a night, as saved ones can.
pub fn trip_of(take lines: SavedLines, confirmed: [(Stay, Terms)] = []) -> Trip {
  var trip = Trip.restore(10_000, 500, 7, 0, [], lines, [], [], none, [])
  for at, (stay, terms) in confirmed {
    _ = trip.confirm(Confirmation { reference: named("R{at}"), stay, terms }, 0)
  }

  trip
}

// Each night, with its number of guests.
pub fn pairs(nights: [Night]) -> List<(Int, Int)> {
  nights.map(each => (Int(each.night), each.guests))
}
