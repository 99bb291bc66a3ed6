// Values for the rules' tests.
import ./bookings { Booking }
import ./coverage { Night }
import ./names { Name }
import ./stays { Guests, SavedLines, Stay }
import ./terms { Charge, Confirmation, Terms }
import ./trip { SavedTrip, Trip }
import ./units { Day }

pub fn named(text: Str) -> Name { Name.read(text) else panic("not a name") }

pub fn villa(starts_on: Day, ends_on: Day, guests: Guests = 2) -> Stay {
  Stay { supplier: named("Coral Isle"), service: named("Villa"), starts_on, ends_on, guests }
}

pub fn boat(on: Day) -> Stay {
  Stay {
    supplier: named("Dhoni Tours"),
    service: named("Boat"),
    starts_on: on,
    ends_on: on + 1,
    guests: 2,
  }
}

pub const rising = Terms { cost: 2000, charges: [Charge { from: 50, amount: 300 }] }

// It's restored, so its lines may share a night, and its bookings may clash, as saved ones can.
pub fn saved_trip(take lines: SavedLines, take bookings: List<Booking> = []) -> Trip {
  Trip.restore(SavedTrip {
    price: 10_000,
    fee: 500,
    notice_days: 7,
    scheduled_on: 0,
    fallen_due: [],
    lines,
    bookings,
    payments: [],
    canceled_on: none,
    former_names: [],
  })
}

// The same trip, with each of these confirmed on day 0.
pub fn trip_of(take lines: SavedLines, confirmed: [(Stay, Terms)] = []) -> Trip {
  var trip = saved_trip(lines)
  for at, (stay, terms) in confirmed {
    _ = trip.confirm(Confirmation { reference: named("R{at}"), stay, terms }, 0)
  }

  trip
}

// Each night, with its number of guests.
pub fn pairs(nights: [Night]) -> List<(Int, Int)> {
  nights.map(each => (Int(each.night), each.guests))
}
