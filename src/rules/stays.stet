// A stay is what a line of an itinerary asks of a supplier, and what a confirmation promises.
import json { Json }
import sql { Row }
import ./names { Name }
import ./units { Day }

pub type Guests = Int where 1 <= it <= 1000

// Postgres has no year 0. The limit isn't on Day, since saved terms are JSON, and may name that
// year.
const earliest_night = Day(-719_162)

expect "{earliest_night}" == "0001-01-01"

pub fn has_allowed_start(starts_on: Day) -> Bool { starts_on >= earliest_night }

const max_nights = 180

pub fn has_allowed_length(starts_on: Day, ends_on: Day) -> Bool {
  1 <= Int(ends_on) - Int(starts_on) <= max_nights
}

// Its nights run from `starts_on` up to the one before `ends_on`. A boat or a guide for one day
// counts as one night, and so ends on the next day.
pub data Stay { supplier: Name, service: Name, starts_on: Day, ends_on: Day, guests: Guests }
  where has_allowed_length(starts_on, ends_on), "must end 1 to 180 days after it starts",
    has_allowed_start(starts_on), "can't start before the year 1"

pub Stay is Json
pub Stay is Row

pub fn Stay.has_night(self, night: Day) -> Bool { @starts_on <= night < @ends_on }

pub fn Stay.is_same_service(self, other: Stay) -> Bool {
  @supplier.matches(other.supplier) and @service.matches(other.service)
}

// Whether both have some night of the same service.
pub fn Stay.overlaps(self, other: Stay) -> Bool {
  claim result
    == (@is_same_service(other) and any night: Day { @has_night(night) and other.has_night(night) })

  @starts_on < other.ends_on and other.starts_on < @ends_on and @is_same_service(other)
}

pub fn has_same_places(was: Stay, now: Stay) -> Bool {
  now.starts_on == was.starts_on and now.ends_on == was.ends_on and now.guests == was.guests
}

// The lines of a sale or a change. A night's whole party goes on one of them.
pub type Lines = List<Stay>
  where 1 <= it.size <= 100 and are_apart(it),
    "must be 1 to 100 lines, of which no two have the same night of the same service"

pub fn are_apart(lines: [Stay]) -> Bool {
  every i in 0..lines.size {
    every j in 0..i { not lines[i].overlaps(lines[j]) }
  }
}

// Two of these can share a night, if they were saved when their names counted as different.
pub type SavedLines = List<Stay> where 1 <= it.size <= 100

// Whether two lines share a night of a service `now`, and didn't before.
pub fn has_new_overlap(was: [Stay], now: [Stay]) -> Bool {
  any later in 0..now.size {
    any earlier in 0..later {
      now[later].overlaps(now[earlier])
        and not (later < was.size and was[later].overlaps(was[earlier]))
    }
  }
}
