// The only place that asks what day it is.
import error
import time
import ./rules/units { Day }

pub fn today() -> Day { Day(time.date(Clock.now()).day_number()) }

// The day that a caller asked about, or today if they didn't say. Only the itinerary as it is now
// is kept, so an answer about the past would be wrong.
pub fn today_or_later(field: Literal, asked: Day?) -> Day {
  now = today()
  day = asked else now
  if day < now {
    fail error.with_field(error.bad_request("can't be in the past"), field)
  }

  day
}
