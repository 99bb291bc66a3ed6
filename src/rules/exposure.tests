import ./changes { AskedRelease, Change }
import ./samples { trip_of, villa }
import ./terms { Terms }

test "a booking for dates after the trip is listed to its end, until it's released" {
  trip = trip_of([villa(100, 104)], [(villa(110, 114), Terms { cost: 2000 })])
  expect last_day(trip) == 114
  expect on(trip, 109).exposure == 0 and on(trip, 110).uncovered == 2000
  expect last_day(trip.changed(Change { release: [AskedRelease { booking: 1 }] }, 0)) == 104
}
