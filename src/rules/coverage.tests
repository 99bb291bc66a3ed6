import ./samples { boat, named, pairs, trip_of, villa }
import ./terms { Terms }

const free = Terms { cost: 0 }

// What a villa for two, on nights 100 to 102, still lacks.
fn short_after(confirmed: [Stay]) -> List<(Int, Int)> {
  trip = trip_of([villa(100, 103)], confirmed.map(stay => (stay, free)))
  pairs(unconfirmed_nights(trip, 0))
}

const every_night: List<(Int, Int)> = [(100, 2), (101, 2), (102, 2)]

test "a confirmation fills only the dates that it names" {
  expect short_after([]) == every_night
  expect short_after([villa(100, 103)]) == []
  expect short_after([villa(101, 104)]) == [(100, 2)]
  expect short_after([villa(97, 100), villa(103, 106)]) == every_night
  expect short_after([villa(102, 103), villa(100, 101)]) == [(101, 2)]
}

test "a confirmation fills only the party size that it names" {
  expect short_after([villa(100, 103, 1)]) == [(100, 1), (101, 1), (102, 1)]
  expect short_after([villa(100, 103, 1), villa(101, 103, 1)]) == [(100, 1)]
  expect short_after([villa(100, 101, 6)]) == [(101, 2), (102, 2)]
}

test "a confirmation fills only its own supplier's service, however that's capitalized" {
  expect short_after([Stay { ..villa(100, 103), supplier: named("Palm Isle") }]) == every_night
  expect short_after([Stay { ..villa(100, 103), service: named("Beach hut") }]) == every_night
  expect short_after([
    Stay { ..villa(100, 103), supplier: named(" CORAL isle"), service: named("villa") },
  ]) == []
}

test "one confirmation can fill consecutive lines" {
  trip = trip_of([villa(100, 102), boat(101), villa(102, 104, 3)], [(villa(100, 104), free)])
  expect unconfirmed(trip).map(short => short.line) == [boat(101), villa(102, 104, 3)]
  expect pairs(unconfirmed(trip)[1].nights) == [(102, 1), (103, 1)]
  expect surplus(trip) == []
}

test "nights and guests that no line wants are surplus" {
  trip = trip_of([villa(100, 103)], [(villa(101, 104), free), (villa(100, 102, 1), free)])
  expect surplus(trip).map(spare => (spare.booking, pairs(spare.nights)))
    == [(1, [(101, 1), (103, 2)]), (2, [(101, 1)])]
}

test "saved lines that share a night add up, and the earlier is filled first" {
  guests = each(1..=6)
  trip =
    trip_of([villa(100, 101), boat(100), villa(100, 101, 3)], [(villa(100, 101, guests), free)])
  short = [0, 2].map(at => unconfirmed_nights(trip, at).sum(each => each.guests))
  expect short == [[1, 3], [0, 3], [0, 2], [0, 1], [0, 0], [0, 0]][guests - 1]
  expect surplus(trip).is_empty() == (guests <= 5)
}
