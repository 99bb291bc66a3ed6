import ./amendments { AskedAmendment }
import ./changes { AskedRelease, Change }
import ./coverage
import ./refusal_reasons { Refusal }
import ./samples { boat, named, trip_of, villa }
import ./terms { Confirmation, Terms }

const cost_only = Terms { cost: 2000 }
const correction = Rename { supplier: named("Corral Isle"), new_supplier: named("coral isle") }

fn mistyped(stay: Stay) -> Stay { Stay { ..stay, supplier: named("Corral Isle") } }

test "a mistyped confirmation comes to fill its line" {
  var trip =
    trip_of([villa(100, 104)], [(boat(101), cost_only), (mistyped(villa(100, 104)), cost_only)])
  expect coverage.unconfirmed(trip).size == 1
  expect trip.rename(correction) == Renamed { lines: 0, bookings: [2] }
  expect coverage.unconfirmed(trip).is_empty()
  expect trip.rename(correction) fails Refusal.no_such_name
}

test "a rename can bring two lines together, unless they share a night" {
  var touching = trip_of([villa(100, 104), mistyped(villa(104, 106))])
  expect touching.rename(correction).lines == 1

  var sharing = trip_of([villa(100, 104), mistyped(villa(103, 106))])
  before = copy sharing
  expect sharing.rename(correction) fails Refusal.overlapping_lines
  expect sharing == before
}

test "a confirmation that was recorded under both spellings can't come to count twice" {
  var trip = trip_of([villa(100, 104, 4)], [(villa(100, 104), cost_only)])
  _ = trip.confirm(
    Confirmation { reference: named("r0"), stay: mistyped(villa(103, 104)), terms: cost_only },
    0,
  )
  before = copy trip
  expect trip.rename(correction) fails Refusal.repeated_confirmation
  expect trip == before

  trip.apply(Change { release: [AskedRelease { booking: 1 }] }, 0, 0)
  expect trip.rename(correction).bookings == [2]
}

test "a rename doesn't count toward the limit on amendments, and isn't stopped by it" {
  var trip = trip_of([villa(100, 104)], [(villa(100, 104), cost_only)])
  renewal = Change {
    amend: [
      AskedAmendment { booking: 1, starts_on: 100, ends_on: 104, guests: 2, terms: cost_only },
    ],
  }

  respelling = Rename { supplier: named("Coral Isle"), new_supplier: named("CORAL ISLE") }
  for _ in 0..200 {
    trip.apply(renewal, 0, 0)
    expect trip.rename(respelling).bookings == [1]
  }

  expect trip.bookings[0].amendments.size == 200
}

test "saved lines that already share a night don't stop a rename, unless a third would join them" {
  var trip = trip_of([villa(100, 104), villa(103, 106), mistyped(villa(105, 107))])
  expect trip.rename(correction) fails Refusal.overlapping_lines
  expect trip.rename(Rename { ..correction, new_supplier: named("Reef") }).lines == 1
  expect trip.rename(Rename { supplier: named("Coral Isle"), new_supplier: named("Palm") }).lines
    == 2
}
