import ./changes { Change }
import ./payments { Payment }
import ./samples { boat, named, trip_of, villa }
import ./terms { Charge, Deposit, Terms }

fn still_due(trip: Trip) -> List<(Int, Int)> {
  installments(trip).map(each => (Int(each.due_on), each.amount))
}

fn charged(from: Day, amount: Amount) -> Terms {
  Terms { cost: 2000, charges: [Charge { from, amount }] }
}

test "the fee is due at once, and the rest before the trip" {
  expect still_due(trip_of([villa(100, 104)])) == [(0, 500), (93, 9500)]
  expect still_due(trip_of([villa(100, 104), boat(7)])) == [(0, 10_000)]
  expect still_due(trip_of([villa(2_932_895, 2_932_896)])) == [(0, 500), (2_932_888, 9500)]
}

test "charges that rise on one day share an installment" {
  trip =
    trip_of([villa(100, 104)], [(villa(100, 104), charged(50, 300)), (boat(101), charged(50, 40))])
  expect still_due(trip) == [(0, 500), (43, 340), (93, 9160)]
}

test "a charge that's in force, or within the notice, is due at once" {
  for from in [Day(-30), Day(0), Day(1), Day(7)] {
    expect still_due(trip_of([villa(100, 104)], [(villa(100, 104), charged(from, 300))]))
      == [(0, 800), (93, 9200)]
  }
}

test "a booking for dates before the trip is collected before those dates" {
  expect still_due(trip_of([villa(100, 104)], [(villa(60, 64), Terms { cost: 2000 })]))
    == [(0, 500), (53, 2000), (93, 7500)]
}

test "a deposit that has been collected counts toward a later charge" {
  terms = Terms { ..charged(50, 300), deposits: [Deposit { due_on: 20, amount: 300 }] }
  expect still_due(trip_of([villa(100, 104)], [(villa(100, 104), terms)]))
    == [(0, 500), (13, 300), (93, 9200)]
}

test "payments go to the earliest installments" {
  var trip = trip_of([villa(100, 104)], [(villa(100, 104), charged(50, 300))])
  trip.receive(Payment { reference: named("wire"), amount: 600 })
  expect still_due(trip) == [(43, 200), (93, 9200)]
}

test "moving the trip later takes back what isn't needed yet, and moving it back doesn't undo that" {
  var trip = trip_of([villa(100, 104)])
  trip.apply(Change { lines: [villa(200, 204)] }, 0, 95)
  expect still_due(trip) == [(0, 500), (193, 9500)]
  trip.apply(Change { lines: [villa(100, 104)] }, 0, 95)
  expect still_due(trip) == [(0, 500), (95, 9500)]
}

// Two copies of the server may disagree about the date around midnight.
test "a change that's dated before the last one keeps what was missed" {
  var trip = trip_of([villa(100, 104)], [(villa(100, 104), charged(50, 300))])
  trip.apply(Change {}, 0, 44)
  trip.apply(Change {}, 0, 43)
  expect still_due(trip) == [(0, 500), (43, 300), (93, 9200)]
}
