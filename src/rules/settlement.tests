import ./payments { Payment }
import ./refusal_reasons { Refusal }
import ./samples { named, rising, trip_of, villa }
import ./terms { Deposit, Terms }

fn paid(amount: Amount) -> Trip {
  terms = Terms { ..rising, deposits: [Deposit { due_on: 10, amount: 1000 }] }
  var trip = trip_of([villa(100, 104)], [(villa(100, 104), terms)])
  if amount > 0 { trip.receive(Payment { reference: named("wire"), amount }) }

  trip
}

fn parts(settled: Settlement) -> [Int; 5] {
  [
    settled.supplier_charges,
    settled.fee,
    settled.refund,
    settled.unpaid_charges,
    settled.unpaid_fee,
  ]
}

test "the suppliers come first, then the fee, then the refund" {
  expect parts(on(paid(0), 50)) == [0, 0, 0, 300, 500]
  expect parts(on(paid(299), 50)) == [299, 0, 0, 1, 500]
  expect parts(on(paid(799), 50)) == [300, 499, 0, 0, 1]
  expect parts(on(paid(12_000), 50)) == [300, 500, 11_200, 0, 0]
}

test "a deposit is refunded until a charge keeps it" {
  expect parts(on(paid(1500), 49)) == [0, 500, 1000, 0, 0]
}

test "a trip can be canceled until it's over" {
  expect parts(on(paid(10_000).canceled(103), 103)) == [2000, 500, 7500, 0, 0]
  expect paid(10_000).canceled(104) fails Refusal.trip_over
}
