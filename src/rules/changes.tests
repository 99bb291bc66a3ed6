import ./amendments { AskedAmendment }
import ./refusal_reasons { Refusal }
import ./renames { Rename }
import ./samples { boat, named, rising, saved_trip, trip_of, villa }
import ./terms { Charge, Confirmation, Deposit, Terms }

// The third booking is for the wrong day.
fn booked() -> Trip {
  trip_of(
    [villa(100, 104), boat(101)],
    [(villa(100, 104), rising), (boat(101), rising), (boat(110), rising)],
  )
}

fn charges_after(change: Change, today: Day = 50) -> List<Amount?> {
  booked().changed(change, today).bookings.map(booking => booking.release?.charge)
}

test "a booking is released when the last night that it filled goes" {
  expect charges_after(Change { lines: [villa(103, 107), boat(102)] }) == [none, 300, none]
  expect charges_after(Change { lines: [villa(104, 108), boat(101)] }) == [300, none, none]
  expect charges_after(Change { lines: [boat(101)] }, 49) == [0, none, none]
  expect charges_after(Change { lines: [boat(101)] }, 100) == [2000, none, none]
}

test "a supplier may keep less than their terms say, but not more" {
  expect charges_after(Change { release: [AskedRelease { booking: 3 }] }) == [none, none, 300]
  expect charges_after(Change { release: [AskedRelease { booking: 3, charge: 0 }] })
    == [none, none, 0]
  expect charges_after(Change {
    release: [AskedRelease { booking: 3, charge: 301 }],
  }) fails Refusal.bad_release

  expect charges_after(Change { release: [AskedRelease { booking: 4 }] }) fails Refusal.bad_release
}

test "what was lost stays as it was when the charge rises" {
  trip = booked().changed(Change { lines: [boat(101)] }, 50)
  later = trip
    .changed(Change { lines: [villa(100, 104), boat(101)] }, 99)
    .changed(Change { lines: [boat(101)] }, 100)
  expect later.lost() == 300 and later.charges_on(200) == 4300
}

test "a change sets the price and the fee that it names, and starts the schedule again" {
  trip = booked().changed(Change { fee: 4000 }, 20)
  expect (trip.price, trip.fee, trip.scheduled_on) == (10_000, 4000, 20)
  expect trip.changed(Change { fee: 4001 }, 20) fails Refusal.over_price
  expect trip.changed(Change { price: 6000, fee: 0 }, 20).uncommitted() == 0
}

fn renewal(booking: Int) -> AskedAmendment {
  AskedAmendment { booking, starts_on: 100, ends_on: 104, guests: 2, terms: rising }
}

test "an itinerary holds 200 amendments in all, counting a released booking's" {
  var trip = booked()
  for turn in 0..199 { trip.apply(Change { amend: [renewal(1 + turn % 3)] }, 0, 20) }

  trip.apply(Change { release: [AskedRelease { booking: 3 }] }, 0, 20)
  expect trip.changed(Change { amend: [renewal(3)] }, 20) fails Refusal.bad_amendment
  expect trip.changed(
    Change { amend: [renewal(1), renewal(2)] },
    20,
  ) fails Refusal.too_many_amendments

  trip.apply(Change { amend: [renewal(1)] }, 0, 20)
  expect trip.changed(Change { amend: [renewal(2)] }, 20) fails Refusal.too_many_amendments
  expect trip.changed(Change { fee: 0 }, 20).fee == 0
}

test "a charge is refused with the booking's own terms, in whatever order, but not with others" {
  (early, late) = (Deposit { due_on: 10, amount: 100 }, Deposit { due_on: 20, amount: 100 })
  charges = [Charge { from: 50, amount: 300 }, Charge { from: 60, amount: 400 }]
  terms = Terms { cost: 2000, deposits: [early, early, late], charges }
  trip = trip_of([villa(100, 104)], [(villa(100, 104), terms)])
  reordered = Terms { ..terms, deposits: [late, early, early], charges: charges.reversed() }
  same = AskedAmendment { ..renewal(1), terms: each(terms, reordered), charge: 1 }
  expect trip.changed(Change { amend: [same] }, 20) fails Refusal.bad_amendment

  others = [
    AskedAmendment { ..same, starts_on: 101 },
    AskedAmendment { ..same, ends_on: 105 },
    AskedAmendment { ..same, guests: 3 },
    AskedAmendment { ..same, terms: Terms { ..terms, cost: 2001 } },
    AskedAmendment { ..same, terms: Terms { ..terms, deposits: [early, late, late] } },
    AskedAmendment { ..same, terms: Terms { ..terms, deposits: [early, early] } },
    AskedAmendment { ..same, terms: Terms { ..terms, charges: [charges[0]] } },
  ]

  for other in others {
    expect trip.changed(Change { amend: [other] }, 20).lost() == 1
  }
}

test "saved bookings that repeat each other can be cut and renamed, but no third can join them" {
  stays = [villa(100, 104), villa(102, 106), villa(106, 108)]
  bookings = List.filled_by(3, at => Booking {
    number: at + 1,
    confirmation: Confirmation { reference: named("R"), stay: stays[at], terms: rising },
  })

  var trip = saved_trip([villa(100, 108)], bookings)
  trip.apply(Change { amend: [AskedAmendment { ..renewal(1), guests: 1, terms: none }] }, 0, 20)
  renamed = trip.rename(Rename { supplier: named("Coral Isle"), new_supplier: named("Palm Isle") })
  expect renamed.bookings == [1, 2, 3]
  expect trip.changed(Change { amend: [renewal(3)] }, 20) fails Refusal.repeated_confirmation
}
