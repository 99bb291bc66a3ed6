import ./samples { named, villa }
import ./terms { Charge, Deposit }

test "what amendments have lost counts once, before and after a release" {
  terms = Terms {
    cost: 2000,
    deposits: [Deposit { due_on: 10, amount: 500 }],
    charges: [Charge { from: 50, amount: 300 }],
  }

  was = Replaced { stay: villa(90, 94), terms: Terms { cost: 9000 } }
  live = Booking {
    number: 1,
    confirmation: Confirmation { reference: named("R"), stay: villa(100, 104), terms },
    amendments: [Amendment { on: 1, charge: 1, was }, Amendment { on: 2, charge: 10, was }],
  }

  expect figures(live) == [11, 311, 511, 2011]
  expect figures(live.released(50, 200)) == [211, 211, 211, 211]
}

fn figures(booking: Booking) -> List<Int> {
  [booking.loss(), booking.charge_on(50), booking.exposure_on(50), booking.cost()]
}

test "a copy has names that a booking has had together, and a stay and terms that it has" {
  deposits = [Deposit { due_on: 10, amount: 500 }, Deposit { due_on: 20, amount: 100 }]
  first = Confirmation {
    reference: named("R"),
    stay: villa(90, 94),
    terms: Terms { cost: 900, deposits },
  }

  second = Confirmation { ..first, stay: villa(100, 104), terms: Terms { cost: 800 } }
  was = Replaced { stay: first.stay, terms: first.terms }
  suite = Stay { ..second.stay, supplier: named("Palm Isle"), service: named("Suite") }
  booking = Booking {
    number: 1,
    confirmation: second,
    amendments: [Amendment { on: 1, charge: 0, was }],
  }.renamed(suite).released(2, 0)

  copies = [
    Confirmation { ..second, reference: named("r") },
    Confirmation { ..first, terms: Terms { cost: 900, deposits: deposits.reversed() } },
    Confirmation { ..first, stay: Stay { ..suite, starts_on: 90, ends_on: 94 } },
  ]

  others = [
    Confirmation { ..first, terms: second.terms },
    Confirmation { ..second, terms: first.terms },
    Confirmation { ..second, stay: villa(100, 104, 3) },
    Confirmation { ..second, stay: Stay { ..suite, service: named("Villa") } },
  ]

  for sent in copies { expect booking.is_repeated_by(sent) }
  for sent in others { expect not booking.is_repeated_by(sent) }
}

test "renaming a booking back and forth remembers each name once" {
  confirmation = Confirmation {
    reference: named("R"),
    stay: villa(90, 94),
    terms: Terms { cost: 0 },
  }

  var booking = Booking { number: 1, confirmation }
  for supplier in ["CORAL ISLE", "Palm", "Coral Isle", "PALM", "coral isle"] {
    booking = booking.renamed(Stay { ..confirmation.stay, supplier: named(supplier) })
  }

  expect booking.former_names.map(was => "{was.supplier}") == ["CORAL ISLE", "Palm"]
}
