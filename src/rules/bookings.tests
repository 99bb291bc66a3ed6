import ./samples { named, villa }
import ./terms { Charge, Deposit }

test "what amendments have lost counts once, before and after a release" {
  terms = Terms {
    cost: 2000,
    deposits: [Deposit { due_on: 10, amount: 500 }],
    charges: [Charge { from: 50, amount: 300 }],
  }

  was = Replaced { stay: villa(90, 94), terms: Terms { cost: 9000 } }
  live = Booking {
    number: 1,
    confirmation: Confirmation { reference: named("R"), stay: villa(100, 104), terms },
    amendments: [
      SavedAmendment { on: 1, charge: 1, was },
      SavedAmendment { on: 2, charge: 10, was },
    ],
  }

  expect figures(live) == [11, 311, 511, 2011]
  expect figures(live.released(50, 200)) == [211, 211, 211, 211]
}

fn figures(booking: Booking) -> List<Int> {
  [booking.loss(), booking.charge_on(50), booking.exposure_on(50), booking.cost()]
}
