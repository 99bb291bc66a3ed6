import ./amendments { AskedAmendment }
import ./changes { AskedRelease, Change }
import ./renames { Rename }
import ./samples { named, trip_of, villa }
import ./terms { Deposit, Terms }

fn under(sent: Confirmation, supplier: Str, service: Str) -> Confirmation {
  Confirmation {
    ..sent,
    stay: Stay { ..sent.stay, supplier: named(supplier), service: named(service) },
  }
}

test "a copy has names that a booking has had together, and a stay and terms that it has" {
  deposits = [Deposit { due_on: 10, amount: 500 }, Deposit { due_on: 20, amount: 100 }]
  first = Confirmation {
    reference: named("R0"),
    stay: villa(90, 94),
    terms: Terms { cost: 900, deposits },
  }

  second = Confirmation { ..first, stay: villa(100, 104), terms: Terms { cost: 800 } }
  var trip = trip_of([first.stay], [(first.stay, first.terms)])
  moved = AskedAmendment {
    booking: 1,
    starts_on: 100,
    ends_on: 104,
    guests: 2,
    terms: second.terms,
  }

  trip.apply(Change { amend: [moved] }, 0, 0)
  _ = trip.rename(Rename { supplier: named("Coral Isle"), new_supplier: named("Reef") })
  _ = trip.rename(Rename {
    supplier: named("Reef"),
    service: named("Villa"),
    new_supplier: named("Palm"),
    new_service: named("Suite"),
  })

  _ = trip.rename(Rename { supplier: named("Palm"), new_supplier: named("Lagoon") })

  // A released booking isn't renamed, so it never has the last name.
  trip.apply(Change { release: [AskedRelease { booking: 1 }] }, 0, 0)
  _ = trip.rename(Rename { supplier: named("Lagoon"), new_supplier: named("Atoll") })
  _ = trip.rename(Rename { supplier: named("Atoll"), new_supplier: named("Cay") })

  copies = [
    Confirmation { ..second, reference: named("r0") },
    Confirmation { ..first, terms: Terms { cost: 900, deposits: deposits.reversed() } },
    under(first, "REEF", "Villa"),
    under(first, "Palm", "Suite"),
    under(second, "Lagoon", "Suite"),
  ]

  others = [
    Confirmation { ..first, terms: second.terms },
    Confirmation { ..second, terms: first.terms },
    Confirmation { ..second, stay: villa(100, 104, 3) },
    under(second, "Coral Isle", "Suite"),
    under(second, "Palm", "Villa"),
    under(second, "Atoll", "Suite"),
  ]

  for sent in copies { expect is_copy(sent, trip.bookings[0], trip.former_names) }
  for sent in others {
    expect not is_copy(sent, trip.bookings[0], trip.former_names)
  }
}
