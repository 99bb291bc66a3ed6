// Compares the rules with the plain model, over generated histories.
import ./coverage
import ./effects
import ./exposure
import ./model {
  Altered, Correction, Deal, Dropped, History, Model, Offer, Proposal, Reference, Span, Step,
  Transfer, date, refusal_of,
}
import ./refusal_reasons { Refusal }
import ./schedule
import ./settlement
import ./terms { Confirmation }
import ./trip { Trip }

fn expect_agreement(trip: Trip, model: Model) {
  expect trip.price == model.price and trip.fee == model.fee and trip.lines == model.lines()
  expect trip.bookings == model.bookings() and trip.payments == model.payments()
  expect trip.lost() == model.lost() and trip.uncommitted() == model.uncommitted()
  if model.received() >= 0 { expect schedule.installments(trip) == model.installments() }

  expect coverage.unconfirmed(trip) == model.unconfirmed()
  expect coverage.surplus(trip) == model.surplus()
  expect exposure.last_day(trip) == date(model.last_day())
  for day in 0..25 {
    expect exposure.on(trip, date(day)) == model.exposure(day)
    expect settlement.on(trip, date(day)) == model.settlement(day)
  }
}

// Takes the step in both, which have to give the same refusal or none.
fn take_step(edit trip: Trip, edit model: Model, step: Step) {
  (today, before) = (date(model.today), copy model)
  match step {
    :confirm(offer) => {
      expected = refusal_of(() => model = model.confirmed(offer))
      expect refusal_of(() => { _ = trip.confirm(offer.confirmation(), today) }) == expected
    }
    :pay(transfer) => {
      expected = refusal_of(() => model = model.paid(transfer))
      expect refusal_of(() => trip.receive(transfer.payment())) == expected
    }
    :change(proposal) => {
      change = proposal.change(model)
      if refusal_of(() => model = model.changed(proposal)) is some(expected) {
        expect refusal_of(() => trip.apply(change, 0, today)) == expected
      } else {
        preview = effects.between(trip, trip.changed(change, today), today)
        expect preview == before.effects(model)
        trip.apply(change, preview.loss, today)
      }
    }
    :rename(correction) => {
      var expected = "", reply = ""
      refusal = refusal_of(() => expected = "{model.rename(correction)}")
      expect refusal_of(() => reply = "{trip.rename(correction.rename())}") == refusal
      expect reply == expected
    }
    :wait(days) => model = model.waited(days)
  }

  expect_agreement(trip, model)
}

fn play(history: History) {
  var model = Model(history)
  var trip = Trip(model.price, model.fee, model.notice, model.lines(), date(0))
  var recorded = List<Confirmation>()
  for step in history.steps {
    take_step(edit trip, edit model, step)
    for booking in trip.bookings { recorded.push_unique(booking.confirmation) }

    // Whatever has happened since, nothing that a booking has ever shown can be recorded again.
    for confirmation in recorded {
      expect trip.confirm(confirmation, date(model.today)) fails Refusal.repeated_confirmation
    }
  }

  expected = refusal_of(() => model = model.canceled(model.today))
  charges = model.charges(model.today).sum()
  expect refusal_of(() => trip.cancel(charges, date(model.today))) == expected
  expect_agreement(trip, model)
  for step in history.afterward { take_step(edit trip, edit model, step) }
}

test "the rules agree with a plain model" (history: History) { play(history) }

// A generated history seldom has the same request twice.
test "the rules agree with the model when each request is sent twice running" (
  history: History,
  deal: Deal,
  agreed: model.Few,
) {
  amended = Altered { index: 0, asked: :deal(deal), agreed }
  once: List<Step> = copy history.steps.first_items(11)
  steps = (once + [:change(Proposal { altered: [amended] })]).flat_map(step => [step, step])
  play(History { ..history, steps })
}

// A test that calls this is run for a party of each size from one to three.
fn villa_nights(offset: model.Few) -> Span {
  Span { service: :villa, offset, extra_nights: 3, extra_guests: each(0, 1, 2) }
}

fn villa_offer(number: model.Soon) -> Offer {
  Offer {
    reference: Reference { number },
    span: villa_nights(0),
    deposit_day: 0,
    deposit: 0,
    charge_day: 0,
    charge: 1,
  }
}

// A generated history seldom has two bookings for one night and then changes that night.
test "the rules agree with the model on every change to nights that have two bookings" {
  change = Proposal { plan: [villa_nights(each(0, 1))], dropped: each(none, Dropped { index: 0 }) }
  play(History {
    extra_notice: 0,
    plan: [villa_nights(0)],
    steps: [:confirm(villa_offer(1)), :confirm(villa_offer(2)), :change(change)],
    afterward: [],
  })
}

type Amending = List<(model.Pause, Altered)> where it.size <= 6

// Most generated amendments name a booking that isn't there, so here all four are.
test "the rules agree with the model on amendments of amendments" (
  span: Span,
  amending: Amending,
  last: Proposal,
) {
  whole = Span { service: :villa, offset: 0, extra_nights: 3, extra_guests: 2 }
  var steps = List<Step>()
  for at, booked in [whole, Span { ..whole, offset: 2 }, whole, span] {
    reference = Reference { number: max(at, 1) }
    steps.push(:confirm(Offer {
      reference,
      span: booked,
      deposit_day: 3,
      deposit: 2,
      charge_day: 1,
      charge: 1,
    }))
  }

  for (days, altered) in amending {
    steps.push(:wait(days))
    steps.push(:change(Proposal { altered: [altered] }))
  }

  steps.push(:change(last))
  play(History { extra_notice: 0, plan: [whole], steps, afterward: [] })
}

test "the rules agree with the model on a change to both a line and its booking" {
  whole = Span { service: :villa, offset: 0, extra_nights: 3, extra_guests: 1 }
  moved = Span { ..whole, offset: each(0, 1, 2), skipped: each(0, 1), extra_guests: each(0, 1) }
  asks: List<model.Asked> = [
    :trim(false, true, false),
    :deal(Deal { span: moved, cost: 1, charge_day: 0 }),
  ]
  change = Proposal { plan: [moved], altered: [Altered { index: 0, asked: asks[each(0, 1)] }] }
  play(History {
    extra_notice: 0,
    plan: [whole],
    steps: [:confirm(villa_offer(1)), :wait(5), :wait(5), :wait(each(1, 2)), :change(change)],
    afterward: [],
  })
}

type Sizes = List<model.Soon> where it.size <= 5

// A generated history seldom sends back more than it was paid.
test "the rules agree with the model on money that moves after a cancellation" (
  paid: model.Soon,
  sizes: Sizes,
) {
  play(History {
    extra_notice: 0,
    plan: [villa_nights(0)],
    steps: [
      :confirm(villa_offer(1)),
      :pay(Transfer { reference: Reference { number: 9 }, size: paid }),
    ],
    afterward: List.filled_by(sizes.size, number => Step.pay(Transfer {
      reference: Reference { number },
      size: 14 - sizes[number],
    })),
  })
}

type Corrections = List<Correction> where it.size <= 4

// A generated history seldom has two names to bring together. Here there's a line and a booking
// under each, with one reference, and a booking that's amended and another that's released.
test "the rules agree with the model on renames that bring names together" (
  corrections: Corrections,
  line: Span,
  booked: Span,
  last: Proposal,
) {
  whole = Span { service: :villa, offset: 0, extra_nights: 3, extra_guests: 1 }
  offer = Offer {
    reference: Reference { number: 1 },
    span: whole,
    deposit_day: 3,
    deposit: 2,
    charge_day: 1,
    charge: 1,
  }

  var steps: List<Step> = [
    :confirm(offer),
    :confirm(Offer { ..offer, span: Span { ..whole, service: :boat } }),
    :confirm(Offer { ..offer, span: Span { ..booked, supplier: 3 } }),
    :change(Proposal {
      dropped: Dropped { index: 1 },
      altered: [Altered { index: 0, asked: :trim(false, true, false) }],
    }),
    :wait(5),
  ]

  for correction in corrections { steps.push(:rename(correction)) }

  // Former names aren't shown, so these find out which ones are remembered.
  for supplier in [0, 3] {
    for service in model.Service.all {
      steps.push(:confirm(Offer { ..offer, span: Span { ..whole, supplier, service } }))
    }
  }

  steps.push(:change(last))
  play(History {
    extra_notice: 0,
    plan: [whole, Span { ..line, supplier: 3 }],
    steps,
    afterward: [],
  })
}
