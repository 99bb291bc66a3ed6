// Compares the server with the plain model, over generated histories.
import format { Flat }
import json { Json }
import server/scenarios { Reply, TestClient }
import /src/main { with_server }
import /src/rules/changes { Change }
import /src/rules/model {
  Altered, Correction, Deal, Dropped, History, Model, Offer, Proposal, Reference, Span, Step,
  Transfer, date, refusal_of,
}
import /src/rules/refusal_reasons { Refusal }
import /src/rules/settlement { Settlement }
import ./helpers/callers { add_planner }
import ./helpers/days { skip_days }
import ./helpers/replies { installments_in, refusal }
import ./helpers/requests { cancel, pay, rename, sell, sell_and_confirm }

with main

// Whether a reply has the status, or else the refusal, that the model gave.
fn is_outcome(reply: Reply, status: Int, expected: Refusal?) -> Bool {
  if expected is some(code) {
    refusal(reply) == "409 {code.name}"
  } else {
    reply.status() == status
  }
}

fn expect_statement(reply: Reply, canceled: Model) {
  day = canceled.canceled_on else panic("the model is canceled")
  charges = canceled.charges(day)
  expect reply.text_at("on") == "{date(day)}" and reply.int_at("charges") == charges.sum()
  expect json.decode<Settlement>(reply.body) == canceled.settlement(day)
  expect reply.int_at("bookings.size") == charges.size
  for at, charge in charges {
    expect reply.json_at("bookings.{at}") == "\{\"booking\":{at + 1},\"charge\":{charge}}"
  }
}

// Reads the itinerary back through every route that shows it.
fn expect_shown(planner: TestClient, path: Str, model: Model) {
  is_canceled = model.canceled_on is not none

  shown = planner.get(path)
  expect shown.int_at("price") == model.price and shown.int_at("fee") == model.fee
  expect shown.int_at("lost") == model.lost() and shown.int_at("uncommitted") == model.uncommitted()
  expect shown.int_at("received") == model.received()
  expect shown.json_at("lines") == json.encode(model.lines())
  expect shown.json_at("bookings") == json.encode(model.bookings())
  expect shown.json_at("payments") == json.encode(model.payments())

  coverage = planner.get("{path}/coverage")
  expect coverage.json_at("unconfirmed")
    == if is_canceled { "[]" } else { json.encode(model.unconfirmed()) }
  expect coverage.json_at("surplus") == json.encode(model.surplus())

  days = List.filled_by(
    max(model.last_day() - model.today, 0) + 1,
    at => model.exposure(model.today + at),
  )
  expect planner.get("{path}/exposure").json_at("days") == json.encode(days)

  schedule = planner.get("{path}/schedule")
  expect schedule.int_at("price") == model.price and schedule.int_at("received") == model.received()
  expect schedule.int_at("overpaid") == max(model.received() - model.price, 0)
  expect installments_in(schedule)
    == model.installments().filter(_ => not is_canceled).map(each => {
      late = if each.due_on < date(model.today) { " overdue" } else { "" }
      "{each.due_on} {each.amount}{late}"
    })

  quote = planner.get("{path}/cancellation")
  var canceled = copy model
  expected = if is_canceled {
    none
  } else {
    refusal_of(() => canceled = model.canceled(model.today))
  }

  expect is_outcome(quote, 200, expected)
  if expected is none { expect_statement(quote, canceled) }
}

fn propose(planner: TestClient, path: Str, edit model: Model, proposal: Proposal) {
  (before, change) = (copy model, proposal.change(model))
  expected = refusal_of(() => model = model.changed(proposal))
  preview = planner.post("{path}/changes/preview", json.encode(change))
  expect is_outcome(preview, 200, expected)

  effects = before.effects(model)
  if expected is none {
    expect preview.body == json.encode(effects)
    expect refusal(accept(planner, path, change, effects.loss + 1)) == "409 loss_not_accepted"
  }

  made = accept(planner, path, change, effects.loss)
  expect is_outcome(made, 200, expected)
  if expected is none {
    expect made.body
      == json.object()
        .put("loss", effects.loss)
        .put("released", effects.released)
        .put("amended", effects.amended)
        .finish()

    // Nothing that's unwanted after a change comes as a surprise.
    expect planner.get("{path}/coverage").json_at("surplus") == preview.json_at("surplus")
  }
}

data Acceptance is Json { change: Flat<Change>, accepted_loss: Int }

fn accept(planner: TestClient, path: Str, change: Change, loss: Int) -> Reply {
  planner.post("{path}/changes", json.encode(Acceptance {
    change: Flat(change),
    accepted_loss: loss,
  }))
}

fn take_step(planner: TestClient, path: Str, edit model: Model, step: Step) {
  match step {
    :confirm(offer) => {
      reply = planner.post("{path}/confirmations", json.encode(offer.confirmation()))
      expect is_outcome(reply, 201, refusal_of(() => model = model.confirmed(offer)))
    }
    :pay(transfer) => {
      reply = planner.post("{path}/payments", json.encode(transfer.payment()))
      expect is_outcome(reply, 201, refusal_of(() => model = model.paid(transfer)))
    }
    :change(proposal) => propose(planner, path, edit model, proposal)
    :rename(asked) => {
      reply = rename(planner, path, json.encode(asked.rename()))
      var body = ""
      expected = refusal_of(() => body = json.encode(model.rename(asked)))
      expect is_outcome(reply, 200, expected)
      if expected is none { expect reply.body == body }
    }
    :wait(days) => {
      skip_days(days)
      model = model.waited(days)
    }
  }

  expect_shown(planner, path, model)
}

// Plays a history on the server and on the model. The planner has a second itinerary, whose rows
// mustn't be read or changed.
fn play(history: History) {
  with_server(() => {
    ann = add_planner("ann")
    other = sell_and_confirm(ann)
    _ = pay(ann, other, "r0", 1)
    untouched = ann.get(other).body

    var model = Model(history)
    path = sell(
      ann,
      json.object()
        .put("couple", "Ada and Lin")
        .put("currency", "EUR")
        .put("price", model.price)
        .put("fee", model.fee)
        .put("notice_days", model.notice)
        .put("lines", model.lines())
        .finish(),
    )
    expect_shown(ann, path, model)
    for step in history.steps { take_step(ann, path, edit model, step) }

    reply = cancel(ann, path, model.charges(model.today).sum())
    expected = refusal_of(() => model = model.canceled(model.today))
    expect is_outcome(reply, 200, expected)
    if expected is none { expect_statement(reply, model) }

    expect_shown(ann, path, model)
    for step in history.afterward { take_step(ann, path, edit model, step) }

    expect ann.get(other).body == untouched
  })
}

test "the server agrees with a plain model" (history: History) {
  set_time_limit(120s)
  play(history)
}

// A quick run generates only a few histories, so this one has every kind of change that's saved.
test "the server agrees with the model on an eventful history" {
  villa_nights = Span { service: :villa, offset: 0, extra_nights: 3, extra_guests: 1 }
  boat_day = Span { service: :boat, offset: 1 }
  late_boat = Span { service: :boat, offset: 3, extra_nights: 3 }
  offer = Offer {
    reference: Reference { number: 1 },
    span: villa_nights,
    deposit_day: 5,
    deposit: 3,
    charge_day: 2,
    charge: 2,
  }

  transfer = Transfer { reference: Reference { number: 1 }, size: 0 }
  play(History {
    extra_notice: 1,
    plan: [villa_nights, boat_day],
    steps: [
      :pay(transfer),
      :wait(1),
      :confirm(offer),
      :confirm(Offer { ..offer, span: boat_day }),
      :confirm(Offer { ..offer, span: late_boat }),
      :wait(2),
      :change(Proposal { fee: 2 }),
      :change(Proposal {
        altered: [
          Altered { index: 2, asked: :trim(true, false, false) },
          Altered {
            index: 0,
            asked: :deal(Deal { span: villa_nights, cost: 1, charge_day: 2 }),
            agreed: 1,
          },
        ],
      }),
      :change(Proposal { dropped: Dropped { index: 2, agreed: 1 } }),   // 10, and not the terms' 30
      :pay(Transfer { reference: Reference { number: 2 }, size: 14 }),  // 170 goes back
      :wait(3),
      // This strands the boat, and moves the villa by two nights.
      :change(Proposal { plan: [Span { ..villa_nights, offset: 1 }], price: 2 }),
      :rename(Correction { supplier: 1, new_supplier: 3 }),
      :rename(Correction { supplier: 3, service: :villa, new_service: :boat }),
      :pay(Transfer { ..transfer, reference: Reference { number: 3 } }),
      :pay(Transfer { ..transfer, reference: Reference { number: 4 } }),  // more than the price
      :wait(1),
    ],
    afterward: [
      :wait(5),
      :confirm(offer),
      :change(Proposal { fee: 0 }),
      :rename(Correction { supplier: 3, new_supplier: 0 }),
      :pay(Transfer { reference: Reference { number: 5 }, size: 14 }),
    ],
  })
}
