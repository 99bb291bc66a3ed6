// These tests run the real server beside an empty database, on a simulated network and clock. Each
// scene begins on 2027-03-01.
import format { Flat }
import json { Json }
import sql
import tasks
import server/access_test { Customer }
import server/db { Schema }
import server/request_search
import server/scenarios { Reply, TestClient, anonymous, as_user, kill, start, wait }
import server/test_db
import server/two_worlds
import ./database { Migrations }
import ./rules/changes as change_rules { Change }
import ./rules/model {
  Altered, Correction, Deal, Dropped, History, Model, Offer, Proposal, Reference, Span, Step,
  Transfer, date, refusal_of,
}
import ./rules/settlement { Settlement }
import ./rules/trip { Refusal }
import ./scenes/helpers/bodies {
  rename_of, amendment_of, boat, boat_terms, change_of, isle_boat, isle_villa, june_villa,
  move_to_july, paid_terms, reef_boat, sale_of, stay_of, villa, villa_terms, week, week_terms,
}
import ./scenes/helpers/callers { add_account, add_planner, admin, with_token }
import ./scenes/helpers/days { skip_days, skip_to }
import ./scenes/helpers/replies {
  final_division, bad_field, charges_and_refund, installments, installments_in, refusal,
  unconfirmed_lines,
}
import ./scenes/helpers/requests {
  cancel, confirm, pay, preview_of, rename, sell, sell_and_confirm,
}

with main

pub fn with_server(scene: fn()) { test_db.run(main, Migrations.steps, scene) }

// Starts on a database that has had just these `migrations`, and then these `inserts`. The server
// runs any other migrations itself.
pub fn with_saved_rows(migrations: [db.Step], inserts: [Sql], scene: fn()) {
  test_db.run(main, migrations, inserts: inserts, scene)
}

// ## Histories

// Whether a reply has the status, or else the refusal, that the model gave.
fn is_outcome(reply: Reply, status: Int, expected: Refusal?) -> Bool {
  if expected is some(code) {
    refusal(reply) == "409 {code.name}"
  } else {
    reply.status() == status
  }
}

fn expect_statement(reply: Reply, canceled: Model) {
  day = canceled.canceled_on else panic("the model is canceled")
  charges = canceled.charges(day)
  expect reply.text_at("on") == "{date(day)}" and reply.int_at("charges") == charges.sum()
  expect json.decode<Settlement>(reply.body) == canceled.settlement(day)
  expect reply.int_at("bookings.size") == charges.size
  for at, charge in charges {
    expect reply.json_at("bookings.{at}") == "\{\"booking\":{at + 1},\"charge\":{charge}}"
  }
}

// Reads the itinerary back through every route that shows it.
fn expect_shown(planner: TestClient, path: Str, model: Model) {
  is_canceled = model.canceled_on is not none

  shown = planner.get(path)
  expect shown.int_at("price") == model.price and shown.int_at("fee") == model.fee
  expect shown.int_at("lost") == model.lost() and shown.int_at("uncommitted") == model.uncommitted()
  expect shown.int_at("received") == model.received()
  expect shown.json_at("lines") == json.encode(model.lines())
  expect shown.json_at("bookings") == json.encode(model.bookings())
  expect shown.json_at("payments") == json.encode(model.payments())

  coverage = planner.get("{path}/coverage")
  expect coverage.json_at("unconfirmed")
    == if is_canceled { "[]" } else { json.encode(model.unconfirmed()) }
  expect coverage.json_at("surplus") == json.encode(model.surplus())

  days = List.filled_by(
    max(model.last_day() - model.today, 0) + 1,
    at => model.exposure(model.today + at),
  )
  expect planner.get("{path}/exposure").json_at("days") == json.encode(days)

  schedule = planner.get("{path}/schedule")
  expect schedule.int_at("price") == model.price and schedule.int_at("received") == model.received()
  expect schedule.int_at("overpaid") == max(model.received() - model.price, 0)
  expect installments_in(schedule)
    == model.installments().filter(_ => not is_canceled).map(each => {
      late = if each.due_on < date(model.today) { " overdue" } else { "" }
      "{each.due_on} {each.amount}{late}"
    })

  quote = planner.get("{path}/cancellation")
  var canceled = copy model
  expected = if is_canceled {
    none
  } else {
    refusal_of(() => canceled = model.canceled(model.today))
  }

  expect is_outcome(quote, 200, expected)
  if expected is none { expect_statement(quote, canceled) }
}

fn propose(planner: TestClient, path: Str, edit model: Model, proposal: Proposal) {
  (before, change) = (copy model, proposal.change(model))
  expected = refusal_of(() => model = model.changed(proposal))
  preview = planner.post("{path}/changes/preview", json.encode(change))
  expect is_outcome(preview, 200, expected)

  effects = before.effects(model)
  if expected is none {
    expect preview.body == json.encode(effects)
    expect refusal(accept(planner, path, change, effects.loss + 1)) == "409 loss_not_accepted"
  }

  made = accept(planner, path, change, effects.loss)
  expect is_outcome(made, 200, expected)
  if expected is none {
    expect made.body
      == json.object()
        .put("loss", effects.loss)
        .put("released", effects.released)
        .put("amended", effects.amended)
        .finish()

    // Nothing that's unwanted after a change comes as a surprise.
    expect planner.get("{path}/coverage").json_at("surplus") == preview.json_at("surplus")
  }
}

data Acceptance is Json { change: Flat<Change>, accepted_loss: Int }

fn accept(planner: TestClient, path: Str, change: Change, loss: Int) -> Reply {
  planner.post("{path}/changes", json.encode(Acceptance {
    change: Flat(change),
    accepted_loss: loss,
  }))
}

fn take_step(planner: TestClient, path: Str, edit model: Model, step: Step) {
  match step {
    :confirm(offer) => {
      reply = planner.post("{path}/confirmations", json.encode(offer.confirmation()))
      expect is_outcome(reply, 201, refusal_of(() => model = model.confirmed(offer)))
    }
    :pay(transfer) => {
      reply = planner.post("{path}/payments", json.encode(transfer.payment()))
      expect is_outcome(reply, 201, refusal_of(() => model = model.paid(transfer)))
    }
    :change(proposal) => propose(planner, path, edit model, proposal)
    :rename(asked) => {
      reply = rename(planner, path, json.encode(asked.rename()))
      var body = ""
      expected = refusal_of(() => body = json.encode(model.rename(asked)))
      expect is_outcome(reply, 200, expected)
      if expected is none { expect reply.body == body }
    }
    :wait(days) => {
      skip_days(days)
      model = model.waited(days)
    }
  }

  expect_shown(planner, path, model)
}

// Plays a history on the server and on the model. The planner has a second itinerary, whose rows
// mustn't be read or changed.
fn play(history: History) {
  with_server(() => {
    ann = add_planner("ann")
    other = sell_and_confirm(ann)
    _ = pay(ann, other, "r0", 1)
    untouched = ann.get(other).body

    var model = Model(history)
    path = sell(
      ann,
      json.object()
        .put("couple", "Ada and Lin")
        .put("currency", "EUR")
        .put("price", model.price)
        .put("fee", model.fee)
        .put("notice_days", model.notice)
        .put("lines", model.lines())
        .finish(),
    )
    expect_shown(ann, path, model)
    for step in history.steps { take_step(ann, path, edit model, step) }

    reply = cancel(ann, path, model.charges(model.today).sum())
    expected = refusal_of(() => model = model.canceled(model.today))
    expect is_outcome(reply, 200, expected)
    if expected is none { expect_statement(reply, model) }

    expect_shown(ann, path, model)
    for step in history.afterward { take_step(ann, path, edit model, step) }

    expect ann.get(other).body == untouched
  })
}

test "the server agrees with a plain model" (history: History) {
  set_time_limit(120s)
  play(history)
}

// A quick run generates only a few histories, so this one has every kind of change that's saved.
test "the server agrees with the model on an eventful history" {
  villa_nights = Span { service: :villa, offset: 0, extra_nights: 3, extra_guests: 1 }
  boat_day = Span { service: :boat, offset: 1 }
  late_boat = Span { service: :boat, offset: 3, extra_nights: 3 }
  offer = Offer {
    reference: Reference { number: 1 },
    span: villa_nights,
    deposit_day: 5,
    deposit: 3,
    charge_day: 2,
    charge: 2,
  }

  transfer = Transfer { reference: Reference { number: 1 }, size: 0 }
  play(History {
    extra_notice: 1,
    plan: [villa_nights, boat_day],
    steps: [
      :pay(transfer),
      :wait(1),
      :confirm(offer),
      :confirm(Offer { ..offer, span: boat_day }),
      :confirm(Offer { ..offer, span: late_boat }),
      :wait(2),
      :change(Proposal { fee: 2 }),
      :change(Proposal {
        altered: [
          Altered { index: 2, asked: :trim(true, false, false) },
          Altered {
            index: 0,
            asked: :deal(Deal { span: villa_nights, cost: 1, charge_day: 2 }),
            agreed: 1,
          },
        ],
      }),
      :change(Proposal { dropped: Dropped { index: 2, agreed: 1 } }),   // 10, and not the terms' 30
      :pay(Transfer { reference: Reference { number: 2 }, size: 14 }),  // 170 goes back
      :wait(3),
      // This strands the boat, and moves the villa by two nights.
      :change(Proposal { plan: [Span { ..villa_nights, offset: 1 }], price: 2 }),
      :rename(Correction { supplier: 1, new_supplier: 3 }),
      :rename(Correction { supplier: 3, service: :villa, new_service: :boat }),
      :pay(Transfer { ..transfer, reference: Reference { number: 3 } }),
      :pay(Transfer { ..transfer, reference: Reference { number: 4 } }),  // more than the price
      :wait(1),
    ],
    afterward: [
      :wait(5),
      :confirm(offer),
      :change(Proposal { fee: 0 }),
      :rename(Correction { supplier: 3, new_supplier: 0 }),
      :pay(Transfer { reference: Reference { number: 5 }, size: 14 }),
    ],
  })
}

// ## Every route

test "another planner gets 404 from every route of an itinerary" {
  with_server(() => {
    (ann, bo) = (add_planner("ann"), add_planner("bo"))
    trip = sell_and_confirm(ann)
    for stranger in [bo, admin()] {
      for view in ["", "/coverage", "/exposure", "/schedule", "/cancellation"] {
        expect stranger.get("{trip}{view}").status() == 404
      }

      expect confirm(stranger, trip, "DT-2", boat, boat_terms).status() == 404
      expect pay(stranger, trip, "wire", 1).status() == 404
      expect stranger.post("{trip}/changes/preview", `{}`).status() == 404
      expect stranger.post("{trip}/changes", `{}`).status() == 404
      expect rename(stranger, trip, `{"supplier":"Coral Isle","new_supplier":"X"}`).status() == 404
      expect cancel(stranger, trip, 0).status() == 404
    }
  })
}

// Changes all that `trip`'s routes show, and then sells another itinerary and cancels it.
fn do_business(planner: TestClient, trip: Str) -> Reply {
  expect pay(planner, trip, "wire 1", 2300).status() == 201
  expect confirm(planner, trip, "CI-1", villa, villa_terms).status() == 201
  expect planner.post("{trip}/changes", `{"price":9000,"fee":700,"lines":[` + villa + "]}").status()
    == 200

  sold = planner.post("/itineraries", sale_of())
  expect cancel(planner, "/itineraries/{sold.int_at("id")}", 0).status() == 200
  sold
}

// The access test below knows a leak by its text, and a schedule or a quote has only numbers. This
// compares every reply to an outsider, byte for byte, with and without Ann's business.
test "no reply depends on another planner's itineraries" {
  set_time_limit(5m)

  // Ids come from one counter, so a new itinerary's id tells how many have been sold (NOTES.md).
  two_worlds.run(
    with_server,
    worlds => {
      (ann, bo) = (add_planner("ann"), add_planner("bo"))
      (trip, own) = (sell(ann), sell(bo))
      sold = worlds.secretly(owner: ann, outsiders: [bo, admin()], () => do_business(ann, trip))

      // Ann's references aren't taken for Bo.
      expect pay(bo, own, "wire 1", 100).status() == 201
      expect confirm(bo, own, "CI-1", villa, villa_terms).status() == 201
      for path in [own, trip, "/itineraries/{sold.int_at("id")}"] {
        for outsider in [bo, admin()] { _ = outsider.post("{path}/changes", `{"fee":400}`) }
      }
    },
    except: ["POST /itineraries"],
  )
}

// Booking 1 is the villa, whose charge is in force, and 2 and 3 are boats.
fn sell_three_bookings(planner: TestClient) -> Text {
  trip = sell(planner, sale_of("{week},{boat}"))
  terms = `{"cost":1400,"charges":[{"from":"2027-02-01","amount":700}]}`
  expect confirm(planner, trip, "CI-1", week, terms).status() == 201
  for reference in ["DT-1", "DT-2"] {
    expect confirm(planner, trip, reference, boat, boat_terms).status() == 201
  }

  trip
}

// Changes of each kind, with the status and the loss that each has in turn on that itinerary.
const probes: List<(Text, Int, Int)> = [
  (change_of(lines: "{stay_of("2030-06-02", "2030-06-10", 3)},{boat}"), 200, 0),
  (change_of(amendment_of(1, "2030-06-02", "2030-06-08", 1)), 200, 400),
  (change_of(amendment_of(1, "2030-06-02", "2030-06-08", 2)), 409, 0),
  (change_of(amendment_of(1, "2030-06-03", "2030-06-08", 1, charge: 7)), 200, 7),
  (change_of(amendment_of(2, "2030-06-01", "2030-06-02", terms: boat_terms, charge: 20)), 200, 20),
  (change_of(amendment_of(3, "2030-06-01", "2030-06-02", terms: `{"cost":9000}`)), 409, 0),
  (change_of(amendment_of(4, "2030-06-01", "2030-06-02", terms: boat_terms)), 409, 0),
  (`{"release":[{"booking":4}]}`, 409, 0),
  (`{"release":[{"booking":2,"charge":1}]}`, 409, 0),
  (`{"release":[{"booking":2}]}`, 200, 0),
  (
    change_of(
      amendment_of(3, "2030-06-01", "2030-06-02", terms: boat_terms),
      week,
      also: `"release":[{"booking":1,"charge":9}]`,
    ),
    200,
    9,
  ),
]

// Previews and makes each of them, and returns the replies' bodies.
fn probe(planner: TestClient, trip: Str, is_own: Bool) -> List<Text> {
  probes.flat_map(((change, status, loss)) => {
    accepted = "\{\"accepted_loss\":{loss},{change[1..]}"
    [preview_of(planner, trip, change), planner.post("{trip}/changes", accepted)].map(reply => {
      expect reply.status() == if is_own { status } else { 404 }
      copy reply.body
    })
  })
}

// All that Bo and the admin are sent, for their own itineraries and for the ids that Ann's have or
// would have.
fn outsiders_replies(has_business: Bool) -> List<Text> {
  var replies = List<Text>()
  with_server(() => {
    (ann, outsiders) = (add_planner("ann"), [add_planner("bo"), admin()])
    trips = outsiders.map(outsider => sell_three_bookings(outsider))
    if has_business {
      // Her bookings have the same numbers, references and nights, and only she has a fourth.
      trip = sell_three_bookings(ann)
      expect trip == "/itineraries/3"
      expect confirm(ann, trip, "CI-2", week, `{"cost":100}`).status() == 201
      moved = amendment_of(1, "2030-06-02", "2030-06-09", 4, `{"cost":200}`, 30)
      expect ann.post(
        "{trip}/changes",
        change_of(moved, loss: 30, also: `"release":[{"booking":2}]`),
      ).status() == 200
      expect rename(ann, trip, `{"supplier":"Dhoni Tours","new_supplier":"Reef"}`).status() == 200
      expect pay(ann, trip, "wire 1", 2300).status() == 201
      expect cancel(ann, sell_three_bookings(ann), 700).status() == 200
    }

    for at, outsider in outsiders {
      for path in ["/itineraries/3", "/itineraries/4", trips[at]] {
        replies.append(probe(outsider, path, path == trips[at]))
        for supplier in ["Reef", "Dhoni Tours"] {
          replies.push(rename(outsider, path, rename_of(supplier, "Coral Isle")).body)
        }
      }
    }
  })

  replies
}

// A change's inputs have to agree with each other, and the tests around this one vary one at a
// time. These aren't in the scene above, which would go on to try every date in them on every
// route.
test "no reply to a preview, a change or a rename depends on another planner's business" {
  (alone, beside_ann) = (outsiders_replies(false), outsiders_replies(true))
  expect alone.size == beside_ann.size
  for at, reply in alone { expect beside_ann[at] == reply }
}

fn set_up_planner(name: Str) -> Customer {
  planner = add_planner(name)
  own_service = stay_of("2027-06-03", "2027-06-04", supplier: "Dhoni Tours", service: name)
  own_supplier = stay_of("2027-06-03", "2027-06-04", supplier: "{name} Tours", service: "Boat")
  trip = sell(planner, sale_of("{villa},{own_service}", couple: "{name} and Noor"))
  _ = confirm(planner, trip, name, villa, villa_terms.replace("04-01", "02-01"))
  _ = pay(planner, trip, name, 2000)
  for spare in 1..=4 {
    _ = confirm(planner, trip, "{name} {spare}", own_supplier, boat_terms)
  }

  _ = planner.post("{trip}/changes", `{"release":[{"booking":4},{"booking":5}]}`)
  _ = planner.post("{trip}/changes/preview", `{"release":[{"booking":1,"charge":1},{"booking":2}]}`)
  moved = amendment_of(3, "2030-06-01", "2030-06-02", terms: boat_terms, charge: 0)
  _ = planner.post("{trip}/changes/preview", change_of(moved))
  _ = planner.post("{trip}/changes", change_of(moved, loss: 0, also: `"price":10000,"fee":500`))

  lines = `{"lines":[` + "{villa},{own_service}" + "]}"
  expect planner.post("{trip}/changes/preview", lines).status() == 200
  expect planner.post("{trip}/changes", lines).status() == 200
  respelling = `{"supplier":"Coral Isle","service":"Water villa","new_supplier":"CORAL ISLE","new_service":"Water Villa"}`
  expect rename(planner, trip, respelling).status() == 200

  // Every planner's pages have the same dates. Unless both have been shown one, it's taken for a
  // leak.
  _ = planner.get("{trip}/exposure?from={planner.get("{trip}/exposure?limit=1").text_at("next")}")
  _ = cancel(planner, sell(planner, sale_of(couple: "Mia and {name}")), 0)
  _ = planner.get("/itineraries?after={planner.get("/itineraries?limit=1").text_at("next")}")
  Customer { people: [planner] }
}

// The access test tries another planner's id in each number that a request has. These ids are above
// any amount, party or booking's number, so it can't take a caller's own figure for one.
fn with_large_ids(scene: fn()) {
  inserts: List<Sql> = ["alter sequence itinerary_id_seq restart with 2000000000000"]
  with_saved_rows(Migrations.steps, inserts, scene)
}

// This finds each route by itself, and fails if one planner can see or change another's data.
test "each route keeps planners apart" {
  set_time_limit(5m)

  // Only staff can call the routes for accounts.
  access_test.run(with_large_ids, set_up_planner, [:untested("/accounts/*")])
}

test "no sequence of requests gets a 500" (seed: request_search.Seed) {
  set_time_limit(5m)
  request_search.run(with_server, seed, set_up_planner)
}
