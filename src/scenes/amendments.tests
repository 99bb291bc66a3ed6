// Giving a booking other dates, guests or terms.
import tasks
import server/scenarios { TestClient }
import /src/main
import ./helpers/bodies {
  amendment_of, change_of, move_to_july, paid_terms, stay_of, week, week_terms,
}
import ./helpers/days { skip_to }
import ./helpers/honeymoons { paid_villa, villa_week, week_schedule, with_honeymoon }
import ./helpers/replies { bad_field, charges_and_refund, installments, refusal }
import ./helpers/requests { cancel, confirm, preview_of }

with main

// ## Amendments that a supplier has agreed to

test "a booking that its supplier agrees to move keeps what's overdue, and its past" {
  with_honeymoon(villa_week, (ann, trip) => {
    july = stay_of("2030-07-01", "2030-07-08")
    terms = `{"cost":770000,"deposits":[],"charges":[{"from":"2030-03-01","amount":231000},{"from":"2030-06-01","amount":539000}]}`
    moved = amendment_of(
      1,
      "2030-07-01",
      "2030-07-08",
      terms: terms.replace(`"deposits":[],`, ""),
      charge: 15_000,
    )
    preview = ann.post("{trip}/changes/preview", change_of(moved, july))
    expect preview.int_at("loss") == 15_000 and preview.int_at("uncommitted") == 165_000
    expect preview.json_at("released") == "[]" and preview.json_at("to_reconfirm") == "[]"

    // A retry doesn't amend it again.
    retrying = ann.with_header("idempotency-key", "k")
    for _ in 0..2 {
      made = retrying.post("{trip}/changes", change_of(moved, july, 15_000))
      expect made.body
        == `{"loss":15000,"released":[],"amended":[{"booking":1,"stay":`
          + july
          + `,"terms":`
          + terms
          + `,"charge":15000}]}`
    }

    expect installments(ann, trip) == [
      "2030-01-25 140000 overdue",
      "2030-02-22 70000 overdue",
      "2030-03-05 36000",
      "2030-05-25 308000",
      "2030-06-24 396000",
    ]

    shown = ann.get(trip)
    expect shown.json_at("bookings.0.confirmation")
      == `{"reference":"CI-881","stay":` + july + `,"terms":` + terms + "}"
    expect shown.json_at("bookings.0.amendments")
      == `[{"on":"2030-03-05","charge":15000,"was":{"stay":`
        + week
        + `,"terms":`
        + week_terms
        + "}}]"
  })
}

test "an amendment's cost and charge have to fit the price that the change leaves" {
  with_honeymoon(villa_week, (ann, trip) => {
    largest = amendment_of(
      1,
      "2030-06-01",
      "2030-06-08",
      terms: `{"cost":1000000000000}`,
      charge: 1_000_000_000_000,
    )
    expect refusal(ann.post("{trip}/changes/preview", change_of(largest))) == "409 over_price"

    dearer = amendment_of(1, "2030-06-01", "2030-06-08", terms: `{"cost":940000}`, charge: 10_001)
    expect refusal(ann.post("{trip}/changes", change_of(dearer, loss: 10_001))) == "409 over_price"
    raised = change_of(dearer, loss: 10_001, also: `"price":1000001`)
    expect ann.post("{trip}/changes", raised).status() == 200
    expect ann.get(trip).int_at("uncommitted") == 0
  })
}

test "a repeated reference is judged on the result of the whole change" {
  with_honeymoon(villa_week, (ann, trip) => {
    _ = confirm(ann, trip, "ci-881", stay_of("2030-06-08", "2030-06-10"), `{"cost":100000}`)
    (moved, cut) = (
      amendment_of(1, "2030-06-02", "2030-06-09", terms: week_terms),
      amendment_of(2, "2030-06-09", "2030-06-10"),
    )
    expect refusal(ann.post("{trip}/changes", change_of(moved))) == "409 repeated_confirmation"

    made = ann.post("{trip}/changes", change_of(each("{moved},{cut}", "{cut},{moved}")))
    expect made.int_at("loss") == 0 and made.int_at("amended.1.terms.cost") == 50_000
    expect [0, 1].map(at => made.int_at("amended.{at}.booking")) == [1, 2]
  })
}

test "an amendment that makes no sense gets 400, with its field" {
  with_honeymoon(villa_week, (ann, trip) => {
    shorter = amendment_of(1, "2030-06-01", "2030-06-06", terms: week_terms)
    too_many =
      List.filled_by(201, at => amendment_of(at + 1, "2030-06-01", "2030-06-06", terms: week_terms))
    faults: List<(Text, Text)> = [
      ("{shorter},{shorter}", "amend"),
      (too_many.join(","), "amend"),
      (shorter.replace(`"guests":2`, `"guests":0`), "amend[0].guests"),
      (shorter.replace("06-06", "06-01"), "amend[0]"),
      (shorter.replace("06-06", "11-29"), "amend[0]"),  // 181 nights
      (shorter.replace("2030-06", "0000-06"), "amend[0]"),
      (shorter.replace("700000", "489999"), "amend[0].terms"),
      (
        amendment_of(1, "2030-06-01", "2030-06-06", terms: week_terms, charge: -1),
        "amend[0].charge",
      ),
    ]

    for (amend, field) in faults {
      expect bad_field(ann.post("{trip}/changes/preview", change_of(amend))) == "400 {field}"
      expect bad_field(ann.post("{trip}/changes", change_of(amend))) == "400 {field}"
    }
  })
}

test "an amendment's dates are refused in the same words as a stay's" {
  with_honeymoon(villa_week, (ann, trip) => {
    (starts_on, ends_on) = each(
      ("2030-06-01", "2030-06-01"),
      ("2030-06-01", "2030-11-29"),  // 181 nights
      ("0000-06-01", "0000-06-02"),
    )

    of_line = preview_of(ann, trip, change_of(lines: stay_of(starts_on, ends_on)))
    of_amendment = preview_of(ann, trip, change_of(amendment_of(1, starts_on, ends_on)))
    expect bad_field(of_line) == "400 lines[0]"
    expect of_amendment.body == of_line.body.replace("lines[0]", "amend[0]")
  })
}

test "amendments at once are all kept, each with the terms that the one before it left" {
  with_honeymoon(villa_week, (ann, trip) => {
    statuses = tasks.map_index(3, i => {
      entry =
        amendment_of(1, "2030-06-01", "2030-06-08", terms: "\{\"cost\":{i + 1}}", charge: i + 1)
      ann.post("{trip}/changes", change_of(entry, loss: i + 1)).status()
    })

    shown = ann.get(trip)
    expect statuses == [200, 200, 200] and shown.int_at("lost") == 6

    var cost = 700_000
    for at in 0..3 {
      expect shown.int_at("bookings.0.amendments.{at}.was.terms.cost") == cost
      cost = shown.int_at("bookings.0.amendments.{at}.charge")
    }

    expect shown.int_at("bookings.0.confirmation.terms.cost") == cost
  })
}

test "an amendment that's sent twice loses its charge once" {
  with_honeymoon(paid_villa, (ann, trip) => {
    retrying = ann.with_header("idempotency-key", "k")
    first = retrying.post("{trip}/changes", move_to_july())
    expect first.status() == 200 and charges_and_refund(ann, trip) == (165_000, 35_000)
    expect retrying.post("{trip}/changes", move_to_july()).body == first.body

    expect refusal(ann.post("{trip}/changes", move_to_july())) == "409 bad_amendment"
    expect refusal(preview_of(ann, trip, move_to_july(loss: none))) == "409 bad_amendment"
    shown = ann.get(trip)
    expect shown.int_at("lost") == 15_000 and shown.int_at("bookings.0.amendments.size") == 1

    expect ann.post("{trip}/changes", move_to_july(charge: each(none, 0), loss: none))
        .int_at("loss")
      == 0
    expect ann.post("{trip}/changes", move_to_july(paid_terms.replace("400", "410"))).status()
      == 200
    expect ann.get(trip).int_at("lost") == 30_000
  })
}

test "an amendment that's sent twice at once loses its charge once" {
  with_honeymoon(paid_villa, (ann, trip) => {
    replies = tasks.map_index(2, _ => ann.post("{trip}/changes", move_to_july()))
    expect replies.filter(reply => reply.status() != 200).map(refusal) == ["409 bad_amendment"]
    expect charges_and_refund(ann, trip) == (165_000, 35_000)
  })
}

test "an amendment that's sent again after another has undone it loses its charge again" {
  with_honeymoon(paid_villa, (ann, trip) => {
    back = change_of(amendment_of(1, "2030-06-01", "2030-06-08", terms: paid_terms), week)
    for change in [move_to_july(), back, move_to_july()] {
      expect ann.post("{trip}/changes", change).status() == 200
    }

    shown = ann.get(trip)
    expect shown.int_at("bookings.0.amendments.size") == 3 and shown.int_at("lost") == 30_000
    expect charges_and_refund(ann, trip) == (180_000, 20_000)
  })
}

// ## Cuts

// The cut that new lines are offered, with its charge and its cost.
fn offered(planner: TestClient, trip: Str, lines: Str) -> Text {
  reply = preview_of(planner, trip, change_of(lines: lines))
  ["cut", "charge_if_cut", "cost_if_cut"]
    .map(part => reply.json_at("partly_lost.0.{part}"))
    .join(" ")
}

test "a villa that's moved by six days can be cut to the night that's still wanted" {
  with_honeymoon(villa_week, (ann, trip) => {
    (line, cut) = (stay_of("2030-06-07", "2030-06-14"), amendment_of(1, "2030-06-07", "2030-06-08"))
    uncut = preview_of(ann, trip, change_of(lines: line))
    expect uncut.int_at("loss") == 0 and uncut.json_at("amended") == "[]"
    expect offered(ann, trip, line) == "{cut} 180000 100000"

    preview = preview_of(ann, trip, change_of(cut, line))
    expect preview.int_at("loss") == 180_000
    expect preview.json_at("released") == "[]" and preview.json_at("partly_lost") == "[]"
    expect preview.int_at("to_reconfirm.0.nights.size") == 6
    expect preview.text_at("to_reconfirm.0.nights.0.night") == "2030-06-08"
    expect preview.json_at("amended.0.terms")
      == `{"cost":100000,"deposits":[{"due_on":"2030-02-01","amount":20000}],"charges":[{"from":"2030-03-01","amount":30000},{"from":"2030-05-01","amount":70000}]}`

    expect refusal(ann.post("{trip}/changes", change_of(cut, line))) == "409 loss_not_accepted"
    expect ann.post("{trip}/changes", change_of(cut, line, 180_000)).json_at("amended")
      == preview.json_at("amended")
    expect ann.get(trip).int_at("lost") == 180_000
      and ann.get(trip).int_at("uncommitted") == 670_000
    expect ann.get("{trip}/cancellation").int_at("charges") == 210_000
    expect installments(ann, trip) == [
      "2030-01-25 140000 overdue",
      "2030-02-22 70000 overdue",
      "2030-04-24 40000",
      "2030-05-31 700000",
    ]
    expect confirm(ann, trip, "CI-881", stay_of("2030-06-08", "2030-06-14"), `{"cost":600000}`)
        .int_at("number")
      == 2
  })
}

test "a second cut goes by what the first left, and neither alters today's charges" {
  with_honeymoon(villa_week, (ann, trip) => {
    terms = `{"cost":100000,"charges":[{"from":"2030-03-01","amount":50000}]}`
    _ = confirm(ann, trip, "CI-2", stay_of("2030-06-02", "2030-06-03", 3, service: "Boat"), terms)
    expect ann.get("{trip}/cancellation").int_at("charges") == 260_000
    for (guests, cost, charge) in [(2, 66_666, 33_333), (1, 33_333, 16_666)] {
      made = ann.post(
        "{trip}/changes",
        change_of(amendment_of(2, "2030-06-02", "2030-06-03", guests), loss: 16_667),
      )
      expect made.int_at("amended.0.charge") == 16_667
        and made.int_at("amended.0.terms.cost") == cost
      expect made.int_at("amended.0.terms.charges.0.amount") == charge
      expect ann.get("{trip}/cancellation").int_at("charges") == 260_000
    }

    shown = ann.get(trip)
    expect shown.int_at("lost") == 33_334
    expect [0, 1].map(at => shown.int_at("bookings.1.amendments.{at}.was.terms.cost"))
      == [100_000, 66_666]
  })
}

test "a cut's agreed charge counts in a cancellation, but not again in a release" {
  with_honeymoon(villa_week, (ann, trip) => {
    preview = preview_of(ann, trip, change_of(amendment_of(1, "2030-06-01", "2030-06-06")))
    expect preview.int_at("loss") == 60_000
    expect preview.json_at("to_reconfirm.0.nights")
      == `[{"night":"2030-06-06","guests":2},{"night":"2030-06-07","guests":2}]`

    agreed = amendment_of(1, "2030-06-01", "2030-06-06", charge: 25_000)
    expect refusal(preview_of(ann, trip, change_of(agreed.replace("25000", "60001"))))
      == "409 bad_amendment"
    expect ann.post("{trip}/changes", change_of(agreed, loss: 25_000)).status() == 200
    expect installments(ann, trip) == [
      "2030-01-25 140000 overdue",
      "2030-02-22 35000 overdue",
      "2030-04-24 200000",
      "2030-05-25 575000",
    ]

    skip_to("2030-05-02")
    release = preview_of(ann, trip, `{"release":[{"booking":1}]}`)
    expect release.int_at("loss") == 350_000 and release.int_at("released.0.charge") == 350_000
    expect refusal(preview_of(ann, trip, `{"release":[{"booking":1,"charge":350001}]}`))
      == "409 bad_release"

    canceled = cancel(ann, trip, 375_000)
    expect canceled.int_at("charges") == 375_000
    expect canceled.json_at("bookings") == `[{"booking":1,"charge":375000}]`
  })
}

test "a cut keeps a first night that has come" {
  with_honeymoon(villa_week, (ann, trip) => {
    for day in ["2030-06-01", "2030-06-03"] {
      skip_to(day)
      expect refusal(preview_of(ann, trip, change_of(amendment_of(1, "2030-06-04", "2030-06-08"))))
        == "409 bad_amendment"
      expect offered(ann, trip, stay_of("2030-06-02", "2030-06-06"))
        == "{amendment_of(1, "2030-06-01", "2030-06-06")} 200000 500000"
    }
  })
}

test "the cut that's offered spans the nights that are wanted, for the most guests" {
  with_honeymoon(villa_week, (ann, trip) => {
    first = stay_of("2030-06-01", "2030-06-03")
    gapped =
      preview_of(ann, trip, change_of(lines: "{first},{stay_of("2030-06-05", "2030-06-08")}"))
    expect gapped.int_at("partly_lost.0.booking") == 1 and not gapped.body.contains("cut")
    expect offered(ann, trip, "{first},{stay_of("2030-06-05", "2030-06-07", 1)}")
      == "{amendment_of(1, "2030-06-01", "2030-06-07")} 30000 600000"
    expect offered(ann, trip, stay_of("2030-06-02", "2030-06-08", 1))
      == "{amendment_of(1, "2030-06-02", "2030-06-08", 1)} 120000 300000"
  })
}

test "a cut that isn't allowed changes nothing" {
  with_honeymoon(villa_week, (ann, trip) => {
    before = ann.get(trip).body
    refused = [
      change_of(amendment_of(1, "2030-06-01", "2030-06-08")),
      change_of(amendment_of(1, "2030-06-06", "2030-06-09")),
      change_of(amendment_of(1, "2030-06-01", "2030-06-02", 3)),
      change_of(amendment_of(2, "2030-06-01", "2030-06-06")),
      change_of(amendment_of(1, "2030-06-01", "2030-06-06"), also: `"release":[{"booking":1}]`),
    ]

    for change in refused {
      expect refusal(ann.post("{trip}/changes", change)) == "409 bad_amendment"
    }

    expect ann.get(trip).body == before and installments(ann, trip) == week_schedule
  })
}
