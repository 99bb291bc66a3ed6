// The couple's installments.
import tasks
import /src/main { with_server }
import ./helpers/bodies { boat, june_villa, sale_of, stay_of, week }
import ./helpers/callers { add_planner }
import ./helpers/days { skip_days, skip_to }
import ./helpers/honeymoons { four_nights, paid_villa, villa_week, week_schedule, with_honeymoon }
import ./helpers/replies { bad_field, installments }
import ./helpers/requests { cancel, confirm, pay, sell, sell_and_confirm }

with main

// ## Setting it

test "a schedule collects each rise a week ahead, and the rest a week before the trip" {
  with_honeymoon(four_nights, (ann, trip) => {
    expect installments(ann, trip)
      == ["2030-02-22 150000", "2030-04-24 300000", "2030-05-25 500000"]
  })
}

test "a planner chooses the days of notice, which can't be none" {
  with_server(() => {
    ann = add_planner("ann")
    trip = sell(ann, sale_of(notice_days: 31))
    expect installments(ann, trip) == ["2027-03-01 500", "2027-05-01 9500"]
    expect bad_field(ann.post("/itineraries", sale_of(notice_days: 0))) == "400 notice_days"
  })
}

test "the longest notice is a year, which makes the whole price due at once" {
  with_honeymoon(paid_villa, (ann, _) => {
    trip = sell(ann, sale_of(week, 1_000_000, 50_000, notice_days: 365))
    expect installments(ann, trip) == ["2030-03-05 1000000"]
    expect bad_field(ann.post("/itineraries", sale_of(week, 1_000_000, 50_000, notice_days: 366)))
      == "400 notice_days"
  })
}

test "a deposit and a charge that weren't paid for are overdue" {
  with_honeymoon(villa_week, (ann, trip) => { expect installments(ann, trip) == week_schedule })
}

// ## Setting it again

test "an installment keeps its date when it's overdue, even if the bookings change" {
  with_server(() => {
    ann = add_planner("ann")
    trip = sell_and_confirm(ann)
    expect installments(ann, trip) == [
      "2027-03-01 500", "2027-03-13 1000", "2027-03-25 500", "2027-04-24 3400", "2027-05-25 4600",
    ]

    skip_days(24)
    _ = pay(ann, trip, "wire 1", 700)
    expect installments(ann, trip)[..2] == ["2027-03-13 800 overdue", "2027-03-25 500"]

    _ = confirm(
      ann,
      trip,
      "DT-2",
      boat,
      `{"cost":90,"charges":[{"from":"2027-03-02","amount":90}]}`,
    )
    expect installments(ann, trip)
      == ["2027-03-13 800 overdue", "2027-03-25 590", "2027-04-24 3400", "2027-05-25 4510"]

    _ = pay(ann, trip, "wire 2", 9400)
    expect installments(ann, trip) == [] and ann.get("{trip}/schedule").int_at("overpaid") == 100
  })
}

test "a missed installment is still overdue after an empty change" {
  with_honeymoon(four_nights, (ann, trip) => {
    skip_to("2030-03-05")
    expect ann.post("{trip}/changes/preview", `{}`).json_at("installments")
      == `[{"due_on":"2030-02-22","amount":150000},{"due_on":"2030-04-24","amount":300000},{"due_on":"2030-05-25","amount":500000}]`
    expect ann.post("{trip}/changes", `{}`).body == `{"loss":0,"released":[],"amended":[]}`
    expect installments(ann, trip)
      == ["2030-02-22 150000 overdue", "2030-04-24 300000", "2030-05-25 500000"]
  })
}

test "what a confirmation adds is due that day, and is paid after what was missed" {
  with_honeymoon(four_nights, (ann, trip) => {
    skip_to("2030-03-05")
    june_boat = stay_of("2030-06-02", "2030-06-03", service: "Boat")
    terms = `{"cost":80000,"charges":[{"from":"2030-03-01","amount":20000}]}`
    expect confirm(ann, trip, "CI-2", june_boat, terms).status() == 201
    expect installments(ann, trip)
      == ["2030-02-22 150000 overdue", "2030-03-05 20000", "2030-04-24 300000", "2030-05-25 480000"]

    skip_to("2030-03-08")
    expect ann.post("{trip}/changes", `{}`).status() == 200
    expect pay(ann, trip, "wire", 160_000).status() == 201
    expect installments(ann, trip)
      == ["2030-03-05 10000 overdue", "2030-04-24 300000", "2030-05-25 480000"]
  })
}

test "what's no longer needed comes off the latest missed installments, for good" {
  with_honeymoon(four_nights, (ann, trip) => {
    skip_to("2030-04-28")
    release = `{"release":[{"booking":1,"charge":100000}],"accepted_loss":100000}`
    expect ann.post("{trip}/changes", release).status() == 200
    expect installments(ann, trip) == ["2030-02-22 100000 overdue", "2030-05-25 850000"]

    terms = `{"cost":600000,"charges":[{"from":"2030-04-01","amount":200000}]}`
    expect confirm(ann, trip, "CI-2", june_villa, terms).status() == 201
    expect installments(ann, trip)
      == ["2030-02-22 100000 overdue", "2030-04-28 200000", "2030-05-25 650000"]
  })
}

test "a price cut comes off the last installment, even once that's overdue" {
  with_honeymoon(four_nights, (ann, trip) => {
    skip_to("2030-05-27")
    expect ann.post("{trip}/changes", `{"price":900000}`).status() == 200
    expect installments(ann, trip)
      == ["2030-02-22 150000 overdue", "2030-04-24 300000 overdue", "2030-05-25 400000 overdue"]
  })
}

test "money above the price is overpaid, until it goes back" {
  with_honeymoon(paid_villa, (ann, trip) => {
    release = `{"release":[{"booking":1}],"price":200000,"accepted_loss":150000}`
    expect ann.post("{trip}/changes", release).status() == 200
    expect ann.get("{trip}/schedule").body
      == `{"price":200000,"received":250000,"overpaid":50000,"installments":[]}`

    expect cancel(ann, trip, 150_000).status() == 200
    for reference in ["sent back", "bounce"] {
      expect pay(ann, trip, reference, -250_000).status() == 201
    }

    expect ann.get("{trip}/schedule").body
      == `{"price":200000,"received":-250000,"overpaid":0,"installments":[]}`
  })
}

test "confirmations and changes at once leave a missed installment as it was" {
  with_server(() => {
    ann = add_planner("ann")
    trip = sell_and_confirm(ann)
    skip_days(14)
    terms = `{"cost":90,"charges":[{"from":"2027-03-02","amount":90}]}`
    statuses = tasks.map_index(4, i => if i % 2 == 0 {
      ann.post("{trip}/changes", `{}`).status()
    } else {
      confirm(ann, trip, "DT-2 {i}", boat, terms).status()
    })

    expect statuses == [200, 201, 200, 201]
    expect installments(ann, trip)[..3]
      == ["2027-03-01 500 overdue", "2027-03-13 1000 overdue", "2027-03-15 180"]
  })
}
