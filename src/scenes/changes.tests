// Previewing and making changes. amendments.tests has those that amend a booking.
import tasks
import /src/main { with_server }
import /src/rules/units { Day }
import ./helpers/bodies {
  amendment_of, boat, boat_terms, change_of, isle_boat, june_villa, paid_terms, stay_of, villa,
  villa_terms, week,
}
import ./helpers/callers { add_planner }
import ./helpers/days { skip_days }
import ./helpers/honeymoons { four_nights, paid_villa, with_honeymoon }
import ./helpers/replies { bad_field, installments, refusal }
import ./helpers/requests { confirm, preview_of, sell, sell_and_confirm }

with main

// ## Releases

test "dropping a line releases its booking, once the planner accepts today's charge" {
  with_server(() => {
    ann = add_planner("ann")
    trip = sell_and_confirm(ann)
    skip_days(31)

    change = `{"price":4000,"lines":[` + boat + `],"accepted_loss":1500}`
    expect refusal(ann.post("{trip}/changes", change.replace("1500", "0")))
      == "409 loss_not_accepted"
    expect refusal(ann.post("{trip}/changes", change.replace("4000", "2799"))) == "409 over_price"
    expect ann.post("{trip}/changes", change).int_at("loss") == 1500

    shown = ann.get(trip)
    expect shown.json_at("lines") == "[{boat}]" and shown.int_at("lost") == 1500
    expect shown.json_at("bookings.0.release") == `{"on":"2027-04-01","charge":1500}`
    expect installments(ann, trip) == [
      "2027-03-01 500 overdue",
      "2027-03-13 1000 overdue",
      "2027-03-25 500 overdue",
      "2027-04-24 400",
      "2027-05-27 1600",
    ]

    // Putting the line back doesn't bring the booking back, but it can be confirmed anew.
    expect ann.post("{trip}/changes", `{"lines":[` + "{villa},{boat}" + "]}").status() == 200
    expect ann.get("{trip}/coverage").int_at("unconfirmed.0.nights.size") == 4
    expect confirm(ann, trip, "CI-1", villa, boat_terms).int_at("number") == 3
  })
}

test "a change lists the booking that it releases, with no preview, and again on a retry" {
  with_honeymoon(four_nights, (ann, trip) => {
    change = `{"lines":[` + stay_of("2030-07-01", "2030-07-05") + "]}"
    retrying = ann.with_header("idempotency-key", "k")
    for _ in 0..2 {
      expect retrying.post("{trip}/changes", change).body
        == `{"loss":0,"released":[{"booking":1,"stay":` + june_villa + `,"charge":0}],"amended":[]}`
    }

    expect ann.post("{trip}/changes", change).body == `{"loss":0,"released":[],"amended":[]}`
  })
}

test "a change with several faults is refused for the first of them" {
  with_honeymoon(paid_villa, (ann, trip) => {
    cut = amendment_of(2, "2030-06-01", "2030-06-06")
    refused: List<(Text, Text)> = [
      (change_of(cut, also: `"price":1,"release":[{"booking":2}]`), "bad_release"),
      (change_of(cut, also: `"price":1`), "bad_amendment"),
      (`{"price":199999,"release":[{"booking":1}]}`, "over_price"),
      (`{"price":200000,"release":[{"booking":1}]}`, "loss_not_accepted"),
    ]

    for (change, code) in refused {
      expect refusal(ann.post("{trip}/changes", change)) == "409 {code}"
    }
  })
}

// ## Previews

test "a preview saves nothing, and goes stale when a charge rises" {
  with_server(() => {
    ann = add_planner("ann")
    trip = sell_and_confirm(ann)
    moved = stay_of("2027-06-04", "2027-06-05", supplier: "Dhoni Tours", service: "Boat")
    change = `{"lines":[` + "{villa},{moved}" + "]}"
    before = ann.get(trip).body

    preview = ann.post("{trip}/changes/preview", change)
    expect preview.int_at("loss") == 0 and preview.int_at("released.0.booking") == 2
    expect preview.json_at("to_reconfirm.0.nights") == `[{"night":"2027-06-04","guests":2}]`
    expect ann.get(trip).body == before

    skip_days(61)
    expect refusal(ann.post("{trip}/changes", change)) == "409 loss_not_accepted"
    expect ann.post("{trip}/changes/preview", change).int_at("loss") == 400
    expect refusal(ann.post("{trip}/changes/preview", `{"price":7000}`)) == "409 over_price"
  })
}

test "a preview shows a booking for the wrong day, unless the change releases it" {
  with_honeymoon(paid_villa, (ann, trip) => {
    both = change_of(lines: "{week},{isle_boat("Coral Isle")}")
    expect ann.post("{trip}/changes", both).status() == 200
    terms = `{"cost":80000,"charges":[{"from":"2030-03-01","amount":20000}]}`
    _ = confirm(ann, trip, "CI-900", stay_of("2030-06-03", "2030-06-04", service: "Boat"), terms)

    kept = preview_of(ann, trip, change_of(lines: week))
    expect kept.int_at("loss") == 0
    expect kept.json_at("released") == "[]" and kept.json_at("partly_lost") == "[]"
    expect kept.json_at("surplus") == `[{"booking":2,"nights":[{"night":"2030-06-03","guests":2}]}]`

    released = preview_of(ann, trip, change_of(lines: week, also: `"release":[{"booking":2}]`))
    expect released.int_at("loss") == 20_000 and released.json_at("surplus") == "[]"
  })
}

test "a preview shows the nights that an amendment books twice" {
  with_honeymoon(paid_villa, (ann, trip) => {
    shorter = change_of(amendment_of(1, "2030-06-01", "2030-06-05", terms: paid_terms))
    expect ann.post("{trip}/changes", shorter).status() == 200
    _ = confirm(ann, trip, "CI-882", stay_of("2030-06-05", "2030-06-08"), `{"cost":150000}`)

    back = change_of(amendment_of(1, "2030-06-01", "2030-06-08", terms: paid_terms))
    preview = preview_of(ann, trip, back)
    nights = [5, 6, 7].map(day => "\{\"night\":\"2030-06-0{day}\",\"guests\":2}").join(",")
    expect preview.int_at("loss") == 0
    expect preview.json_at("surplus")
      == "[\{\"booking\":1,\"nights\":[{nights}]},\{\"booking\":2,\"nights\":[{nights}]}]"

    expect ann.post("{trip}/changes", back).status() == 200
    expect ann.get("{trip}/coverage").json_at("surplus") == preview.json_at("surplus")
  })
}

test "a stay that can't be saved is refused in a preview too, with its field" {
  with_server(() => {
    ann = add_planner("ann")
    (trip, route) = (sell(ann), each("changes/preview", "changes"))
    with_nul = `{"lines":[` + stay_of("2027-06-03", "2027-06-04", service: "Boat\0") + "]}"
    expect bad_field(ann.post("{trip}/{route}", with_nul)) == "400 lines[0].service"
    in_year_zero = `{"lines":[` + stay_of("0000-06-03", "0000-06-04") + "]}"
    expect bad_field(ann.post("{trip}/{route}", in_year_zero)) == "400 lines[0]"
  })
}

// A few at a time, since starting a server costs more than a request.
type Tries = List<(Text, Day)> where it.size <= 8

test "any name and date is either saved as it was sent, or refused by its field" (tries: Tries) {
  set_time_limit(120s)
  with_server(() => {
    ann = add_planner("ann")
    trip = sell(ann)
    for (name, night) in tries {
      // The last day has none after it, so that stay has no nights.
      next = Day.of(Int(night) + 1) else night
      named = stay_of("2027-06-03", "2027-06-04", service: name)
      for line in [named, stay_of("{night}", "{next}")] {
        change = `{"lines":[` + line + "]}"
        preview = ann.post("{trip}/changes/preview", change)
        made = ann.post("{trip}/changes", change)
        if preview.status() == 200 {
          expect made.status() == 200 and ann.get(trip).json_at("lines.0") == line
        } else {
          expect bad_field(preview).starts_with("400 lines[0]") and made.body == preview.body
        }
      }
    }
  })
}

// ## Several requests at once

test "of two releases of a booking at once, only one happens" {
  with_server(() => {
    ann = add_planner("ann")
    trip = sell_and_confirm(ann)
    statuses =
      tasks.map_index(2, _ => ann.post("{trip}/changes", `{"release":[{"booking":2}]}`).status())
    expect statuses.sorted() == [200, 409]
    expect bad_field(ann.post("{trip}/changes", `{"release":[{"booking":1},{"booking":1}]}`))
      == "400 release"
  })
}

test "of a price cut and a confirmation at once, only one gets the room in the price" {
  with_server(() => {
    ann = add_planner("ann")
    (trip, cutter) = (sell(ann), each(0, 1))
    replies = tasks.map_index(2, i => if i == cutter {
      ann.post("{trip}/changes", `{"price":6499}`)
    } else {
      confirm(ann, trip, "CI-1", villa, villa_terms)
    })

    expect replies.filter(reply => reply.status() > 201).map(refusal) == ["409 over_price"]
    expect ann.get(trip).int_at("uncommitted")
      == if replies[cutter].status() == 200 { 5999 } else { 3500 }
  })
}

test "a booking that races a change is listed in its reply, or else is still live" {
  with_server(() => {
    ann = add_planner("ann")
    (trip, changer) = (sell(ann), each(0, 1))
    replies = tasks.map_index(2, i => if i == changer {
      ann.post("{trip}/changes", `{"lines":[` + villa + "]}")
    } else {
      confirm(ann, trip, "DT-1", boat, boat_terms)
    })

    expect replies[1 - changer].status() == 201
    is_released = ann.get(trip).json_at("bookings.0").contains(`"release"`)
    expect replies[changer].json_at("released")
      == if is_released { `[{"booking":1,"stay":` + boat + `,"charge":0}]` } else { "[]" }
  })
}
