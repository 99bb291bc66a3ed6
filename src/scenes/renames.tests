// Correcting a supplier's or a service's name.
import tasks
import server/scenarios { TestClient }
import /src/main
import ./helpers/bodies {
  amendment_of, change_of, isle_boat, isle_villa, reef_boat, rename_of, sale_of, stay_of, week,
}
import ./helpers/callers { add_planner }
import ./helpers/honeymoons { mistyped_isle, three_lines, week_schedule, with_honeymoon }
import ./helpers/replies { bad_field, installments, refusal, unconfirmed_lines }
import ./helpers/requests { cancel, confirm, preview_of, rename, sell }

with main

const correction: Text = rename_of(" CORRAL isle", "Coral Isle")

fn money_shown(planner: TestClient, trip: Str) -> List<Text> {
  ["schedule", "exposure", "cancellation"].map(view => planner.get("{trip}/{view}").body)
}

test "a corrected supplier keeps its booking, and no money moves" {
  with_honeymoon(mistyped_isle, (ann, trip) => {
    before = money_shown(ann, trip)
    expect rename(ann, trip, correction).body == `{"lines":2,"bookings":[1]}`

    shown = ann.get(trip)
    expect shown.json_at("lines") == "[{three_lines("Coral Isle")}]"
    expect shown.json_at("bookings.0.confirmation.stay") == week
    expect shown.json_at("bookings.0.amendments") == "[]"
    expect shown.int_at("lost") == 0 and shown.int_at("uncommitted") == 250_000
    expect unconfirmed_lines(ann, trip) == [isle_boat("Coral Isle"), reef_boat]
    expect ann.get("{trip}/coverage").json_at("surplus") == "[]"
    expect ann.get("{trip}/cancellation").int_at("charges") == 210_000
    expect installments(ann, trip) == week_schedule and money_shown(ann, trip) == before
    expect refusal(rename(ann, trip, correction)) == "409 no_such_name"
  })
}

test "a rename that's retried under its key gets the first reply" {
  with_honeymoon(mistyped_isle, (ann, trip) => {
    retrying = ann.with_header("idempotency-key", "k")
    for _ in 0..2 {
      reply = rename(retrying, trip, correction)
      expect reply.status() == 200 and reply.body == `{"lines":2,"bookings":[1]}`
    }
  })
}

test "a mistyped confirmation fills its line once it's renamed" {
  with_honeymoon(mistyped_isle, (ann, trip) => {
    mistyped = stay_of("2030-06-04", "2030-06-05", supplier: "Reef Gides", service: "Boat")
    _ = confirm(ann, trip, "RG-1", mistyped, `{"cost":40000}`)
    expect ann.get("{trip}/coverage").json_at("surplus")
      == `[{"booking":2,"nights":[{"night":"2030-06-04","guests":2}]}]`

    expect rename(ann, trip, `{"supplier":"Reef Gides","new_supplier":"Reef Guides"}`).body
      == `{"lines":0,"bookings":[2]}`
    expect ann.get("{trip}/coverage").json_at("surplus") == "[]"
    expect unconfirmed_lines(ann, trip) == [isle_boat("Corral Isle")]
  })
}

test "a rename of one service leaves the supplier's others, and other suppliers'" {
  with_honeymoon(mistyped_isle, (ann, trip) => {
    of_boat = `{"supplier":"Corral Isle","service":"boat","new_service":"Sunset Dhoni"}`
    expect rename(ann, trip, of_boat).body == `{"lines":1,"bookings":[]}`
    of_villa = `{"supplier":"Corral Isle","service":"Villa","new_supplier":"Coral Isle","new_service":"Water Villa"}`
    expect rename(ann, trip, of_villa).body == `{"lines":1,"bookings":[1]}`

    water_villa = stay_of("2030-06-01", "2030-06-08", service: "Water Villa")
    dhoni = stay_of("2030-06-02", "2030-06-03", supplier: "Corral Isle", service: "Sunset Dhoni")
    expect ann.get(trip).json_at("lines") == "[{water_villa},{dhoni},{reef_boat}]"
    expect ann.get(trip).json_at("bookings.0.confirmation.stay") == water_villa
    expect unconfirmed_lines(ann, trip) == [dhoni, reef_boat]
  })
}

test "a rename can correct capitals alone" {
  with_honeymoon(mistyped_isle, (ann, trip) => {
    for _ in 0..2 {
      expect rename(ann, trip, `{"supplier":"Corral Isle","new_supplier":"CORRAL ISLE"}`).body
        == `{"lines":2,"bookings":[1]}`
      expect ann.get(trip).json_at("lines") == "[{three_lines("CORRAL ISLE")}]"
      expect ann.get(trip).json_at("bookings.0.confirmation.stay") == isle_villa("CORRAL ISLE")
    }
  })
}

test "released bookings and earlier stays keep the names that they had" {
  with_honeymoon(mistyped_isle, (ann, trip) => {
    cut = change_of(amendment_of(1, "2030-06-01", "2030-06-06"), loss: 60_000)
    expect ann.post("{trip}/changes", cut).status() == 200
    _ = confirm(ann, trip, "CI-900", isle_boat("Corral Isle"), `{"cost":30000}`)
    expect ann.post("{trip}/changes", `{"release":[{"booking":2}]}`).status() == 200

    expect rename(ann, trip, correction).body == `{"lines":2,"bookings":[1]}`
    shown = ann.get(trip)
    expect shown.int_at("lost") == 60_000 and shown.int_at("bookings.0.amendments.size") == 1
    expect shown.text_at("bookings.1.confirmation.stay.supplier") == "Corral Isle"
    expect shown.text_at("bookings.0.amendments.0.was.stay.supplier") == "corral isle"
    expect refusal(rename(ann, trip, correction)) == "409 no_such_name"

    again = change_of(amendment_of(1, "2030-06-01", "2030-06-05"), loss: 30_000)
    expect ann.post("{trip}/changes", again).int_at("loss") == 30_000
    expect ann.get(trip).text_at("bookings.0.amendments.1.was.stay.supplier") == "Coral Isle"
  })
}

test "a later change goes by the new name, and other itineraries keep the old one" {
  with_honeymoon(mistyped_isle, (ann, trip) => {
    other = sell(ann, sale_of(isle_villa("Corral Isle")))
    _ = confirm(ann, other, "CI-881", isle_villa("Corral Isle"), `{"cost":100}`)
    untouched = ann.get(other).body
    expect rename(ann, trip, correction).status() == 200
    expect ann.get(other).body == untouched

    same = preview_of(ann, trip, change_of(lines: three_lines("Coral Isle")))
    expect same.int_at("loss") == 0
    expect same.json_at("released") == "[]" and same.json_at("to_reconfirm") == "[]"

    boats = preview_of(ann, trip, change_of(lines: "{isle_boat("Coral Isle")},{reef_boat}"))
    expect boats.json_at("released") == `[{"booking":1,"stay":` + week + `,"charge":210000}]`
  })
}

test "a rename that's refused changes nothing" {
  with_honeymoon(mistyped_isle, (ann, trip) => {
    before = ann.get(trip).body
    expect rename(ann, trip, `{"supplier":"Corral Isle"}`).status() == 400
    expect rename(ann, trip, `{"supplier":"Corral Isle","new_service":"Suite"}`).status() == 400
    for name in ["", " ", "x".repeat(101), "x\0"] {
      expect bad_field(rename(ann, trip, rename_of(" CORRAL isle", name))) == "400 new_supplier"
    }

    absent = `{"supplier":"Reef Guides","service":"Villa","new_service":"Suite"}`
    expect refusal(rename(ann, trip, absent)) == "409 no_such_name"
    expect rename(add_planner("bo"), trip, correction).status() == 404
    expect ann.get(trip).body == before

    expect cancel(ann, trip, 210_000).status() == 200
    expect refusal(rename(ann, trip, correction)) == "409 canceled"
    expect refusal(rename(ann, trip, rename_of(" Other isle", "Coral Isle"))) == "409 canceled"
  })
}

test "a rename can't make one confirmation fill two lines, or count twice" {
  with_honeymoon(mistyped_isle, (ann, trip) => {
    _ = confirm(ann, trip, "ci-881", week, `{"cost":100}`)
    before = ann.get(trip).body
    onto_villa = `{"supplier":"Corral Isle","service":"Boat","new_service":"villa"}`
    expect refusal(rename(ann, trip, onto_villa)) == "409 overlapping_lines"
    expect refusal(rename(ann, trip, correction)) == "409 repeated_confirmation"
    expect ann.get(trip).body == before
  })
}

test "of a rename and a confirmation at once that would repeat a reference, only one happens" {
  with_honeymoon(mistyped_isle, (ann, trip) => {
    renamer = each(0, 1)
    replies = tasks.map_index(2, i => if i == renamer {
      rename(ann, trip, correction)
    } else {
      confirm(ann, trip, "CI-881", week, `{"cost":100}`)
    })

    expect replies.filter(reply => reply.status() > 201).map(refusal)
      == ["409 repeated_confirmation"]
    expect ann.get(trip).int_at("bookings.size")
      == if replies[renamer].status() == 200 { 1 } else { 2 }
  })
}

test "a cut and two renames at once leave the booking with its line's name" {
  with_honeymoon(mistyped_isle, (ann, trip) => {
    (names, cutter) = (["A", "B", "C"], each(0..3))
    statuses = tasks.map_index(3, i => if i == cutter {
      ann.post(
        "{trip}/changes",
        change_of(amendment_of(1, "2030-06-01", "2030-06-06"), loss: 60_000),
      ).status()
    } else {
      rename(ann, trip, rename_of(" CORRAL isle", names[i])).status()
    })

    expect statuses[cutter] == 200 and statuses.sorted() == [200, 200, 409]
    winner =
      names[if statuses[(cutter + 1) % 3] == 200 { (cutter + 1) % 3 } else { (cutter + 2) % 3 }]
    shown = ann.get(trip)
    expect shown.json_at("lines") == "[{three_lines(winner)}]" and shown.int_at("lost") == 60_000
    expect shown.json_at("bookings.0.confirmation.stay")
      == stay_of("2030-06-01", "2030-06-06", supplier: winner)
  })
}
