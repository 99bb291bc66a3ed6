// Recording confirmations, and the coverage that they give.
import tasks
import /src/main { with_server }
import ./helpers/bodies {
  amendment_of, boat, boat_terms, change_of, isle_villa, move_to_july, paid_terms, rename_of,
  stay_of, villa, villa_terms, week,
}
import ./helpers/callers { add_planner }
import ./helpers/honeymoons { Honeymoon, paid_villa, with_honeymoon }
import ./helpers/replies { bad_field, charges_and_refund, refusal }
import ./helpers/requests { confirm, preview_of, rename, sell }

with main

// ## Recording

test "a confirmation is recorded once, and only if the price covers it" {
  with_server(() => {
    ann = add_planner("ann")
    trip = sell(ann)
    expect confirm(ann, trip, "CI-1", villa, villa_terms).int_at("number") == 1
    expect refusal(confirm(ann, trip, "ci-1", villa, boat_terms)) == "409 repeated_confirmation"
    expect refusal(confirm(ann, trip, "DT-1", boat, `{"cost":3501}`)) == "409 over_price"
    expect confirm(ann, trip, "CI-1", boat, `{"cost":3500}`).int_at("number") == 2

    shown = ann.get(trip)
    expect shown.int_at("bookings.size") == 2 and shown.int_at("uncommitted") == 0
    expect shown.json_at("bookings.0.confirmation.stay") == villa
    expect shown.json_at("bookings.0.confirmation.terms") == villa_terms
  })
}

test "of two confirmations at once, only one gets what's left of the price" {
  with_server(() => {
    ann = add_planner("ann")
    trip = sell(ann)
    statuses = tasks.map_index(2, i => confirm(ann, trip, "CI-{i}", villa, villa_terms).status())
    expect statuses.sorted() == [201, 409]
    expect ann.get(trip).int_at("bookings.size") == 1
  })
}

// A charge that has always applied may be saved with the earliest date that there is.
test "terms can name the year 0, though a stay can't" {
  with_server(() => {
    ann = add_planner("ann")
    trip = sell(ann)
    in_year_zero = stay_of("0000-06-03", "0000-06-04")
    expect bad_field(confirm(ann, trip, "DT-1", in_year_zero, boat_terms)) == "400 stay"
    expect confirm(ann, trip, "DT-1", boat, boat_terms.replace("2027", "0000")).status() == 201
    expect ann.get("{trip}/cancellation").int_at("charges") == 400
  })
}

// ## Coverage

test "a confirmation for other dates leaves a night unconfirmed, and another to spare" {
  with_server(() => {
    ann = add_planner("ann")
    trip = sell(ann)
    a_day_late = stay_of("2027-06-02", "2027-06-06", service: "Water villa")
    _ = confirm(ann, trip, "CI-1", a_day_late, villa_terms)
    _ = confirm(ann, trip, "DT-1", boat, boat_terms)

    coverage = ann.get("{trip}/coverage")
    expect coverage.int_at("unconfirmed.size") == 1
      and coverage.json_at("unconfirmed.0.line") == villa
    expect coverage.json_at("unconfirmed.0.nights") == `[{"night":"2027-06-01","guests":2}]`
    expect coverage.json_at("surplus")
      == `[{"booking":1,"nights":[{"night":"2027-06-05","guests":2}]}]`
  })
}

test "a confirmation fills its line, however its supplier is spelled" {
  (first, second) = each(
    ("Çırağan Sarayı", "ÇIRAĞAN SARAYI"),
    ("Kaş Yat Kiralama", "KAŞ YAT KİRALAMA"),
    ("Σαντορίνη", "ΣΑΝΤΟΡΙΝΗ"),
    ("L'Isle", "L’Isle"),
  )

  spelled = Honeymoon { ..paid_villa, lines: isle_villa(first), booked: isle_villa(second) }
  with_honeymoon(spelled, (ann, trip) => {
    expect charges_and_refund(ann, trip) == (150_000, 50_000)

    shown = ann.get(trip)
    expect shown.text_at("lines.0.supplier") == first
    expect shown.text_at("bookings.0.confirmation.stay.supplier") == second
    expect ann.get("{trip}/coverage").body == `{"unconfirmed":[],"surplus":[]}`

    preview =
      preview_of(ann, trip, change_of(lines: stay_of("2030-07-01", "2030-07-08", supplier: first)))
    expect preview.int_at("released.0.booking") == 1 and preview.int_at("loss") == 150_000

    respelling = rename_of(first, second)
    for _ in 0..2 {
      expect rename(ann, trip, respelling).body == `{"lines":1,"bookings":[1]}`
    }
  })
}

test "an accent on a Latin letter makes another name" {
  spelled = Honeymoon { ..paid_villa, lines: isle_villa("Hôtel"), booked: isle_villa("Hotel") }
  with_honeymoon(spelled, (ann, trip) => {
    expect charges_and_refund(ann, trip) == (150_000, 50_000)

    coverage = ann.get("{trip}/coverage")
    expect coverage.int_at("unconfirmed.0.nights.size") == 7
    expect coverage.int_at("surplus.0.nights.size") == 7
  })
}

// ## Repeats

test "a confirmation that's sent twice at once is recorded once" {
  with_server(() => {
    ann = add_planner("ann")
    (trip, references) = (sell(ann), ["DT-1", "dt-1"])
    replies = tasks.map_index(2, i => confirm(ann, trip, references[i], boat, boat_terms))
    expect replies.filter(reply => reply.status() != 201).map(refusal)
      == ["409 repeated_confirmation"]
    expect ann.get(trip).int_at("bookings.size") == 1
  })
}

const to_island: Text = rename_of("Coral Isle", "Coral Island")
const release_of_villa: Str = `{"release":[{"booking":1}],"accepted_loss":150000}`

test "a confirmation counts once after its booking is renamed, moved or released" {
  with_honeymoon(paid_villa, (ann, trip) => {
    steps: List<(Text, Text, Int)> = [
      ("renames", to_island, 150_000),
      ("changes", move_to_july(), 165_000),
      ("changes", release_of_villa, 150_000),
    ]

    (route, body, charges) = steps[each(0..3)]
    expect ann.post("{trip}/{route}", body).status() == 200
    expect refusal(confirm(ann, trip, "CI-881", week, paid_terms)) == "409 repeated_confirmation"
    expect ann.get("{trip}/cancellation").int_at("charges") == charges
  })
}

test "a booking that's moved and renamed has no copy under either name, but can move back" {
  with_honeymoon(paid_villa, (ann, trip) => {
    expect ann.post("{trip}/changes", move_to_july()).status() == 200
    expect rename(ann, trip, to_island).status() == 200
    for month in ["2030-06", "2030-07"] {
      for supplier in ["Coral Isle", "Coral Island"] {
        stay = stay_of("{month}-01", "{month}-08", 2, supplier)
        expect refusal(confirm(ann, trip, "CI-881", stay, paid_terms))
          == "409 repeated_confirmation"
      }
    }

    back = change_of(amendment_of(1, "2030-06-01", "2030-06-08", terms: paid_terms))
    expect ann.post("{trip}/changes", back).status() == 200
  })
}

test "a copy has a supplier and a service that its booking has had as a pair" {
  with_honeymoon(paid_villa, (ann, trip) => {
    to_suite = `{"supplier":"Coral Isle","service":"Villa","new_service":"Suite"}`
    for body in [to_suite, rename_of("Coral Isle", "Palm")] {
      expect rename(ann, trip, body).body == `{"lines":1,"bookings":[1]}`
    }

    for (supplier, service) in [
      ("Coral Isle", "Villa"),
      ("Coral Isle", "Suite"),
      ("Palm", "Suite"),
    ] {
      stay = stay_of("2030-06-01", "2030-06-08", 2, supplier, service)
      expect refusal(confirm(ann, trip, "CI-881", stay, paid_terms)) == "409 repeated_confirmation"
    }

    expect confirm(ann, trip, "CI-881", isle_villa("Palm"), paid_terms).status() == 201
    expect ann.get("{trip}/cancellation").int_at("charges") == 300_000

    coverage = ann.get("{trip}/coverage")
    expect coverage.int_at("surplus.size") == 1 and coverage.int_at("surplus.0.booking") == 2
    expect coverage.int_at("surplus.0.nights.size") == 7
  })
}

test "a released booking can be confirmed afresh with any one difference" {
  with_honeymoon(paid_villa, (ann, trip) => {
    expect ann.post("{trip}/changes", release_of_villa).status() == 200
    others: List<(Text, Text, Text)> = [
      ("CI-881", week, paid_terms.replace("400", "390")),
      ("CI-881 b", week, paid_terms),
      ("CI-881", stay_of("2030-06-01", "2030-06-08", service: "Boat"), paid_terms),
    ]

    (reference, stay, terms) = others[each(0..3)]
    expect confirm(ann, trip, reference, stay, terms).status() == 201
  })
}

test "a confirmation that's sent again during a rename counts once, whichever comes first" {
  with_honeymoon(paid_villa, (ann, trip) => {
    renamer = each(0, 1)
    replies = tasks.map_index(2, i => if i == renamer {
      rename(ann, trip, to_island)
    } else {
      confirm(ann, trip, "CI-881", week, paid_terms)
    })

    expect replies[renamer].status() == 200
    expect refusal(replies[1 - renamer]) == "409 repeated_confirmation"
  })
}
