// Itineraries that an older build saved.
import sql
import server/scenarios { TestClient }
import /src/database { Migrations }
import /src/main { with_saved_rows }
import ./helpers/bodies { amendment_of, change_of, isle_boat, week }
import ./helpers/callers { admin }
import ./helpers/days { skip_to }
import ./helpers/replies { bad_field, charges_and_refund, installments, unconfirmed_lines }
import ./helpers/requests { cancel, pay, rename }

with main

test "an itinerary that was saved without its past installments keeps its schedule" {
  before_fallen_due = Migrations.steps[..13]
  inserts: List<Sql> = [
    """
      insert into itinerary (planner_id, couple, currency, price, fee, scheduled_on)
      values (1, 'Mia and Noor', 'USD', 10000, 500, '2027-02-10')
      """,
    "insert into line values (1, 0, 'Coral Isle', 'Villa', '2027-06-01', '2027-06-05', 2)",
    "insert into payment (itinerary_id, reference, amount) values (1, 'wire', 200)",
  ]

  with_saved_rows(before_fallen_due, inserts, () => {
    shown: List<Text> = ["2027-02-10 300 overdue", "2027-05-25 9500"]
    expect installments(admin(), "/itineraries/1") == shown
    expect admin().post("/itineraries/1/changes", `{}`).status() == 200
    expect installments(admin(), "/itineraries/1") == shown
  })
}

test "a booking that was saved before there were amendments keeps its figures, and can be cut" {
  before_amendments = Migrations.steps[..15]
  inserts: List<Sql> = [
    """
      insert into itinerary (planner_id, couple, currency, price, fee, scheduled_on)
      values (1, 'Mia and Noor', 'USD', 10000, 500, '2027-02-10')
      """,
    "insert into line values (1, 0, 'Coral Isle', 'Villa', '2030-06-01', '2030-06-05', 2)",
    `insert into booking values (1, 1, 'CI-1', 'Coral Isle', 'Villa', '2030-06-01', '2030-06-05', 2, '{"cost":900}', '2027-02-10', 70)`,
    `insert into booking values (1, 2, 'CI-1', 'Coral Isle', 'Villa', '2030-06-01', '2030-06-05', 2, '{"cost":800,"charges":[{"from":"2027-02-20","amount":400}]}')`,
  ]

  with_saved_rows(before_amendments, inserts, () => {
    trip = "/itineraries/1"
    saved = admin().get(trip)
    expect saved.int_at("lost") == 70 and saved.int_at("uncommitted") == 8630
    expect saved.json_at("bookings.1.amendments") == "[]"

    cut = change_of(amendment_of(2, "2030-06-01", "2030-06-04"), loss: 100)
    expect admin().post("{trip}/changes", cut).status() == 200
    expect admin().get(trip).int_at("lost") == 170
    expect installments(admin(), trip)[..2] == ["2027-02-10 570 overdue", "2027-02-13 400 overdue"]
  })
}

// With a payment, a line and a booking that each have a twin, under a spelling that used to differ.
fn with_two_spellings(scene: fn(TestClient, Str)) {
  before_spellings = Migrations.steps[..17]
  inserts: List<Sql> = [
    """
      insert into itinerary (planner_id, couple, currency, price, fee, scheduled_on)
      values (1, 'Mia and Noor', 'USD', 1000000, 50000, '2030-03-05')
      """,
    """
      insert into line values
        (1, 0, 'Coral Isle', 'Villa', '2030-06-01', '2030-06-08', 2),
        (1, 1, 'L''Isle', 'Boat', '2030-06-02', '2030-06-03', 2),
        (1, 2, 'L’Isle', 'Boat', '2030-06-02', '2030-06-03', 2)
      """,
    `insert into booking values (1, 1, 'CI-881', 'Coral Isle', 'Villa', '2030-06-01', '2030-06-08', 2, '{"cost":400000,"charges":[{"from":"2030-03-01","amount":150000}]}')`,
    `insert into booking values (1, 2, 'B-1', 'L''Isle', 'Boat', '2030-06-02', '2030-06-03', 2, '{"cost":40000}')`,
    `insert into booking values (1, 3, 'B-1', 'L’Isle', 'Boat', '2030-06-02', '2030-06-03', 2, '{"cost":40000}')`,
    """
      insert into payment (itinerary_id, reference, amount)
      values (1, 'Yılmaz 1', 250000), (1, 'YILMAZ 1', 250000)
      """,
  ]

  with_saved_rows(before_spellings, inserts, () => {
    skip_to("2030-03-05")
    scene(admin(), "/itineraries/1")
  })
}

test "an itinerary that was saved with two spellings keeps its figures, and can be put right" {
  with_two_spellings((planner, trip) => {
    shown = planner.get(trip)
    expect shown.int_at("received") == 500_000 and shown.int_at("uncommitted") == 470_000
    expect planner.get("{trip}/coverage").body == `{"unconfirmed":[],"surplus":[]}`
    expect planner.get("{trip}/exposure").int_at("days.0.exposure") == 150_000
    expect installments(planner, trip) == ["2030-05-25 500000"]
    expect charges_and_refund(planner, trip) == (150_000, 300_000)

    expect pay(planner, trip, "entered twice", -250_000).status() == 201
    expect planner.post("{trip}/changes", change_of(lines: week)).int_at("loss") == 0
    canceled = cancel(planner, trip, 150_000)
    expect canceled.int_at("charges") == 150_000 and canceled.int_at("refund") == 50_000
  })
}

test "saved lines that now share a night stay until a change gives other lines" {
  with_two_spellings((planner, trip) => {
    lines = planner.get(trip).json_at("lines")
    expect planner.post("{trip}/changes", change_of(amendment_of(3, "2030-06-02", "2030-06-03", 1)))
        .status()
      == 200
    expect planner.post("{trip}/changes", `{"release":[{"booking":3}]}`).status() == 200
    expect unconfirmed_lines(planner, trip) == [isle_boat("L’Isle")]
    expect planner.get(trip).json_at("lines") == lines
    expect bad_field(planner.post("{trip}/changes", `{"lines":` + lines + "}")) == "400 lines"

    expect rename(planner, trip, `{"supplier":"Coral Isle","new_supplier":"Palm"}`).status() == 200
    expect cancel(planner, trip, 150_000).status() == 200
  })
}
