// No planner can see or change another's itineraries.
import sql
import server/access_test
import server/scenarios { Reply, TestClient }
import server/two_worlds
import /src/database { Migrations }
import /src/main { with_saved_rows, with_server }
import ./helpers/bodies {
  amendment_of, boat, boat_terms, change_of, rename_of, sale_of, stay_of, villa, villa_terms, week,
}
import ./helpers/callers { add_planner, admin }
import ./helpers/customers { set_up_planner }
import ./helpers/requests { cancel, confirm, pay, preview_of, rename, sell, sell_and_confirm }

with main

test "another planner gets 404 from every route of an itinerary" {
  with_server(() => {
    (ann, bo) = (add_planner("ann"), add_planner("bo"))
    trip = sell_and_confirm(ann)
    for stranger in [bo, admin()] {
      for view in ["", "/coverage", "/exposure", "/schedule", "/cancellation"] {
        expect stranger.get("{trip}{view}").status() == 404
      }

      expect confirm(stranger, trip, "DT-2", boat, boat_terms).status() == 404
      expect pay(stranger, trip, "wire", 1).status() == 404
      expect stranger.post("{trip}/changes/preview", `{}`).status() == 404
      expect stranger.post("{trip}/changes", `{}`).status() == 404
      expect rename(stranger, trip, `{"supplier":"Coral Isle","new_supplier":"X"}`).status() == 404
      expect cancel(stranger, trip, 0).status() == 404
    }
  })
}

// Changes all that `trip`'s routes show, and then sells another itinerary and cancels it.
fn do_business(planner: TestClient, trip: Str) -> Reply {
  expect pay(planner, trip, "wire 1", 2300).status() == 201
  expect confirm(planner, trip, "CI-1", villa, villa_terms).status() == 201
  expect planner.post("{trip}/changes", `{"price":9000,"fee":700,"lines":[` + villa + "]}").status()
    == 200

  sold = planner.post("/itineraries", sale_of())
  expect cancel(planner, "/itineraries/{sold.int_at("id")}", 0).status() == 200
  sold
}

// The access test below knows a leak by its text, and a schedule or a quote has only numbers. This
// compares every reply to an outsider, byte for byte, with and without Ann's business.
test "no reply depends on another planner's itineraries" {
  set_time_limit(5m)

  // Ids come from one counter, so a new itinerary's id tells how many have been sold (NOTES.md).
  two_worlds.run(
    with_server,
    worlds => {
      (ann, bo) = (add_planner("ann"), add_planner("bo"))
      (trip, own) = (sell(ann), sell(bo))
      sold = worlds.secretly(owner: ann, outsiders: [bo, admin()], () => do_business(ann, trip))

      // Ann's references aren't taken for Bo.
      expect pay(bo, own, "wire 1", 100).status() == 201
      expect confirm(bo, own, "CI-1", villa, villa_terms).status() == 201
      for path in [own, trip, "/itineraries/{sold.int_at("id")}"] {
        for outsider in [bo, admin()] { _ = outsider.post("{path}/changes", `{"fee":400}`) }
      }
    },
    except: ["POST /itineraries"],
  )
}

// Booking 1 is the villa, whose charge is in force, and 2 and 3 are boats.
fn sell_three_bookings(planner: TestClient) -> Text {
  trip = sell(planner, sale_of("{week},{boat}"))
  terms = `{"cost":1400,"charges":[{"from":"2027-02-01","amount":700}]}`
  expect confirm(planner, trip, "CI-1", week, terms).status() == 201
  for reference in ["DT-1", "DT-2"] {
    expect confirm(planner, trip, reference, boat, boat_terms).status() == 201
  }

  trip
}

// Changes of each kind, with the status and the loss that each has in turn on that itinerary.
const probes: List<(Text, Int, Int)> = [
  (change_of(lines: "{stay_of("2030-06-02", "2030-06-10", 3)},{boat}"), 200, 0),
  (change_of(amendment_of(1, "2030-06-02", "2030-06-08", 1)), 200, 400),
  (change_of(amendment_of(1, "2030-06-02", "2030-06-08", 2)), 409, 0),
  (change_of(amendment_of(1, "2030-06-03", "2030-06-08", 1, charge: 7)), 200, 7),
  (change_of(amendment_of(2, "2030-06-01", "2030-06-02", terms: boat_terms, charge: 20)), 200, 20),
  (change_of(amendment_of(3, "2030-06-01", "2030-06-02", terms: `{"cost":9000}`)), 409, 0),
  (change_of(amendment_of(4, "2030-06-01", "2030-06-02", terms: boat_terms)), 409, 0),
  (`{"release":[{"booking":4}]}`, 409, 0),
  (`{"release":[{"booking":2,"charge":1}]}`, 409, 0),
  (`{"release":[{"booking":2}]}`, 200, 0),
  (
    change_of(
      amendment_of(3, "2030-06-01", "2030-06-02", terms: boat_terms),
      week,
      also: `"release":[{"booking":1,"charge":9}]`,
    ),
    200,
    9,
  ),
]

// Previews and makes each of them, and returns the replies' bodies.
fn probe(planner: TestClient, trip: Str, is_own: Bool) -> List<Text> {
  probes.flat_map(((change, status, loss)) => {
    accepted = "\{\"accepted_loss\":{loss},{change[1..]}"
    [preview_of(planner, trip, change), planner.post("{trip}/changes", accepted)].map(reply => {
      expect reply.status() == if is_own { status } else { 404 }
      copy reply.body
    })
  })
}

// All that Bo and the admin are sent, for their own itineraries and for the ids that Ann's have or
// would have.
fn outsiders_replies(has_business: Bool) -> List<Text> {
  var replies = List<Text>()
  with_server(() => {
    (ann, outsiders) = (add_planner("ann"), [add_planner("bo"), admin()])
    trips = outsiders.map(outsider => sell_three_bookings(outsider))
    if has_business {
      // Her bookings have the same numbers, references and nights, and only she has a fourth.
      trip = sell_three_bookings(ann)
      expect trip == "/itineraries/3"
      expect confirm(ann, trip, "CI-2", week, `{"cost":100}`).status() == 201
      moved = amendment_of(1, "2030-06-02", "2030-06-09", 4, `{"cost":200}`, 30)
      expect ann.post(
        "{trip}/changes",
        change_of(moved, loss: 30, also: `"release":[{"booking":2}]`),
      ).status() == 200
      expect rename(ann, trip, `{"supplier":"Dhoni Tours","new_supplier":"Reef"}`).status() == 200
      expect pay(ann, trip, "wire 1", 2300).status() == 201
      expect cancel(ann, sell_three_bookings(ann), 700).status() == 200
    }

    for at, outsider in outsiders {
      for path in ["/itineraries/3", "/itineraries/4", trips[at]] {
        replies.append(probe(outsider, path, path == trips[at]))
        for supplier in ["Reef", "Dhoni Tours"] {
          replies.push(rename(outsider, path, rename_of(supplier, "Coral Isle")).body)
        }
      }
    }
  })

  replies
}

// A change's inputs have to agree with each other, and the tests around this one vary one at a
// time. These aren't in the scene above, which would go on to try every date in them on every
// route.
test "no reply to a preview, a change or a rename depends on another planner's business" {
  (alone, beside_ann) = (outsiders_replies(false), outsiders_replies(true))
  expect alone.size == beside_ann.size
  for at, reply in alone { expect beside_ann[at] == reply }
}

// The access test tries another planner's id in each number that a request has. These ids are above
// any amount, party or booking's number, so it can't take a caller's own figure for one.
fn with_large_ids(scene: fn()) {
  inserts: List<Sql> = ["alter sequence itinerary_id_seq restart with 2000000000000"]
  with_saved_rows(Migrations.steps, inserts, scene)
}

// This finds each route by itself, and fails if one planner can see or change another's data.
test "each route keeps planners apart" {
  set_time_limit(5m)

  // Only staff can call the routes for accounts.
  access_test.run(with_large_ids, set_up_planner, [:untested("/accounts/*")])
}
