// Selling an itinerary, and looking it up.
import server/scenarios { kill, start }
import /src/main { with_server }
import ./helpers/bodies { boat, sale_of, stay_of, villa, week }
import ./helpers/callers { add_planner }
import ./helpers/honeymoons { paid_villa, with_honeymoon }
import ./helpers/replies { bad_field, refusal }
import ./helpers/requests { sell }

with main

test "a sale that makes no sense is refused" {
  with_server(() => {
    ann = add_planner("ann")
    expect refusal(ann.post("/itineraries", sale_of(price: 499))) == "409 over_price"
    expect bad_field(ann.post("/itineraries", sale_of(fee: -1))) == "400 fee"
    expect bad_field(ann.post("/itineraries", sale_of(currency: "usd"))) == "400 currency"
    expect bad_field(ann.post("/itineraries", sale_of(couple: " "))) == "400 couple"
  })
}

test "an itinerary has lines of some nights each, and never two for one night of a service" {
  with_server(() => {
    ann = add_planner("ann")
    no_nights = stay_of("2027-06-01", "2027-06-01")
    no_guests = stay_of("2027-06-01", "2027-06-05", 0)
    again = stay_of("2027-06-04", "2027-06-05", supplier: "coral isle ", service: "Water villa")
    for lines in ["", no_nights, "{villa},{again}", no_guests] {
      expect ann.post("/itineraries", sale_of(lines)).status() == 400
    }

    next = stay_of("2027-06-05", "2027-06-09", service: "Water villa")
    expect ann.post("/itineraries", sale_of("{villa},{next}")).status() == 201
  })
}

test "an itinerary outlasts a restart, and only its planner sees it" {
  with_server(() => {
    (ann, bo) = (add_planner("ann"), add_planner("bo"))
    trip = sell(ann)
    kill()
    start([])
    expect ann.get(trip).json_at("lines") == "[{villa},{boat}]"
    expect ann.get("/itineraries").text_at("items.0.couple") == "Mia and Noor"
    expect bo.get(trip).status() == 404 and bo.get("/itineraries").int_at("items.size") == 0
  })
}

test "a planner's itineraries are listed in pages of 1 to 100, without anyone else's" {
  with_honeymoon(paid_villa, (ann, _) => {
    bo = add_planner("bo")
    for couple in ["A", "B", "C"] {
      _ = sell(bo, sale_of(week, couple: couple))
      _ = sell(ann, sale_of(week))
    }

    first = bo.get("/itineraries?limit=2")
    expect first.int_at("items.size") == 2
    expect first.text_at("items.0.couple") == "A" and first.text_at("items.1.couple") == "B"

    second = bo.get("/itineraries?limit=2&after={first.text_at("next")}")
    expect second.int_at("items.size") == 1 and second.text_at("items.0.couple") == "C"
    expect not second.body.contains("next")
    for limit in [0, 101] {
      expect bad_field(bo.get("/itineraries?limit={limit}")) == "400 limit"
    }
  })
}
