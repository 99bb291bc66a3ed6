// What a planner sends. `trip` is an itinerary's path.
import json
import server/scenarios { Reply, TestClient }
import ./bodies { boat, boat_terms, sale_of, villa, villa_terms }

// Returns the new itinerary's path.
pub fn sell(planner: TestClient, body: Str = sale_of()) -> Text {
  "/itineraries/{planner.post("/itineraries", body).int_at("id")}"
}

pub fn confirm(planner: TestClient, trip: Str, reference: Str, stay: Str, terms: Str) -> Reply {
  body = "\{\"reference\":\"{reference}\",\"stay\":{stay},\"terms\":{terms}}"
  planner.post("{trip}/confirmations", body)
}

// A trip whose villa and boat are both confirmed.
pub fn sell_and_confirm(planner: TestClient) -> Text {
  trip = sell(planner)
  expect confirm(planner, trip, "CI-1", villa, villa_terms).status() == 201
  expect confirm(planner, trip, "DT-1", boat, boat_terms).status() == 201
  trip
}

pub fn pay(planner: TestClient, trip: Str, reference: Str, amount: Int) -> Reply {
  planner.post(
    "{trip}/payments",
    json.object().text("reference", reference).int("amount", amount).finish(),
  )
}

pub fn preview_of(planner: TestClient, trip: Str, change: Str) -> Reply {
  planner.post("{trip}/changes/preview", change)
}

pub fn rename(planner: TestClient, trip: Str, body: Str) -> Reply {
  planner.post("{trip}/renames", body)
}

pub fn cancel(planner: TestClient, trip: Str, charges: Int) -> Reply {
  planner.post("{trip}/cancellation", json.object().int("accepted_charges", charges).finish())
}
