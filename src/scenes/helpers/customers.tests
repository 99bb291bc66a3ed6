// The start for the tests that find the routes, and make up requests, by themselves.
import server/access_test { Customer }
import ./bodies { amendment_of, boat_terms, change_of, sale_of, stay_of, villa, villa_terms }
import ./callers { add_planner }
import ./requests { cancel, confirm, pay, rename, sell }

// A planner who has used every route, with their name in all that they saved.
pub fn set_up_planner(name: Str) -> Customer {
  planner = add_planner(name)
  own_service = stay_of("2027-06-03", "2027-06-04", supplier: "Dhoni Tours", service: name)
  own_supplier = stay_of("2027-06-03", "2027-06-04", supplier: "{name} Tours", service: "Boat")
  trip = sell(planner, sale_of("{villa},{own_service}", couple: "{name} and Noor"))
  _ = confirm(planner, trip, name, villa, villa_terms.replace("04-01", "02-01"))
  _ = pay(planner, trip, name, 2000)
  for spare in 1..=4 {
    _ = confirm(planner, trip, "{name} {spare}", own_supplier, boat_terms)
  }

  _ = planner.post("{trip}/changes", `{"release":[{"booking":4},{"booking":5}]}`)
  _ = planner.post("{trip}/changes/preview", `{"release":[{"booking":1,"charge":1},{"booking":2}]}`)
  moved = amendment_of(3, "2030-06-01", "2030-06-02", terms: boat_terms, charge: 0)
  _ = planner.post("{trip}/changes/preview", change_of(moved))
  _ = planner.post("{trip}/changes", change_of(moved, loss: 0, also: `"price":10000,"fee":500`))

  lines = `{"lines":[` + "{villa},{own_service}" + "]}"
  expect planner.post("{trip}/changes/preview", lines).status() == 200
  expect planner.post("{trip}/changes", lines).status() == 200
  respelling = `{"supplier":"Coral Isle","service":"Water villa","new_supplier":"CORAL ISLE","new_service":"Water Villa"}`
  expect rename(planner, trip, respelling).status() == 200

  // Every planner's pages have the same dates. Unless both have been shown one, it's taken for a
  // leak.
  _ = planner.get("{trip}/exposure?from={planner.get("{trip}/exposure?limit=1").text_at("next")}")
  _ = cancel(planner, sell(planner, sale_of(couple: "Mia and {name}")), 0)
  _ = planner.get("/itineraries?after={planner.get("/itineraries?limit=1").text_at("next")}")
  Customer { people: [planner] }
}
