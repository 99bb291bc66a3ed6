// The itineraries of 2030 that many scenes start from.
import server/scenarios { TestClient }
import /src/main { with_server }
import ./bodies {
  isle_boat, isle_villa, june_villa, paid_terms, reef_boat, sale_of, week, week_terms,
}
import ./callers { add_planner }
import ./days { skip_to }
import ./requests { confirm, pay, sell }

// An itinerary that gets one booking and one payment on the day that it's sold.
pub data Honeymoon {
  sold_on: Text = "2030-01-01",
  price: Int = 1_000_000,
  fee: Int = 50_000,
  lines: Text,
  booked: Text,
  booked_under: Text = "CI-881",
  terms: Text,
  paid: Int = 50_000,
  paid_under: Text = "fee",
  // The day on which the scene takes over.
  today: Text = "2030-03-05",
}

// Gives the scene the planner and the itinerary's path.
pub fn with_honeymoon(honeymoon: Honeymoon, scene: fn(TestClient, Str)) {
  with_server(() => {
    skip_to(honeymoon.sold_on)
    ann = add_planner("ann")
    trip = sell(ann, sale_of(honeymoon.lines, honeymoon.price, honeymoon.fee))
    expect pay(ann, trip, honeymoon.paid_under, honeymoon.paid).status() == 201
    expect confirm(ann, trip, honeymoon.booked_under, honeymoon.booked, honeymoon.terms).status()
      == 201
    if honeymoon.today != honeymoon.sold_on { skip_to(honeymoon.today) }
    scene(ann, trip)
  })
}

// It has just been sold, and no charge is in force yet.
pub const four_nights = Honeymoon {
  lines: june_villa,
  booked: june_villa,
  booked_under: "CI-1",
  terms: `{"cost":600000,"charges":[{"from":"2030-03-01","amount":150000},{"from":"2030-05-01","amount":450000}]}`,
  today: "2030-01-01",
}

// The couple has paid only the fee, and is behind, as `week_schedule` shows.
pub const villa_week = Honeymoon { lines: week, booked: week, terms: week_terms }

pub const week_schedule: List<Text> = [
  "2030-01-25 140000 overdue",
  "2030-02-22 70000 overdue",
  "2030-04-24 280000",
  "2030-05-25 460000",
]

// The same week, with two boats that aren't confirmed, and with Coral Isle mistyped.
pub const mistyped_isle = Honeymoon {
  ..villa_week,
  lines: three_lines("Corral Isle"),
  booked: isle_villa("corral isle"),
}

pub fn three_lines(isle: Str) -> Text { "{isle_villa(isle)},{isle_boat(isle)},{reef_boat}" }

// The couple has paid 50000 more than the fee and the charge that's in force.
pub const paid_villa = Honeymoon {
  sold_on: "2030-03-05",
  lines: week,
  booked: week,
  terms: paid_terms,
  paid: 250_000,
  paid_under: "wire 1",
}
