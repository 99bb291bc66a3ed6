// What a planner is shown, in forms that are short to compare. `trip` is an itinerary's path.
import server/scenarios { Reply, TestClient }

pub fn refusal(reply: Reply) -> Text { "{reply.status()} {reply.text_at("code")}" }
pub fn bad_field(reply: Reply) -> Text { "{reply.status()} {reply.text_at("field")}" }

pub fn installments(planner: TestClient, trip: Str) -> List<Text> {
  installments_in(planner.get("{trip}/schedule"))
}

pub fn installments_in(reply: Reply) -> List<Text> {
  List.filled_by(reply.int_at("installments.size"), at => {
    each = "installments.{at}"
    late = if reply.json_at("{each}.is_overdue") == "true" { " overdue" } else { "" }
    "{reply.text_at("{each}.due_on")} {reply.int_at("{each}.amount")}{late}"
  })
}

pub fn unconfirmed_lines(planner: TestClient, trip: Str) -> List<Text> {
  shown = planner.get("{trip}/coverage")
  List.filled_by(shown.int_at("unconfirmed.size"), at => shown.json_at("unconfirmed.{at}.line"))
}

pub fn charges_and_refund(planner: TestClient, trip: Str) -> (Int, Int) {
  quote = planner.get("{trip}/cancellation")
  (quote.int_at("charges"), quote.int_at("refund"))
}

// The money received and its parts, for an itinerary that has one booking. It expects that to have
// been canceled `on` that day, with that `charge`, and to have no installments.
pub fn final_division(planner: TestClient, trip: Str, on: Str, charge: Int) -> List<Int> {
  shown = planner.get("{trip}/cancellation")
  expect shown.text_at("on") == on and shown.json_at("is_final") == "true"
  expect shown.int_at("charges") == charge
  expect shown.json_at("bookings") == "[\{\"booking\":1,\"charge\":{charge}}]"
  expect installments(planner, trip) == []

  ["received", "supplier_charges", "fee", "refund", "unpaid_charges", "unpaid_fee"].map(
    part => shown.int_at(part)
  )
}
