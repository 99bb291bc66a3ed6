// What a planner is shown, in forms that are short to compare. `trip` is an itinerary's path.
import server/scenarios { Reply, TestClient }

pub fn refusal(reply: Reply) -> Text { "{reply.status()} {reply.text_at("code")}" }
pub fn bad_field(reply: Reply) -> Text { "{reply.status()} {reply.text_at("field")}" }

pub fn installments(planner: TestClient, trip: Str) -> List<Text> {
  installments_in(planner.get("{trip}/schedule"))
}

pub fn installments_in(reply: Reply) -> List<Text> {
  List.filled_by(reply.int_at("installments.size"), at => {
    each = "installments.{at}"
    late = if reply.json_at("{each}.is_overdue") == "true" { " overdue" } else { "" }
    "{reply.text_at("{each}.due_on")} {reply.int_at("{each}.amount")}{late}"
  })
}

pub fn unconfirmed_lines(planner: TestClient, trip: Str) -> List<Text> {
  shown = planner.get("{trip}/coverage")
  List.filled_by(shown.int_at("unconfirmed.size"), at => shown.json_at("unconfirmed.{at}.line"))
}

pub fn charges_and_refund(planner: TestClient, trip: Str) -> (Int, Int) {
  quote = planner.get("{trip}/cancellation")
  (quote.int_at("charges"), quote.int_at("refund"))
}
