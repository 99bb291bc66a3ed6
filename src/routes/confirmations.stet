// Recording what suppliers have confirmed, and seeing what they haven't.
import json { Json }
import server/db { Tx }
import server/http { Created }
import server/verbs { Verbs }
import ../access { Planner }
import ../rules/coverage { BookingNights, LineNights }
import ../rules/terms { Confirmation }
import ../storage { ItineraryId }

pub fn add_routes(edit router: http.Router<Text>) {
  router.change("POST /itineraries/:id/confirmations", confirm)
  router.query("GET /itineraries/:id/coverage", show_coverage)
}

data Recorded is Json { number: Int }

fn confirm(
  planner: Planner,
  edit tx: Tx,
  id: ItineraryId,
  confirmation: Confirmation,
) -> Created<Recorded> {
  number = storage.change(edit tx, planner, id, (trip, today) => trip.confirm(confirmation, today))
  Created(Recorded { number })
}

data Coverage is Json { unconfirmed: List<LineNights>, surplus: List<BookingNights> }

fn show_coverage(planner: Planner, edit tx: Tx, id: ItineraryId) -> Coverage {
  trip = storage.load(edit tx, planner, id).trip
  if trip.is_canceled() { return Coverage { unconfirmed: [], surplus: [] } }

  Coverage { unconfirmed: coverage.unconfirmed(trip), surplus: coverage.surplus(trip) }
}
