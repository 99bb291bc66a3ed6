// Changing an itinerary.
import format { Flat }
import json { Json }
import server/db { Tx }
import server/http
import server/verbs { Verbs }
import ../access { Planner }
import ../calendar
import ../rules/changes { Change }
import ../rules/units { Amount }
import ../storage { ItineraryId }

pub fn add_routes(edit router: http.Router<Text>) {
  router.change("POST /itineraries/:id/changes", apply)
}

data Accepted is Json { change: Flat<Change>, accepted_loss: Amount = 0 }
data Applied is Json { loss: Amount }

fn apply(planner: Planner, edit tx: Tx, id: ItineraryId, accepted: Accepted) -> Applied {
  today = calendar.today()
  storage.change(
    edit tx,
    planner,
    id,
    trip => trip.apply(accepted.change.value, accepted.accepted_loss, today),
  )
  Applied { loss: accepted.accepted_loss }
}
