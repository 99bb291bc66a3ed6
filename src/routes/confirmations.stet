// Recording what suppliers have confirmed.
import json { Json }
import server/db { Tx }
import server/http { Created }
import server/verbs { Verbs }
import ../access { Planner }
import ../rules/terms { Confirmation }
import ../storage { ItineraryId }

pub fn add_routes(edit router: http.Router<Text>) {
  router.change("POST /itineraries/:id/confirmations", confirm)
}

data Recorded is Json { number: Int }

fn confirm(
  planner: Planner,
  edit tx: Tx,
  id: ItineraryId,
  confirmation: Confirmation,
) -> Created<Recorded> {
  number = storage.change(edit tx, planner, id, trip => trip.confirm(confirmation))
  Created(Recorded { number })
}
