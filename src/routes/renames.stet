// Correcting a supplier's or a service's name.
import server/db { Tx }
import server/http
import server/verbs { Verbs }
import ../access { Planner }
import ../rules/renames { Rename, Renamed }
import ../storage { ItineraryId }

pub fn add_routes(edit router: http.Router<Text>) {
  router.change("POST /itineraries/:id/renames", rename)
}

fn rename(planner: Planner, edit tx: Tx, id: ItineraryId, asked: Rename) -> Renamed {
  storage.change(edit tx, planner, id, (trip, _) => trip.rename(asked))
}
