// What the couple has paid.
import json { Json }
import server/db { Tx }
import server/http { Created }
import server/verbs { Verbs }
import ../access { Planner }
import ../rules/payments { Payment }
import ../rules/units { Amount }
import ../storage { ItineraryId }

pub fn add_routes(edit router: http.Router<Text>) {
  router.change("POST /itineraries/:id/payments", receive)
}

data Balance is Json { received: Amount }

fn receive(planner: Planner, edit tx: Tx, id: ItineraryId, payment: Payment) -> Created<Balance> {
  Created(storage.change(edit tx, planner, id, trip => {
    trip.receive(payment)
    Balance { received: trip.received() }
  }))
}
