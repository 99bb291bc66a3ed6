// Previewing a change to an itinerary, and making it.
import format { Flat }
import json { Json }
import server/db { Tx }
import server/http
import server/row_ids
import server/verbs { Verbs }
import ../access { Planner }
import ../calendar
import ../refusals { explain }
import ../rules/changes { Change }
import ../rules/effects { Effects, ShownAmendment, ShownRelease }
import ../rules/units { Amount }
import ../storage { ItineraryId }

pub fn add_routes(edit router: http.Router<Text>) {
  router.query("POST /itineraries/:id/changes/preview", preview)
  router.change("POST /itineraries/:id/changes", apply)
}

fn preview(planner: Planner, edit tx: Tx, id: ItineraryId, change: Change) -> Effects {
  (before, today) = (storage.load(edit tx, planner, id).trip, calendar.today())
  after = before.changed(change, today) catch refusal { fail explain(refusal) }
  effects.between(before, after, today)
}

data Accepted is Json { change: Flat<Change>, accepted_loss: Amount = 0 }
data Applied is Json { loss: Amount, released: List<ShownRelease>, amended: List<ShownAmendment> }

// A booking is never deleted or given to another planner, so a retry can always be shown these.
Applied is row_ids.Searchable {
  skip released
  skip amended
}

fn apply(planner: Planner, edit tx: Tx, id: ItineraryId, accepted: Accepted) -> Applied {
  storage.change(edit tx, planner, id, (trip, today) => {
    before = copy trip
    trip.apply(accepted.change.value, accepted.accepted_loss, today)
    Applied {
      loss: accepted.accepted_loss,
      released: effects.released(before, trip),
      amended: effects.amended(before, trip),
    }
  })
}
