// Quoting a cancellation, and carrying it out.
import format { Flat }
import json { Json }
import server/db { Tx }
import server/http
import server/verbs { Verbs }
import ../access { Planner }
import ../calendar
import ../refusals { explain }
import ../rules/settlement { Settlement }
import ../rules/trip { Trip }
import ../rules/units { Amount, Day }
import ../storage { ItineraryId }

pub fn add_routes(edit router: http.Router<Text>) {
  router.query("GET /itineraries/:id/cancellation", quote)
  router.change("POST /itineraries/:id/cancellation", cancel)
}

data BookingCharge { booking: Int, charge: Amount }

data Statement is Json {
  on: Day,
  is_final: Bool,
  charges: Amount,
  settlement: Flat<Settlement>,
  bookings: List<BookingCharge>,
}

fn statement(canceled: Trip, is_final: Bool) -> Statement {
  day = canceled.canceled_on else panic("the trip is canceled")
  Statement {
    on: day,
    is_final,
    charges: canceled.charges_on(day),
    settlement: Flat(settlement.on(canceled, day)),
    bookings: canceled.bookings.map(booking => BookingCharge {
      booking: booking.number,
      charge: booking.charge_on(day),
    }),
  }
}

data When is http.Query { on: Day? = none }

// What canceling would come to, or how a canceled trip's money divides now.
fn quote(planner: Planner, edit tx: Tx, id: ItineraryId, when: When) -> Statement {
  day = calendar.today_or_later("on", when.on)
  trip = storage.load(edit tx, planner, id).trip
  if trip.is_canceled() { return statement(trip, true) }

  canceled = trip.canceled(day) catch refusal { fail explain(refusal) }
  statement(canceled, false)
}

data Accepted is Json { accepted_charges: Amount }

fn cancel(planner: Planner, edit tx: Tx, id: ItineraryId, accepted: Accepted) -> Statement {
  storage.change(edit tx, planner, id, (trip, today) => {
    trip.cancel(accepted.accepted_charges, today)
    statement(trip, true)
  })
}
