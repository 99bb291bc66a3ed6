// Selling an itinerary, and looking it up.
import format { Flat }
import json { Json }
import server/db { Page, Tx }
import server/http { Created }
import server/owned
import server/verbs { Verbs }
import ../access { Planner }
import ../calendar
import ../refusals { explain }
import ../rules/bookings { Booking }
import ../rules/names { Name }
import ../rules/payments { Payment }
import ../rules/stays { Lines, Stay }
import ../rules/trip { NoticeDays, Trip }
import ../rules/units { Amount, Currency, Day, SignedAmount }
import ../storage { Heading, Itinerary, ItineraryId }

pub fn add_routes(edit router: http.Router<Text>) {
  router.change("POST /itineraries", sell)
  router.read("GET /itineraries", list)
  router.query("GET /itineraries/:id", show)
}

data Sale is Json {
  couple: Name,
  currency: Currency,
  price: Amount,
  fee: Amount,
  notice_days: NoticeDays = 7,
  lines: Lines,
}

fn sell(planner: Planner, edit tx: Tx, sale: Sale) -> Created<Heading> {
  trip = Trip(sale.price, sale.fee, sale.notice_days, sale.lines, calendar.today()) catch refusal {
    fail explain(refusal)
  }

  Created(storage.add(edit tx, planner, sale.couple, sale.currency, trip))
}

fn list(planner: Planner, paging: owned.Wanted<100>) -> Page<Heading> {
  storage.list(planner, paging.page())
}

data Details is Json {
  heading: Flat<Heading>,
  price: Amount,
  fee: Amount,
  notice_days: NoticeDays,
  canceled_on: Day?,
  lost: Amount,
  uncommitted: Amount,
  received: SignedAmount,
  lines: List<Stay>,
  bookings: List<Booking>,
  payments: List<Payment>,
}

fn show(planner: Planner, edit tx: Tx, id: ItineraryId) -> Details {
  Itinerary { heading, trip } = storage.load(edit tx, planner, id)
  Details {
    heading: Flat(heading),
    price: trip.price,
    fee: trip.fee,
    notice_days: trip.notice_days,
    canceled_on: trip.canceled_on,
    lost: trip.lost(),
    uncommitted: trip.uncommitted(),
    received: trip.received(),
    lines: trip.lines,
    bookings: trip.bookings,
    payments: trip.payments,
  }
}
