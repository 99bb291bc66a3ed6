// What the couple has paid and has yet to pay, and what the planner has at stake.
import json { Json }
import server/db { Tx }
import server/http { Created }
import server/verbs { Verbs }
import ../access { Planner }
import ../calendar
import ../rules/dues { Installment }
import ../rules/exposure { DayExposure }
import ../rules/payments { Payment }
import ../rules/schedule
import ../rules/units { Amount, Day, SignedAmount }
import ../storage { ItineraryId }

pub fn add_routes(edit router: http.Router<Text>) {
  router.change("POST /itineraries/:id/payments", receive)
  router.query("GET /itineraries/:id/exposure", show_exposure)
  router.query("GET /itineraries/:id/schedule", show_schedule)
}

data Balance is Json { received: SignedAmount }

fn receive(planner: Planner, edit tx: Tx, id: ItineraryId, payment: Payment) -> Created<Balance> {
  Created(storage.change(edit tx, planner, id, (trip, _) => {
    trip.receive(payment)
    Balance { received: trip.received() }
  }))
}

type DayCount = Int where 1 <= it <= 1000

data Window is http.Query { from: Day? = none, limit: DayCount = 1000 }

// `next` is the `from` of the following page.
data Exposure is Json { days: List<DayExposure>, next: Day? }

fn show_exposure(planner: Planner, edit tx: Tx, id: ItineraryId, window: Window) -> Exposure {
  first = calendar.today_or_later("from", window.from)
  trip = storage.load(edit tx, planner, id).trip
  remaining = max(Int(exposure.last_day(trip)) - Int(first), 0) + 1
  count = min(remaining, window.limit)
  Exposure {
    days: List.filled_by(count, offset => exposure.on(trip, Day(Int(first) + offset))),
    next: if count < remaining { Day(Int(first) + count) } else { none },
  }
}

data Due { due_on: Day, amount: Amount, is_overdue: Bool }

data Schedule is Json {
  price: Amount,
  received: SignedAmount,
  overpaid: Amount,
  installments: List<Due>,
}

fn show_schedule(planner: Planner, edit tx: Tx, id: ItineraryId) -> Schedule {
  (trip, today) = (storage.load(edit tx, planner, id).trip, calendar.today())
  planned: List<Installment> = if trip.is_canceled() { [] } else { schedule.installments(trip) }
  Schedule {
    price: trip.price,
    received: trip.received(),
    overpaid: max(trip.received() - trip.price, 0),
    installments: planned.map(each => {
      Due { due_on: each.due_on, amount: each.amount, is_overdue: each.due_on < today }
    }),
  }
}
