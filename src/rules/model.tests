// Compares the rules with a slow, plain model, over generated histories. The model works a day at a
// time, and calls none of the rules' functions.
import ./changes { Change, Withdrawal }
import ./coverage
import ./effects
import ./payments { Payment }
import ./samples { named }
import ./schedule
import ./settlement
import ./stays { Lines, Stay }
import ./terms { Charge, Confirmation, Deposit, Terms }
import ./trip { Refusal, Trip }
import ./units { Day }

// Values are few, so that dates and amounts often tie.
type Few = Int where 0 <= it <= 3
type Soon = Int where 0 <= it <= 14
type Service = villa | boat

data Span { service: Service, offset: Few, extra_nights: Few, extra_guests: Few }

fn Span.first(self) -> Int { 12 + @offset * 2 }
fn Span.end(self) -> Int { @first() + 1 + @extra_nights }

fn Span.guests_on(self, service: Service, night: Int) -> Int {
  if @service == service and @first() <= night < @end() { 1 + @extra_guests } else { 0 }
}

fn Span.stay(self) -> Stay {
  Stay {
    supplier: named("Coral Isle"),
    service: named(@service.name),
    starts_on: Day(@first()),
    ends_on: Day(@end()),
    guests: 1 + @extra_guests,
  }
}

// It costs 100, with one deposit, and a charge that goes to 60 two days after it begins.
data Offer { span: Span, deposit_day: Soon, deposit: Few, charge_day: Soon, charge: Few }

fn Offer.terms(self) -> Terms {
  Terms {
    cost: 100,
    deposits: [Deposit { due_on: Day(@deposit_day), amount: @deposit * 25 }],
    charges: [
      Charge { from: Day(@charge_day + 2), amount: 60 },
      Charge { from: Day(@charge_day), amount: @charge * 20 },
    ],
  }
}

// ## The model

const price = 600
const fee = 50
const horizon = 40

data Held { offer: Offer, kept: Int? = none }

fn Held.charge(self, day: Int) -> Int {
  if @kept is some(kept) { return kept }
  if day >= @offer.span.first() { return 100 }
  if day >= @offer.charge_day + 2 { return 60 }
  if day >= @offer.charge_day { @offer.charge * 20 } else { 0 }
}

fn Held.exposure(self, day: Int) -> Int {
  is_deposit_out = @kept is none and day >= @offer.deposit_day
  max(@charge(day), if is_deposit_out { @offer.deposit * 25 } else { 0 })
}

fn Held.fills(self, lines: [Span]) -> Bool {
  List.filled_by(horizon, night => night).any(night => lines.any(line => {
    line.guests_on(line.service, night) > 0 and @offer.span.guests_on(line.service, night) > 0
  }))
}

data Model {
  notice: Int,
  lines: List<Span>,
  held: List<Held> = [],
  received: Int = 0,
  today: Int = 0,
  scheduled_on: Int = 0,
}

fn Model.missing(self, service: Service, night: Int) -> Int {
  confirmed =
    @held.filter(each => each.kept is none).sum(each => each.offer.span.guests_on(service, night))
  max(@lines.sum(line => line.guests_on(service, night)) - confirmed, 0)
}

fn Model.installments(self) -> List<(Int, Int)> {
  var planned = List<(Int, Int)>(), paid = @received
  for day in @scheduled_on..@scheduled_on + horizon {
    ahead = day + @notice
    needed = if @lines.any(line => line.first() <= ahead) {
      price
    } else {
      fee + @held.sum(each => each.exposure(ahead))
    }

    if needed > paid {
      planned.push((day, needed - paid))
      paid = needed
    }
  }

  planned
}

// ## The comparison

fn lines_of(villa: Span, boat: Span?) -> List<Span> {
  var spans: List<Span> = [Span { ..villa, service: :villa }]
  if boat is some(span) { spans.push(Span { ..span, service: :boat }) }

  spans
}

fn listed(lines: [coverage.LineNights], service: Service, night: Int) -> Int {
  lines
    .filter(each => "{each.line.service}" == service.name)
    .sum(each => each.nights.sum(short => if Int(short.night) == night { short.guests } else { 0 }))
}

fn expect_agreement(trip: Trip, model: Model) {
  expect schedule.installments(trip).map(each => (Int(each.due_on), Int(each.amount)))
    == model.installments()

  unconfirmed = coverage.unconfirmed(trip)
  for day in 0..25 {
    for service in Service.all {
      expect listed(unconfirmed, service, day) == model.missing(service, day)
    }

    expect trip.exposure_on(Day(day)) == model.held.sum(each => each.exposure(day))

    (settled, charges) = (settlement.on(trip, Day(day)), model.held.sum(each => each.charge(day)))
    expect settled.supplier_charges == min(charges, model.received)
    expect settled.refund == max(model.received - charges - fee, 0)
  }
}

// Previews a change and makes it. `before` and `after` are the model on each side of it.
fn expect_change(edit trip: Trip, change: Change, before: Model, after: Model) {
  today = Day(before.today)
  preview = effects.between(trip, trip.changed(change, today), today)
  expect preview.loss
    == after.held.sum(each => each.kept else 0) - before.held.sum(each => each.kept else 0)
  expect preview.released.sum(each => each.charge) == preview.loss
  for night in 0..25 {
    for service in Service.all {
      expect listed(preview.to_reconfirm, service, night)
        == max(after.missing(service, night) - before.missing(service, night), 0)
    }
  }

  trip.apply(change, preview.loss, today)
}

type Step = confirm(Offer) | pay(Few) | move(Span, Span?) | release(Few) | wait(Few)
type Steps = List<Step> where it.size <= 20

test "the rules agree with a plain model" (notice: Few, villa: Span, boat: Span?, steps: Steps) {
  var model = Model { notice: notice + 1, lines: lines_of(villa, boat) }
  var trip = Trip(price, fee, notice + 1, model.lines.map(line => line.stay()), 0)
  for at, step in steps {
    (before, today, reference) = (copy model, model.today, named("R{at}"))
    match step {
      :confirm(offer) => {
        confirmation = Confirmation { reference, stay: offer.span.stay(), terms: offer.terms() }
        if fee + model.held.sum(each => each.kept else 100) + 100 > price {
          expect trip.confirm(confirmation, Day(today)) fails Refusal.over_price
          continue
        }

        _ = trip.confirm(confirmation, Day(today))
        model.held.push(Held { offer })
        model.scheduled_on = today
      }
      :pay(share) => {
        trip.receive(Payment { reference, amount: 10 + share * 40 })
        model.received += 10 + share * 40
      }
      :move(new_villa, new_boat) => {
        model.lines = lines_of(new_villa, new_boat)
        model.scheduled_on = today
        for edit each in model.held {
          if each.fills(before.lines) and not each.fills(lines_of(new_villa, new_boat)) {
            each.kept = each.charge(today)
          }
        }

        lines: Lines = model.lines.map(line => line.stay())
        expect_change(edit trip, Change { lines }, before, model)
      }
      :release(index) => {
        change = Change { release: [Withdrawal { booking: index + 1 }] }
        if index >= model.held.size or model.held[index].kept is not none {
          expect trip.changed(change, Day(today)) fails Refusal.bad_release
          continue
        }

        model.held[index].kept = model.held[index].charge(today)
        model.scheduled_on = today
        expect_change(edit trip, change, before, model)
      }
      :wait(days) => model.today += days
    }

    expect_agreement(trip, model)
  }
}
