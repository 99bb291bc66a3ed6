// Loads an itinerary from its tables, and saves what the rules have changed.
import error
import json { Json }
import sql { Row }
import server/db { Page, Tx }
import server/row
import server/row_ids { Id }
import ./access { Itineraries, Planner }
import ./calendar
import ./refusals
import ./rules/bookings { Booking, SavedAmendment, SavedRelease }
import ./rules/dues { Installment }
import ./rules/history
import ./rules/names { Name }
import ./rules/payments { Payment }
import ./rules/refusal_reasons { Refusal }
import ./rules/repeats { FormerNames }
import ./rules/stays { SavedLines, Stay }
import ./rules/terms { Confirmation, Terms }
import ./rules/trip { NoticeDays, SavedTrip, Trip }
import ./rules/units { Amount, Day }

pub type ItineraryId = Id<Itineraries>

// What no rule depends on.
pub data Heading { id: ItineraryId, couple: Text, currency: Text }
pub Heading is Json
pub Heading is Row

pub data Itinerary { heading: Heading, trip: Trip }

data ItineraryRow is Row {
  heading: Heading,
  price: Amount,
  fee: Amount,
  notice_days: NoticeDays,
  scheduled_on: Day,
  fallen_due: json.AsText<List<Installment>>,
  canceled_on: Day?,
  former_names: json.AsText<List<FormerNames>>,
}

data LineRow is Row { position: Int, stay: Stay }

data BookingRow is Row {
  number: Int,
  reference: Name,
  stay: Stay,
  terms: json.AsText<Terms>,
  amendments: json.AsText<List<SavedAmendment>>,
  released_on: Day?,
  release_charge: Amount?,
}

fn BookingRow.of(booking: Booking) -> BookingRow {
  Confirmation { reference, stay, terms } = booking.confirmation
  BookingRow {
    number: booking.number,
    reference,
    stay,
    terms: json.AsText(terms),
    amendments: json.AsText(booking.amendments),
    released_on: booking.release?.on,
    release_charge: booking.release?.charge,
  }
}

fn BookingRow.booking(self) -> Booking {
  confirmation = Confirmation { reference: @reference, stay: @stay, terms: @terms.value }
  release = @released_on.map(on => SavedRelease {
    on,
    charge: @release_charge else panic("a constraint pairs them"),
  })

  Booking { number: @number, confirmation, amendments: @amendments.value, release }
}

pub fn list(planner: Planner, wanted: db.PageRequest) -> Page<Heading> {
  db.page<Heading>(access.itineraries(planner), "id", wanted)
}

// Another planner's itinerary gets 404, as if it didn't exist.
pub fn load(edit tx: Tx, planner: Planner, id: ItineraryId) -> Itinerary {
  found = error.found(tx.find<ItineraryRow>(access.itineraries(planner), id))
  stays = tx.all<Stay>(
    "select * from {access.lines(planner)} where itinerary_id = {id} order by position"
  )

  bookings = tx.all<BookingRow>(
    "select * from {access.bookings(planner)} where itinerary_id = {id} order by number"
  )

  payments = tx.all<Payment>(
    "select * from {access.payments(planner)} where itinerary_id = {id} order by id"
  )

  trip = Trip.restore(SavedTrip {
    price: found.price,
    fee: found.fee,
    notice_days: found.notice_days,
    scheduled_on: found.scheduled_on,
    fallen_due: found.fallen_due.value,
    lines: SavedLines.of(stays) else panic("only valid lines are saved"),
    bookings: bookings.map(saved => saved.booking()),
    payments,
    canceled_on: found.canceled_on,
    former_names: found.former_names.value,
  })

  Itinerary { heading: found.heading, trip }
}

pub fn add(edit tx: Tx, planner: Planner, couple: Name, currency: Str, trip: Trip) -> Heading {
  heading = row.required(tx.execute_one<Heading>("""
    insert into {access.itineraries(planner)} (couple, currency, price, fee, notice_days, scheduled_on)
    values ({couple}, {currency}, {trip.price}, {trip.fee}, {trip.notice_days}, {trip.scheduled_on})
    returning *
    """))

  add_lines(edit tx, planner, heading.id, trip.lines)
  heading
}

// Gives a rule the itinerary and today's date, and saves the difference. Transactions are
// serializable, so the rule has seen everything that was saved before this commits.
pub fn change<T: Owned>(
  edit tx: Tx,
  planner: Planner,
  id: ItineraryId,
  rule: pure fn(edit Trip, Day) -> T fails Refusal,
) -> T {
  claim if succeeds { history.advance returned _ }
  claim before history.advance(_, day, _) { last calendar.today() returned today and day == today }

  before = load(edit tx, planner, id).trip
  var after = copy before
  outcome = history.advance(edit after, calendar.today(), rule) catch refusal {
    fail refusals.explain(refusal)
  }

  save_difference(edit tx, planner, id, before, after)
  outcome
}

// ## Saving
//
// By the claims of `history.advance`, no booking or payment is ever removed, no payment is
// rewritten, and a booking changes only by an amendment, a rename or its release. So nothing else
// is compared.

fn save_difference(edit tx: Tx, planner: Planner, id: ItineraryId, before: Trip, after: Trip) {
  save_itinerary(edit tx, planner, id, after)
  if after.former_names != before.former_names {
    save_former_names(edit tx, planner, id, after.former_names)
  }

  if after.lines != before.lines { replace_lines(edit tx, planner, id, after.lines) }

  for at, booking in after.bookings {
    if before.bookings.get(at) is some(was) {
      update_booking(edit tx, planner, id, was, booking)
    } else {
      tx.insert(access.bookings(planner).under_parent(id), BookingRow.of(booking))
    }
  }

  for payment in after.payments[before.payments.size..] {
    tx.insert(access.payments(planner).under_parent(id), payment)
  }
}

fn save_itinerary(edit tx: Tx, planner: Planner, id: ItineraryId, trip: Trip) {
  tx.must_change("""
    update {access.itineraries(planner)}
    set price = {trip.price}, fee = {trip.fee}, scheduled_on = {trip.scheduled_on},
      fallen_due = {json.AsText(trip.fallen_due)}, canceled_on = {trip.canceled_on}
    where id = {id}
    """)
}

// These are in the itinerary's row too. But renames have no limit, so the list can be long, and it
// has a statement of its own so that no other request has to encode and write it again.
fn save_former_names(edit tx: Tx, planner: Planner, id: ItineraryId, former: List<FormerNames>) {
  tx.must_change("""
    update {access.itineraries(planner)} set former_names = {json.AsText(former)}
    where id = {id}
    """)
}

fn update_booking(edit tx: Tx, planner: Planner, id: ItineraryId, was: Booking, now: Booking) {
  (old_stay, stay) = (was.confirmation.stay, now.confirmation.stay)
  is_amended = now.amendments.size > was.amendments.size
  is_renamed = stay.supplier != old_stay.supplier or stay.service != old_stay.service
  if is_amended or is_renamed {
    tx.must_change("""
      update {access.bookings(planner)}
      set supplier = {stay.supplier}, service = {stay.service},
        starts_on = {stay.starts_on}, ends_on = {stay.ends_on}, guests = {stay.guests},
        terms = {json.AsText(now.confirmation.terms)}, amendments = {json.AsText(now.amendments)}
      where itinerary_id = {id} and number = {now.number}
      """)
  }

  if was.is_live() and now.release is some(release) {
    tx.must_change("""
      update {access.bookings(planner)}
      set released_on = {release.on}, release_charge = {release.charge}
      where itinerary_id = {id} and number = {now.number}
      """)
  }
}

fn replace_lines(edit tx: Tx, planner: Planner, id: ItineraryId, lines: [Stay]) {
  tx.execute("delete from {access.lines(planner)} where itinerary_id = {id}")
  add_lines(edit tx, planner, id, lines)
}

fn add_lines(edit tx: Tx, planner: Planner, id: ItineraryId, lines: [Stay]) {
  rows = List.filled_by(lines.size, position => LineRow { position, stay: lines[position] })
  _ = tx.insert_all(access.lines(planner).under_parent(id), rows)
}
