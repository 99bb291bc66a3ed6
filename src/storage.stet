// Loads an itinerary from its tables, and saves what the rules have changed.
import error
import json { Json }
import sql { Row }
import server/db { Page, Tx }
import server/row
import server/row_ids { Id }
import ./access { Itineraries, Planner }
import ./rules/stays { Lines, Stay }
import ./rules/trip { Trip }
import ./rules/units { Amount }

pub type ItineraryId = Id<Itineraries>

// What no rule depends on.
pub data Heading { id: ItineraryId, couple: Text, currency: Text }
pub Heading is Json
pub Heading is Row

pub data Itinerary { heading: Heading, trip: Trip }

data ItineraryRow is Row { heading: Heading, price: Amount, fee: Amount }
data LineRow is Row { position: Int, stay: Stay }

pub fn list(planner: Planner, wanted: db.PageRequest) -> Page<Heading> {
  db.page<Heading>(access.itineraries(planner), "id", wanted)
}

// Another planner's itinerary gets 404, as if it didn't exist.
pub fn load(edit tx: Tx, planner: Planner, id: ItineraryId) -> Itinerary {
  found = error.found(tx.find<ItineraryRow>(access.itineraries(planner), id))
  stays = tx.all<Stay>(
    "select * from {access.lines(planner)} where itinerary_id = {id} order by position"
  )

  lines = Lines.of(stays) else panic("only valid lines are saved")
  trip = Trip(found.price, found.fee, lines) catch _ { panic("only valid trips are saved") }
  Itinerary { heading: found.heading, trip }
}

pub fn add(edit tx: Tx, planner: Planner, couple: Str, currency: Str, trip: Trip) -> Heading {
  heading = row.required(tx.execute_one<Heading>("""
    insert into {access.itineraries(planner)} (couple, currency, price, fee)
    values ({couple}, {currency}, {trip.price}, {trip.fee}) returning *
    """))

  add_lines(edit tx, planner, heading.id, trip.lines)
  heading
}

fn add_lines(edit tx: Tx, planner: Planner, id: ItineraryId, lines: [Stay]) {
  rows = List.filled_by(lines.size, position => LineRow { position, stay: lines[position] })
  _ = tx.insert_all(access.lines(planner).under_parent(id), rows)
}
