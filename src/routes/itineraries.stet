// Selling an itinerary.
import error
import json { Json }
import sql { Row }
import server/db { Tx }
import server/http { Created }
import server/row
import server/row_ids { Id }
import server/verbs { Verbs }
import ../access { Itineraries, Planner }
import ../rules/units { Amount, Currency, Name }

pub fn add_routes(edit router: http.Router<Text>) { router.change("POST /itineraries", sell) }

data Sale is Json { couple: Name, currency: Currency, price: Amount, fee: Amount }

data Summary is Json, Row {
  id: Id<Itineraries>,
  couple: Text,
  currency: Text,
  price: Amount,
  fee: Amount,
}

fn sell(planner: Planner, edit tx: Tx, sale: Sale) -> Created<Summary> {
  if sale.fee > sale.price {
    fail error.conflict("The price doesn't cover the fee.", code: "over_price")
  }

  Created(row.required(tx.execute_one<Summary>("""
    insert into {access.itineraries(planner)} (couple, currency, price, fee)
    values ({sale.couple}, {sale.currency}, {sale.price}, {sale.fee}) returning *
    """)))
}
