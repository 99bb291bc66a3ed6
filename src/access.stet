// Who is calling, and which rows they may reach. A statement takes each table from one of these
// functions, and the library adds the owner's condition, so a handler can't forget it.

import json { Json }
import keys
import sql { Row }
import server/auth
import server/http { SignedIn, Staff }
import server/row_ids
import server/tables

// ## Callers

// In order of rank, since the library knows a role by its number.
pub type Role = planner | staff
pub Role is Json
pub Role is Row

// The first migration adds this account, which is staff.
pub const admin_id = 1

data TokenOwner is Row { id: Int, role: Role }

// The admin's token is a setting. Every other is stored, as its hash.
pub fn sign_in(request: http.SignInRequest, admin_token: keys.Key) -> auth.SignIn<Text> {
  proof = auth.verify_key("ADMIN_TOKEN", request.bearer(), admin_token) catch e {
    return auth.key_unavailable(e)
  }

  if proof is not none {
    return auth.by_proof_lookup(proof, _ => :found("{admin_id}", Int(Role.staff)))
  }

  auth.by_hash(request.bearer(), hash => {
    owner = Accounts.whole().find_by_token<TokenOwner>("token_hash", hash) else return :unknown
    :found("{owner.id}", Int(owner.role))
  })
}

// ## Tables

pub type Accounts {}

Accounts is tables.OfMember {
  name = "account"
  member_column = "id"
}

pub fn accounts_for_staff(staff: Staff<Text>) -> sql.Writable<Accounts, sql.Everyone> {
  Accounts.whole().for_staff(staff)
}

// Whoever is signed in. Staff can plan trips too, and see only their own.
pub type Planner = SignedIn<Text>

pub type Itineraries {}

Itineraries is tables.OfMember {
  name = "itinerary"
  member_column = "planner_id"
}

pub Itineraries is row_ids.Table {
  Key = Int
  fn column() -> row_ids.Column { Itineraries.whole().ids_in("id") }
}

pub fn itineraries(planner: Planner) -> sql.Writable<Itineraries> {
  Itineraries.writable(planner.owner())
}

pub type Lines {}

Lines is tables.OfParent {
  Parent = Itineraries
  name = "line"
  parent_column = "itinerary_id"
}

pub fn lines(planner: Planner) -> sql.Writable<Lines, sql.Children> {
  Lines.under(itineraries(planner).as_parents()).writable()
}

pub type Bookings {}

Bookings is tables.OfParent {
  Parent = Itineraries
  name = "booking"
  parent_column = "itinerary_id"
}

pub fn bookings(planner: Planner) -> sql.Writable<Bookings, sql.Children> {
  Bookings.under(itineraries(planner).as_parents()).writable()
}

pub type Payments {}

Payments is tables.OfParent {
  Parent = Itineraries
  name = "payment"
  parent_column = "itinerary_id"
}

pub fn payments(planner: Planner) -> sql.Writable<Payments, sql.Children> {
  Payments.under(itineraries(planner).as_parents()).writable()
}
