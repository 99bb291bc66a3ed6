// The JSON that scenes send. It's built as text, and not from the rules' types, so that a scene can
// send what those would refuse.
import json

// ## Stays

pub fn stay_of(
  starts_on: Str,
  ends_on: Str,
  guests: Int = 2,
  supplier: Str = "Coral Isle",
  service: Str = "Villa",
) -> Text {
  json.object()
    .text("supplier", supplier)
    .text("service", service)
    .text("starts_on", starts_on)
    .text("ends_on", ends_on)
    .int("guests", guests)
    .finish()
}

// These are in 2027, the year in which a scene begins.
pub const villa: Text = stay_of("2027-06-01", "2027-06-05", service: "Water villa")
pub const boat: Text = stay_of("2027-06-03", "2027-06-04", supplier: "Dhoni Tours", service: "Boat")

// These are for the honeymoons of 2030.
pub const june_villa: Text = stay_of("2030-06-01", "2030-06-05")
pub const week: Text = isle_villa("Coral Isle")

pub const reef_boat: Text =
  stay_of("2030-06-04", "2030-06-05", supplier: "Reef Guides", service: "Boat")

pub fn isle_villa(isle: Str) -> Text { stay_of("2030-06-01", "2030-06-08", supplier: isle) }

pub fn isle_boat(isle: Str) -> Text {
  stay_of("2030-06-02", "2030-06-03", supplier: isle, service: "Boat")
}

// ## Terms

pub const villa_terms: Str = `{"cost":6000,"deposits":[{"due_on":"2027-03-20","amount":1000}],"charges":[{"from":"2027-04-01","amount":1500},{"from":"2027-05-01","amount":4500}]}`

pub const boat_terms: Str = `{"cost":800,"charges":[{"from":"2027-05-01","amount":400}]}`

pub const week_terms: Str = `{"cost":700000,"deposits":[{"due_on":"2030-02-01","amount":140000}],"charges":[{"from":"2030-03-01","amount":210000},{"from":"2030-05-01","amount":490000}]}`

pub const paid_terms: Str = `{"cost":400000,"charges":[{"from":"2030-03-01","amount":150000}]}`

// ## Sales, changes and renames
//
// A list, such as `lines` or `amend`, is given as its entries with commas between them.

const villa_and_boat: Text = "{villa},{boat}"

pub fn sale_of(
  lines: Str = villa_and_boat,
  price: Int = 10_000,
  fee: Int = 500,
  couple: Str = "Mia and Noor",
  currency: Str = "USD",
  notice_days: Int? = none,
) -> Text {
  var body = "\{\"couple\":\"{couple}\",\"currency\":\"{currency}\",\"price\":{price},\"fee\":{fee}"
  if notice_days is some(given) { body.add(",\"notice_days\":{given}") }
  body + ",\"lines\":[{lines}]}"
}

// An entry of `amend`.
pub fn amendment_of(
  booking: Int,
  starts_on: Str,
  ends_on: Str,
  guests: Int = 2,
  terms: Str? = none,
  charge: Int? = none,
) -> Text {
  dates = "\"starts_on\":\"{starts_on}\",\"ends_on\":\"{ends_on}\""
  var entry = "\{\"booking\":{booking},{dates},\"guests\":{guests}"
  if terms is some(given) { entry.add(",\"terms\":{given}") }
  if charge is some(given) { entry.add(",\"charge\":{given}") }
  entry + "}"
}

pub fn change_of(
  amend: Str = "",
  lines: Str? = none,
  loss: Int? = none,
  also: Str? = none,
) -> Text {
  var body = "\{\"amend\":[{amend}]"
  if lines is some(given) { body.add(",\"lines\":[{given}]") }
  if loss is some(given) { body.add(",\"accepted_loss\":{given}") }
  if also is some(members) { body.add(",{members}") }
  body + "}"
}

// Puts the line of `week` and booking 1 in July.
pub fn move_to_july(terms: Str = paid_terms, charge: Int? = 15_000, loss: Int? = 15_000) -> Text {
  change_of(
    amendment_of(1, "2030-07-01", "2030-07-08", 2, terms, charge),
    stay_of("2030-07-01", "2030-07-08"),
    loss,
  )
}

pub fn rename_of(supplier: Str, new_supplier: Str) -> Text {
  json.object().text("supplier", supplier).text("new_supplier", new_supplier).finish()
}
