// These tests run the real server beside an empty database, on a simulated network and clock. Each
// scene begins on 2027-03-01.
import json
import keys { FakeKeys }
import server/access_test { Customer }
import server/db { Schema }
import server/scenarios { Reply, TestClient, anonymous, as_user }
import server/test_db

with scenarios

const admin_token: Str = "the admin's token for tests"

// The test database accepts any client, so its password is empty.
with Keys, KeyChecks =
  FakeKeys.with_keys([("DATABASE_URL", "".bytes), ("ADMIN_TOKEN", admin_token.bytes)])

fn with_server(scene: fn()) { test_db.run(main, database.Migrations.steps, scene) }

fn with_token(name: Str, token: Str) -> TestClient {
  as_user(name).with_header("authorization", "Bearer {token}")
}

fn admin() -> TestClient { with_token("admin", admin_token) }

fn add_planner(name: Str) -> TestClient {
  body = json.object().text("name", name).text("role", "planner").finish()
  id = admin().post("/accounts", body).int_at("id")
  with_token(name, admin().post("/accounts/{id}/token", "").text_at("token"))
}

fn refusal(reply: Reply) -> Text { "{reply.status()} {reply.text_at("code")}" }
fn bad_field(reply: Reply) -> Text { "{reply.status()} {reply.text_at("field")}" }

// ## Itineraries

const sale: Str = `{"couple":"Mia and Noor","currency":"USD","price":10000,"fee":500}`

test "only staff hand out tokens, and a new token ends the last one" {
  with_server(() => {
    ann = add_planner("ann")
    expect ann.post("/itineraries", sale).status() == 201
    expect anonymous().post("/itineraries", sale).status() == 401
    expect ann.post("/accounts/2/token", "").status() == 403
    expect admin().post("/accounts/2/token", "").status() == 201
    expect ann.post("/itineraries", sale).status() == 401
  })
}

test "a sale that makes no sense is refused" {
  with_server(() => {
    ann = add_planner("ann")
    expect refusal(ann.post("/itineraries", sale.replace("10000", "499"))) == "409 over_price"
    expect bad_field(ann.post("/itineraries", sale.replace("500", "-1"))) == "400 fee"
    expect bad_field(ann.post("/itineraries", sale.replace("USD", "usd"))) == "400 currency"
    expect bad_field(ann.post("/itineraries", sale.replace("Mia and Noor", " "))) == "400 couple"
  })
}

// ## Every route

fn set_up_planner(name: Str) -> Customer {
  planner = add_planner(name)
  _ = planner.post("/itineraries", sale.replace("Mia", name))
  Customer { people: [planner] }
}

// This finds each route by itself, and fails if one planner can see or change another's data.
test "each route keeps planners apart" {
  set_time_limit(5m)
  access_test.run(with_server, set_up_planner, [
    :untested("/accounts/*"),  // Only staff can call these.
  ])
}
