// Accounts and their tokens.
import json
import server/scenarios { TestClient, anonymous }
import /src/main { with_server }
import ./helpers/bodies { sale_of }
import ./helpers/callers { add_account, add_planner, admin, with_token }
import ./helpers/replies { bad_field, refusal }

with main

test "only staff hand out tokens, and a new token ends the last one" {
  with_server(() => {
    ann = add_planner("ann")
    expect ann.post("/itineraries", sale_of()).status() == 201
    expect anonymous().post("/itineraries", sale_of()).status() == 401
    expect ann.post("/accounts/2/token", "").status() == 403
    expect admin().post("/accounts/2/token", "").status() == 201
    expect ann.post("/itineraries", sale_of()).status() == 401
  })
}

test "staff can't give the admin's account a second token" {
  with_server(() => {
    expect refusal(add_account("sam", :staff).post("/accounts/1/token", ""))
      == "409 token_is_a_setting"
  })
}

test "an account has one token that works, whoever has tried to replace it" {
  with_server(() => {
    // Their accounts are 1, 2 and 3.
    people = [admin(), add_account("sam", :staff), add_planner("ann")]
    at = each(0..3)
    var holders: List<TestClient> = [people[at]]
    for turn in 0..2 {
      reply = people[each(0..3)].post("/accounts/{at + 1}/token", "")
      if reply.status() == 201 {
        holders.push(with_token("new {turn}", reply.text_at("token")))
      }

      for order, holder in holders {
        expect holder.get("/itineraries").status()
          == if order == holders.size - 1 { 200 } else { 401 }
      }
    }
  })
}

test "an account needs a name that can be saved" {
  with_server(() => {
    for name in [" ", "Ann\0"] {
      body = json.object().text("name", name).text("role", "planner").finish()
      expect bad_field(admin().post("/accounts", body)) == "400 name"
    }
  })
}

test "the health check needs no token" {
  with_server(() => { expect anonymous().get("/healthz").status() == 200 })
}
