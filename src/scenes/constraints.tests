// What the database itself refuses to commit.
import sql
import server/db
import server/test_db
import /src/main { with_server }
import ./helpers/bodies { boat, boat_terms }
import ./helpers/callers { add_planner }
import ./helpers/days { skip_days }
import ./helpers/replies { installments }
import ./helpers/requests { cancel, pay, sell, sell_and_confirm }

with main

fn commits(statement: sql.Statement) -> Bool {
  with db.Pool = db.new_pool(), db.Db = test_db.of_scene() {
    db.transaction(tx => tx.execute(statement)) catch _ { return false }
  }

  true
}

test "the database refuses costs above the price, and a balance below zero" {
  with_server(() => {
    ann = add_planner("ann")
    trip = sell_and_confirm(ann)
    _ = pay(ann, trip, "wire 1", 2000)
    _ = pay(ann, trip, "return", -500)

    expect not commits("update itinerary set price = 7299")
    expect commits("update itinerary set price = 7300")
    expect not commits(
      "update booking set released_on = '2027-03-01', release_charge = 801 where number = 2"
    )
    expect commits(
      "update booking set released_on = '2027-03-01', release_charge = 800 where number = 2"
    )
    expect not commits("update payment set amount = 499 where amount > 0")
    expect commits("update payment set amount = 500 where amount > 0")
    expect ann.get(trip).int_at("uncommitted") == 0 and ann.get(trip).int_at("received") == 0
  })
}

test "the database lets only a canceled itinerary's balance fall below zero, by what came in" {
  with_server(() => {
    ann = add_planner("ann")
    trip = sell(ann)
    _ = pay(ann, trip, "wire 1", 2000)
    _ = pay(ann, trip, "return", -500)
    _ = cancel(ann, trip, 0)

    expect not commits("update payment set amount = -4001 where amount < 0")
    expect commits("update payment set amount = -4000 where amount < 0")
    expect not commits("update itinerary set canceled_on = null")
    expect ann.get(trip).int_at("received") == -2000

    expect not commits("update payment set amount = 1000000004001 where amount > 0")
    expect not commits(
      "update payment set amount = case when amount > 0 then 2000000000000 else -3000000000001 end"
    )
  })
}

test "the database refuses a price that doesn't cover what amendments have lost" {
  with_server(() => {
    ann = add_planner("ann")
    trip = sell_and_confirm(ann)
    was = `"was":{"stay":` + boat + `,"terms":` + boat_terms + "}"
    twice =
      `[{"on":"2027-03-01","charge":2000,` + was + `},{"on":"2027-03-01","charge":700,` + was + "}]"
    over = twice.replace("700", "701")

    expect not commits("update booking set amendments = {over}::text::jsonb where number = 2")
    expect commits("update booking set amendments = {twice}::text::jsonb where number = 2")
    expect not commits("update itinerary set price = 9999")
    expect ann.get(trip).int_at("lost") == 2700 and ann.get(trip).int_at("uncommitted") == 0
  })
}

test "the database refuses past installments that are above the price, or aren't past" {
  with_server(() => {
    ann = add_planner("ann")
    trip = sell(ann)
    skip_days(90)
    expect ann.post("{trip}/changes", `{}`).status() == 200

    expect not commits("update itinerary set price = 9999")
    expect not commits("update itinerary set scheduled_on = '2027-05-25'")
    expect commits("update itinerary set scheduled_on = '2027-05-26'")
    expect installments(ann, trip) == ["2027-03-01 500 overdue", "2027-05-25 9500 overdue"]
  })
}

test "the database refuses a token for the admin's account" {
  with_server(() => {
    _ = add_planner("ann")
    expect not commits("update account set token_hash = 'a' where id = 1")
    expect commits("update account set token_hash = 'a' where id = 2")
  })
}
