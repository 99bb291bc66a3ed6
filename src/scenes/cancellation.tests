// Quoting a cancellation, and carrying it out. payments.tests has the money that moves afterward.
import server/scenarios
import /src/main { with_server }
import ./helpers/bodies { boat, boat_terms }
import ./helpers/callers { add_planner }
import ./helpers/days { skip_days }
import ./helpers/honeymoons { paid_villa, with_honeymoon }
import ./helpers/replies { bad_field, charges_and_refund, installments, refusal }
import ./helpers/requests { cancel, confirm, pay, sell_and_confirm }

with main

test "a quote refunds what's left after the charge in force and the fee" {
  with_honeymoon(paid_villa, (ann, trip) => {
    expect charges_and_refund(ann, trip) == (150_000, 50_000)
  })
}

test "a quote is for today or the later day in `on`, until the itinerary is canceled" {
  with_honeymoon(paid_villa, (ann, trip) => {
    expect ann.get("{trip}/cancellation?date=2030-06-01").body
      == ann.get("{trip}/cancellation").body
    expect charges_and_refund(ann, trip) == (150_000, 50_000)
    later = ann.get("{trip}/cancellation?on=2030-06-01")
    expect ["charges", "refund", "unpaid_charges", "unpaid_fee"].map(part => later.int_at(part))
      == [400_000, 0, 150_000, 50_000]
    expect bad_field(ann.get("{trip}/cancellation?on=2030-03-04")) == "400 on"

    expect cancel(ann, trip, 150_000).status() == 200
    settled = ann.get("{trip}/cancellation?on=2030-06-01")
    expect settled.text_at("on") == "2030-03-05" and settled.json_at("is_final") == "true"
    expect settled.int_at("charges") == 150_000
    expect bad_field(ann.get("{trip}/cancellation?on=2030-03-04")) == "400 on"
  })
}

test "canceling divides the money as quoted, and is final" {
  with_server(() => {
    ann = add_planner("ann")
    trip = sell_and_confirm(ann)
    _ = pay(ann, trip, "wire 1", 2300)
    quoted = ann.get("{trip}/cancellation?on=2027-04-01").body
    expect quoted
      == `{"on":"2027-04-01","is_final":false,"charges":1500,"received":2300,"supplier_charges":1500,"fee":500,"refund":300,"unpaid_charges":0,"unpaid_fee":0,"bookings":[{"booking":1,"charge":1500},{"booking":2,"charge":0}]}`
    expect ann.get("{trip}/cancellation?on=2027-05-01").int_at("unpaid_charges") == 2600
    expect refusal(ann.get("{trip}/cancellation?on=2027-06-05")) == "409 trip_over"

    skip_days(31)
    expect refusal(cancel(ann, trip, 0)) == "409 charges_not_accepted"
    expect cancel(ann, trip, 1500).body == quoted.replace("false", "true")

    skip_days(100)
    expect ann.get("{trip}/cancellation").body == quoted.replace("false", "true")
    expect ann.get(trip).text_at("canceled_on") == "2027-04-01"
    expect installments(ann, trip) == []
    expect ann.get("{trip}/coverage").body == `{"unconfirmed":[],"surplus":[]}`
    expect refusal(cancel(ann, trip, 1500)) == "409 canceled"
    expect pay(ann, trip, "wire 2", 1).int_at("received") == 2301
    expect refusal(confirm(ann, trip, "DT-2", boat, boat_terms)) == "409 canceled"
    expect refusal(ann.post("{trip}/changes", `{"fee":0}`)) == "409 canceled"
  })
}

test "a charge rises at midnight UTC" {
  with_server(() => {
    ann = add_planner("ann")
    trip = sell_and_confirm(ann)
    skip_days(30)
    scenarios.move_clock(14h + 55m)  // Scenes begin just after 09:00.
    expect ann.get("{trip}/cancellation").int_at("charges") == 0
    scenarios.move_clock(5m)
    expect ann.get("{trip}/cancellation").int_at("charges") == 1500
  })
}
