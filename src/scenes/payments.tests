// Money that comes from the couple or goes back, before and after a cancellation.
import tasks
import /src/main { with_server }
import ./helpers/bodies { boat, boat_terms }
import ./helpers/callers { add_planner }
import ./helpers/days { skip_to }
import ./helpers/honeymoons { Honeymoon, four_nights, paid_villa, with_honeymoon }
import ./helpers/replies { bad_field, charges_and_refund, final_division, installments, refusal }
import ./helpers/requests { cancel, confirm, pay, sell, sell_and_confirm }

with main

// ## Repeats

test "a payment counts once, and no more can go back than has come in" {
  with_server(() => {
    ann = add_planner("ann")
    trip = sell(ann)
    expect pay(ann, trip, "wire 1", 2000).int_at("received") == 2000
    expect refusal(pay(ann, trip, "Wire 1", 2000)) == "409 repeated_payment"
    expect refusal(pay(ann, trip, "return", -2001)) == "409 balance_out_of_range"
    expect refusal(pay(ann, trip, "huge", 1_000_000_000_000)) == "409 balance_out_of_range"
    expect bad_field(pay(ann, trip, "nothing", 0)) == "400 amount"
    expect pay(ann, trip, "return", -500).int_at("received") == 1500
    expect ann.get(trip).json_at("payments")
      == `[{"reference":"wire 1","amount":2000},{"reference":"return","amount":-500}]`
  })
}

// The references are spelled differently, so the table's unique index doesn't catch this.
test "a payment that's sent twice at once counts once" {
  with_server(() => {
    ann = add_planner("ann")
    (trip, references) = (sell(ann), ["wire 1", "Wire 1"])
    replies = tasks.map_index(2, i => pay(ann, trip, references[i], 2000))
    expect replies.filter(reply => reply.status() != 201).map(refusal) == ["409 repeated_payment"]
    expect ann.get(trip).int_at("received") == 2000
  })
}

test "a payment counts once, however its reference is spelled" {
  with_honeymoon(Honeymoon { ..paid_villa, paid_under: "Yılmaz 1" }, (ann, trip) => {
    for reference in ["YILMAZ 1", "yilmaz  1", "Yılmaz\u{a0}1", "Yılmaz 1\u{200b}"] {
      expect refusal(pay(ann, trip, reference, 250_000)) == "409 repeated_payment"
    }

    expect charges_and_refund(ann, trip) == (150_000, 50_000)
    for reference in ["Yılmaz1", "Yılmaz 2"] {
      expect pay(ann, trip, reference, 250_000).status() == 201
    }
  })
}

test "a retry gets the first reply, even if that was lost" {
  with_server(() => {
    ann = add_planner("ann")
    (trip, retrying) = (sell(ann), ann.with_header("idempotency-key", "k"))
    _ = simulate(only: [:lost_reply], () => pay(retrying, trip, "wire 1", 2000))
    expect pay(retrying, trip, "wire 1", 2000).int_at("received") == 2000
    expect ann.get(trip).int_at("payments.size") == 1
  })
}

test "an invisible reference, and a retry's key, each serve for one payment" {
  with_honeymoon(paid_villa, (ann, trip) => {
    expect pay(ann, trip, "\u{200b}", 1000).status() == 201
    expect refusal(pay(ann, trip, "\u{2060}", 1000)) == "409 repeated_payment"
    expect bad_field(pay(ann, trip, "\u{a0}", 1000)) == "400 reference"

    keyed = ann.with_header("idempotency-key", "k")
    expect pay(keyed, trip, "wire 2", 1000).status() == 201
    expect refusal(pay(keyed, trip, "wire 3", 1000)) == "409 key_reused"
    expect ann.get(trip).int_at("received") == 252_000
  })
}

// ## Money that goes back

test "of two returns at once, only one gets the money" {
  with_server(() => {
    ann = add_planner("ann")
    trip = sell(ann)
    _ = pay(ann, trip, "wire 1", 2000)
    statuses = tasks.map_index(2, i => pay(ann, trip, "return {i}", -1500).status())
    expect statuses.sorted() == [201, 409] and ann.get(trip).int_at("received") == 500
  })
}

test "a payment that bounces brings back its installment's first date" {
  with_honeymoon(four_nights, (ann, trip) => {
    skip_to("2030-02-20")
    expect pay(ann, trip, "wire", 150_000).status() == 201

    skip_to("2030-03-05")
    expect ann.post("{trip}/changes", `{}`).status() == 200
    expect installments(ann, trip) == ["2030-04-24 300000", "2030-05-25 500000"]

    skip_to("2030-03-06")
    expect pay(ann, trip, "bounce", -150_000).status() == 201
    expect installments(ann, trip)
      == ["2030-02-22 150000 overdue", "2030-04-24 300000", "2030-05-25 500000"]
  })
}

// ## On a canceled itinerary

test "a payment that races a cancellation is divided, whichever comes first" {
  with_server(() => {
    ann = add_planner("ann")
    (trip, canceler) = (sell_and_confirm(ann), each(0, 1))
    replies = tasks.map_index(2, i => if i == canceler {
      cancel(ann, trip, 0)
    } else {
      pay(ann, trip, "wire", 900)
    })

    expect replies[canceler].status() == 200 and replies[1 - canceler].status() == 201
    shown = ann.get("{trip}/cancellation")
    expect shown.json_at("is_final") == "true" and ann.get(trip).int_at("received") == 900
    expect shown.int_at("received") == 900 and shown.int_at("refund") == 400
  })
}

test "a canceled itinerary takes only payments, each of them once and within its limit" {
  with_honeymoon(four_nights, (ann, trip) => {
    expect cancel(ann, trip, 0).status() == 200
    expect refusal(pay(ann, trip, "FEE", 1)) == "409 repeated_payment"
    expect refusal(pay(ann, trip, "return", -100_001)) == "409 balance_out_of_range"
    expect refusal(confirm(ann, trip, "DT-1", boat, boat_terms)) == "409 canceled"
    expect refusal(ann.post("{trip}/changes", `{}`)) == "409 canceled"
    expect refusal(cancel(ann, trip, 0)) == "409 canceled"
  })
}

test "a cancellation divides the money as it now stands" {
  with_honeymoon(four_nights, (ann, trip) => {
    expect pay(ann, trip, "wire 1", 200_000).status() == 201
    skip_to("2030-03-05")
    expect cancel(ann, trip, 150_000).status() == 200
    expect final_division(ann, trip, on: "2030-03-05", charge: 150_000)
      == [250_000, 150_000, 50_000, 50_000, 0, 0]

    skip_to("2030-03-06")
    expect pay(ann, trip, "bounce", -200_000).status() == 201
    expect final_division(ann, trip, on: "2030-03-05", charge: 150_000)
      == [50_000, 50_000, 0, 0, 100_000, 50_000]

    skip_to("2030-06-10")
    expect pay(ann, trip, "wire 2", 170_000).status() == 201
    expect final_division(ann, trip, on: "2030-03-05", charge: 150_000)
      == [220_000, 150_000, 50_000, 20_000, 0, 0]
    expect pay(ann, trip, "refund", -20_000).status() == 201
    expect final_division(ann, trip, on: "2030-03-05", charge: 150_000)
      == [200_000, 150_000, 50_000, 0, 0, 0]
  })
}

test "a payment can bounce after the refund was sent, and the couple then owes that too" {
  with_honeymoon(paid_villa, (ann, trip) => {
    expect refusal(pay(ann, trip, "too much", -250_001)) == "409 balance_out_of_range"
    expect cancel(ann, trip, 150_000).status() == 200
    expect pay(ann, trip, "refund", -50_000).status() == 201
    expect pay(ann, trip, "bounce", -250_000).int_at("received") == -50_000
    expect final_division(ann, trip, on: "2030-03-05", charge: 150_000)
      == [-50_000, 0, 0, -50_000, 150_000, 50_000]
    expect ann.get("{trip}/exposure").int_at("days.0.uncovered") == 200_000
    expect ann.get(trip).int_at("received") == -50_000

    expect refusal(pay(ann, trip, "too much", -200_001)) == "409 balance_out_of_range"
    expect pay(ann, trip, "wire 2", 250_000).status() == 201
    expect final_division(ann, trip, on: "2030-03-05", charge: 150_000)
      == [200_000, 150_000, 50_000, 0, 0, 0]
  })
}

test "of two bounces at once, only one can take the money below zero" {
  with_honeymoon(paid_villa, (ann, trip) => {
    expect cancel(ann, trip, 150_000).status() == 200
    statuses = tasks.map_index(2, i => pay(ann, trip, "bounce {i}", -300_000).status())
    expect statuses.sorted() == [201, 409] and ann.get(trip).int_at("received") == -50_000
  })
}

test "the money received can fall to minus the largest amount, and no further" {
  with_honeymoon(paid_villa, (ann, trip) => {
    largest = 1_000_000_000_000
    expect cancel(ann, trip, 150_000).status() == 200
    for at, amount in [-250_000, largest, -largest, -largest] {
      expect pay(ann, trip, "transfer {at}", amount).status() == 201
    }

    expect refusal(pay(ann, trip, "more", -1)) == "409 balance_out_of_range"
    expect final_division(ann, trip, on: "2030-03-05", charge: 150_000)
      == [-largest, 0, 0, -largest, 150_000, 50_000]
    expect ann.get("{trip}/exposure").int_at("days.0.uncovered") == largest + 150_000
  })
}
