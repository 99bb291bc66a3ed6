// What the planner has at stake on each day.
import /src/main { with_server }
import ./helpers/callers { add_planner }
import ./helpers/honeymoons { paid_villa, with_honeymoon }
import ./helpers/replies { bad_field }
import ./helpers/requests { pay, sell_and_confirm }

with main

test "exposure is listed for each day from today to the end of the trip" {
  with_server(() => {
    ann = add_planner("ann")
    trip = sell_and_confirm(ann)
    _ = pay(ann, trip, "wire 1", 1200)

    all = ann.get("{trip}/exposure")
    expect all.int_at("days.size") == 97 and not all.contains("next")
    expect all.json_at("days.0") == `{"day":"2027-03-01","charges":0,"exposure":0,"uncovered":0}`
    expect all.json_at("days.19")
      == `{"day":"2027-03-20","charges":0,"exposure":1000,"uncovered":0}`
    expect all.json_at("days.96")
      == `{"day":"2027-06-05","charges":6800,"exposure":6800,"uncovered":5600}`

    page = ann.get("{trip}/exposure?from=2027-04-30&limit=2")
    expect page.int_at("days.0.exposure") == 1500 and page.int_at("days.1.exposure") == 4900
    expect page.int_at("days.size") == 2 and page.text_at("next") == "2027-05-02"
    expect ann.get("{trip}/exposure?from=9999-12-31").int_at("days.0.exposure") == 6800
    expect bad_field(ann.get("{trip}/exposure?from=2027-02-28")) == "400 from"
  })
}

test "a page of exposure has 1 to 1000 days" {
  with_honeymoon(paid_villa, (ann, trip) => {
    all = ann.get("{trip}/exposure?limit=1000")
    expect all.int_at("days.size") == 96 and not all.contains("next")
    for limit in [0, 1001] {
      expect bad_field(ann.get("{trip}/exposure?limit={limit}")) == "400 limit"
    }
  })
}
