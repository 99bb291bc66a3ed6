import ./samples { named }

// A stay from day 100 that costs 1,000. Its charges are listed out of order.
const villa = Confirmation {
  reference: named("CI-1"),
  stay: Stay {
    supplier: named("Coral Isle"),
    service: named("Villa"),
    starts_on: 100,
    ends_on: 104,
    guests: 2,
  },
  terms: Terms {
    cost: 1000,
    deposits: [Deposit { due_on: 10, amount: 200 }, Deposit { due_on: 80, amount: 400 }],
    charges: [Charge { from: 90, amount: 800 }, Charge { from: 40, amount: 300 }],
  },
}

test "a charge applies from its own day, and the whole cost from the first night" {
  days: List<Day> = [39, 40, 89, 90, 99, 100, 500]
  expect days.map(day => villa.charge_on(day)) == [0, 300, 300, 800, 800, 1000, 1000]
}

test "exposure is the larger of the deposits due and the charge" {
  days: List<Day> = [9, 10, 40, 80, 90, 100]
  expect days.map(day => villa.exposure_on(day)) == [0, 200, 300, 600, 800, 1000]
}

fn is_accepted(members: Str) -> Bool {
  json.try_decode<Terms>("\{\"cost\":100,{members}}") is not none
}

test "terms that contradict themselves are refused" {
  charges = `"charges":[{"from":"2027-01-01","amount":50},{"from":"2027-02-01","amount":100}]`
  expect is_accepted(charges)
  expect not is_accepted(charges.replace("100", "101"))
  expect not is_accepted(charges.replace("100", "49"))
  expect not is_accepted(charges.replace("02-01", "01-01"))

  deposits = `"deposits":[{"due_on":"2027-01-01","amount":40},{"due_on":"2027-01-01","amount":60}]`
  expect is_accepted(deposits) and not is_accepted(deposits.replace("60", "61"))
}
