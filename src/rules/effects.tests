import ./changes { AskedRelease, Change }
import ./samples { boat, pairs, rising, trip_of, villa }

// The boat on day 101 is confirmed, and the one on day 103 isn't.
fn effects_of(change: Change) -> Effects {
  before = trip_of(
    [villa(100, 104), boat(101), boat(103)],
    [(villa(100, 104), rising), (boat(101), rising)],
  )
  between(before, before.changed(change, 50), 50)
}

fn to_reconfirm(effects: Effects) -> List<(Stay, List<(Int, Int)>)> {
  effects.to_reconfirm.map(each => (each.line, pairs(each.nights)))
}

test "moving a trip by a day loses the boat and a night of the villa" {
  effects = effects_of(Change { lines: [villa(101, 105), boat(102), boat(103)] })
  expect effects.loss == 300 and effects.uncommitted == 7200
  expect effects.released == [ShownRelease { booking: 2, stay: boat(101), charge: 300 }]
  expect effects.partly_lost == [
    PartlyLost {
      booking: 1,
      nights: [Night { night: 100, guests: 2 }],
      cost: 2000,
      charge_if_released: 300,
      cut: AskedAmendment { booking: 1, starts_on: 101, ends_on: 104, guests: 2 },
      charge_if_cut: 75,
      cost_if_cut: 1500,
    },
  ]

  expect to_reconfirm(effects) == [(villa(101, 105), [(104, 2)]), (boat(102), [(102, 2)])]
}

test "a larger party needs reconfirming, and a smaller one wastes places" {
  effects = effects_of(Change { lines: [villa(100, 102, 3), villa(102, 104, 1), boat(101)] })
  expect effects.loss == 0 and effects.released == []
  expect to_reconfirm(effects) == [(villa(100, 102, 3), [(100, 1), (101, 1)])]
  expect effects.partly_lost.map(each => pairs(each.nights)) == [[(102, 1), (103, 1)]]
}

test "releasing a booking leaves its nights to reconfirm" {
  effects = effects_of(Change { release: [AskedRelease { booking: 2, charge: 100 }] })
  expect effects.loss == 100 and to_reconfirm(effects) == [(boat(101), [(101, 2)])]
}

test "reordering or splitting lines has no effect" {
  effects = effects_of(Change { lines: [boat(103), villa(102, 104), boat(101), villa(100, 102)] })
  expect effects.released == [] and effects.partly_lost == [] and effects.to_reconfirm == []
}

test "dropped nights are partly lost even if they were confirmed twice" {
  before = trip_of([villa(100, 104)], [(villa(100, 104), rising), (villa(100, 104), rising)])
  effects = between(before, before.changed(Change { lines: [villa(100, 102)] }, 50), 50)
  expect effects.partly_lost.map(each => (each.booking, pairs(each.nights)))
    == [(1, [(102, 2), (103, 2)]), (2, [(102, 2), (103, 2)])]
}

test "a released booking's nights need reconfirming even if the party shrinks too" {
  before = trip_of([villa(100, 102, 4)], [(villa(100, 102), rising)])
  change = Change { lines: [villa(100, 102)], release: [AskedRelease { booking: 1 }] }
  expect to_reconfirm(between(before, before.changed(change, 50), 50))
    == [(villa(100, 102), [(100, 2), (101, 2)])]
}

test "where saved lines share a night, a released place is listed once, for the line that had it" {
  lines = [villa(100, 101), villa(100, 101, 3)]
  before = trip_of(lines, [(villa(100, 101, 1), rising), (villa(100, 101), rising)])
  after = before.changed(Change { release: [AskedRelease { booking: 2 }] }, 50)
  expect to_reconfirm(between(before, after, 50))
    == [(lines[0], [(100, 1)]), (lines[1], [(100, 1)])]
}
