# Notes

## Open questions

None.

## What must always hold

1. The schedule collects enough, before a cancellation charge rises, to cover it.
2. The installments add up to what's left of the price, so the couple is never asked for more than
   they agreed to.
3. A confirmation fills only the dates and party size that it names.
4. Canceling divides the money received exactly into supplier charges, the planner's fee and the
   refund. That stays so as money moves afterward, even below zero, and what the suppliers keep
   never changes.
5. A change loses just the money that its preview showed, and the preview names every night that
   needs reconfirming. Its `surplus` is the coverage's after that change.
6. No payment or confirmation is counted twice. Sending a payment, a confirmation or an amendment
   twice running never counts its money twice.
7. A planner never sees or changes another planner's itineraries.
8. No confirmation or change gives a later date to money that has fallen due and is still needed by
   today.
9. A cut with no agreed `charge` leaves what canceling today would cost exactly as it was, and no cut
   raises what a booking comes to in all, counting what's lost.
10. No amendment erases the past. Every earlier stay and its terms stay on record, and money that's
    lost is counted once and never shrinks.
11. A rename moves no money. It releases nothing, and every amount and date in the schedule, the
    exposure and a cancellation stays as it was.
12. A night that was confirmed before a rename is still confirmed after it.

## Other rules

- A confirmation matches lines by supplier and service.
- Names and references are shown as typed, and compared without regard to case, outer spaces,
  accents on Greek letters, or invisible characters, such as a zero-width space or a control
  character. ı, I, i and İ are one letter, and ' and ’ are one mark. Any run of spaces inside a
  name, of any kind, is one space. Other differences count, so "Hôtel" isn't "Hotel".
- Confirmations for the same night add up, so two for one guest each fill a line for two.
- No request can give two lines the same night of the same service. The whole party goes on one
  line. README.md says how lines that were saved like that are treated.
- A payment's reference is used once in an itinerary. A confirmation's can be used again, but not
  for a night and service that a live booking has under it.
- A new confirmation also gets `repeated_confirmation` if it's a copy of a booking, live or
  released. A copy has that booking's reference, a supplier and service that it has or has had as a
  pair, and dates, guests and terms that it has or once had together. An amendment or a rename is
  never refused as a copy, so a booking can go back to what it was.
- A confirmation that would take the fee, the bookings and the losses past the price is refused,
  until the planner raises the price or releases another booking. So what a change loses comes out
  of the price too.
- A confirmation whose charge is already in force is recorded, and that money is due the same day.
- Days are UTC days. A supplier far to the east starts a day up to 14 hours earlier, so enter its
  deadline a day early if those hours matter.
- Terms come with the confirmation, so an unconfirmed night has no exposure. A confirmation for
  dates that no line wants has its full exposure until it's released.
- A booking's exposure is the larger of its deposits that are due and its cancellation charge, plus
  what its amendments have lost.
- A deposit is refundable unless a charge keeps it, so enter one that isn't as a charge too.
- From a booking's first night, canceling it costs all of its cost.
- The fee is due on the day of the sale, and the whole price `notice_days` before the first line.
- Payments go to the earliest installments. One that's missed keeps its date and is marked overdue.
- When a confirmation or a change sets the schedule again, all that fell due before today keeps its
  dates and amounts, paid or not. So what a bounced payment had paid comes back with its first date.
  Whatever more is needed by today is due today, and nothing new is dated in the past.
- If less is then needed by the end of today than had fallen due, the difference comes off the latest
  of those installments first. That's for good, so what's added later is new money.
- Money above the price is recorded, and shown as `overpaid`. On a live itinerary, no more can go
  back than has come in.
- A change releases a booking when it takes away the last night that the booking filled, unless it
  amends that booking. One that's kept with places that the change drops is shown as partly lost,
  and isn't cut unless the planner asks. If several bookings have such a place, each is shown, since
  any of them could be amended.
- A change has to match only its preview's `loss`, so it can release a free booking that was recorded
  since. Its reply lists exactly the bookings that it released, in the preview's form.
- A preview's `to_reconfirm` counts only the guests that the change adds and the places that it
  releases or amends away, less any that its amendments bring to that night. Those that were
  unconfirmed already are in the coverage.
- A booking is released whole and for good, at that day's charge. If its supplier agrees to less,
  give that as the release's `charge`.
- An amendment gives a live booking other dates or guests. It keeps its number, reference, supplier
  and service. With `terms`, any stay is allowed, those terms replace the old ones whole, and the
  supplier keeps the `charge` besides, which is 0 unless it's given.
- An amendment with `terms` and a `charge` above 0 gets `bad_amendment` if the booking already has
  those dates, guests and terms. Terms are the same whatever the order of their deposits and
  charges.
- Without `terms` it's a cut, which gives up at least one place (one guest for one night), and adds
  no night or guest. Once the first night has come, a cut can't move it.
- A cut shrinks the cost, each deposit and each charge to its kept share: the amount times the
  places kept, divided by the places before, rounded down. Their dates stay. The supplier keeps
  today's charge less its kept share, or a lower `charge` that they've agreed to.
- What a supplier keeps for an amendment is lost for good. It counts in the change's `loss`, in
  `lost`, in every day's charges and exposure, against the price, and in that booking's `charge` in
  a cancellation. All else goes by the amended stay and terms. So the `charge` of a later cut or
  release is only what's newly lost, and a partly lost booking's figures leave out what's lost
  already.
- A partly lost booking's `cut` runs, among its nights, from the first that the new lines want (or
  its own first, if that has come) to the last that they want. It's for the most guests that any of
  those nights wants, up to its own. Other bookings make no difference. It's left out if it isn't an
  allowed cut. If the same change amends the booking, it's a further cut of the amended stay, for a
  later change.
- Repeated references and the price are judged on the result of the whole change. A change with
  several faults gets the first of `canceled`, `bad_release`, `bad_amendment`,
  `too_many_amendments`, `repeated_confirmation`, `over_price` and `loss_not_accepted`.
- A rename applies to each line and live booking of one itinerary that has its `supplier`, and its
  `service` if it gives one. They get the new names as typed, and are counted in the reply even if
  they were spelled that way already. `new_service` needs `service`.
- Released bookings, and the earlier stays in `amendments`, keep the names that they had. A rename
  isn't an amendment, and doesn't count toward that limit. The old names are remembered only to
  refuse a copy, and aren't shown. Any other confirmation or change that uses them is for another
  service.
- A rename with several faults gets the first of 400, `canceled`, `no_such_name` (it applies to
  nothing), `overlapping_lines` (two lines would come to share a night) and `repeated_confirmation`
  (two live bookings would come to have one reference for a night of a service).
- An itinerary can be canceled until its last line ends. Afterward it takes no confirmations,
  changes, renames or second cancellation, and has no installments or unconfirmed nights. The
  cancellation's date, `is_final`, fee and each booking's charge never change.
- A canceled itinerary takes payments, in or out, on any day. Its cancellation divides the money
  received as it now stands. A refund that has been sent is recorded as a negative payment, so
  `refund` is what's still to go back.
- On a canceled itinerary, the money received can go below zero, down to minus the sum of its
  positive payments, and within the largest amount. Then `supplier_charges` and `fee` are 0, all of
  both is unpaid, and `refund` is that negative amount, which the couple has to return. A day's
  `uncovered` includes it, and so can be above the largest amount.
- On canceling, the money received goes to the suppliers first and then to the fee. What's missing
  is reported beside it.
- Staff are trusted with every account but the admin's. They see only their own itineraries, but can
  add more staff, and replace any other account's token and so act as its owner.
- Itineraries are numbered across all planners, so the gaps in a planner's ids tell how many others
  were sold.
- Every amount of an itinerary is in its one currency, and nothing is converted.
- An itinerary holds up to 100 lines, 200 confirmations, 200 amendments and 500 payments. A stay has
  up to 180 nights and 1,000 guests, terms have up to 12 deposits and 12 charges, a name has up to
  100 characters, and an amount is at most 10^12.
- A name can't be blank or have a NUL in it, and a stay can't start before the year 1. A name that
  has only invisible characters isn't blank, and matches any other like it.
