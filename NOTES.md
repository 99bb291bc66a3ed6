# Notes

## Open questions

None.

## What must always hold

1. The schedule collects enough, before a cancellation charge rises, to cover it.
2. The installments add up to what's left of the price, so the couple is never asked for more than
   they agreed to.
3. A confirmation fills only the dates and party size that it names.
4. Canceling divides the money received exactly into supplier charges, the planner's fee and the
   refund. That stays so as money moves afterward, even below zero, and what the suppliers keep
   never changes.
5. A change loses just the money that its preview showed, and the preview names every night that
   needs reconfirming. Its `surplus` is the coverage's after that change.
6. No payment or confirmation is counted twice. Sending a payment, a confirmation or an amendment
   twice running never counts its money twice.
7. A planner never sees or changes another planner's itineraries.
8. No confirmation or change gives a later date to money that has fallen due and is still needed by
   today.
9. A cut with no agreed `charge` leaves what canceling today would cost exactly as it was, and no cut
   raises what a booking comes to in all, counting what's lost.
10. No amendment erases the past. Every earlier stay and its terms stay on record, and money that's
    lost is counted once and never shrinks.
11. A rename moves no money. It releases nothing, and every amount and date in the schedule, the
    exposure and a cancellation stays as it was.
12. A night that was confirmed before a rename is still confirmed after it.

## Other rules

README.md explains the words used here, and has the routes' own rules and the limits.

### Accounts

- Staff are trusted with every account but the admin's. They see only their own itineraries, but by
  replacing another account's token they can act as its owner.
- Itineraries are numbered across all planners, so the gaps in a planner's ids tell how many others
  were sold.

### Names and days

- Names and references are shown as typed, and compared without regard to case, outer spaces,
  accents on Greek letters, or invisible characters, such as a zero-width space or a control
  character. ı, I, i and İ are one letter, and ' and ’ are one mark. Any run of spaces inside a
  name, of any kind, is one space. Other differences count, so "Hôtel" isn't "Hotel".
- A name can't be blank or have a NUL in it. One that has only invisible characters isn't blank, and
  matches any other like it.
- Days are UTC days. A supplier far to the east starts a day up to 14 hours earlier, so enter its
  deadline a day early if those hours matter.

### Lines and bookings

- A night's whole party goes on one line, since no request can give two lines the same night of a
  service. Confirmations for a night do add up, so two for one guest each fill a line for two.
- Terms come with the confirmation, so an unconfirmed night has no exposure. A confirmation for
  dates that no line wants has its full exposure until it's released.
- From a booking's first night, canceling it costs all of its cost. Before that, a deposit is
  refundable unless a charge keeps it, so enter one that isn't as a charge too.
- A confirmation or a change whose whole result would take the fee, the bookings and the losses past
  the price gets `over_price`, until the planner raises the price or releases a booking.

### Repeats

- A payment's reference is used once in an itinerary.
- A confirmation's reference can be used again, but two live bookings *clash* if they have one
  reference for the same night of a service. A confirmation, a change or a rename gets
  `repeated_confirmation` if its whole result has a clash that wasn't there before.
- A new confirmation also gets that if it's a *copy* of a booking, live or released. A copy has that
  booking's reference, a supplier and service that it has or has had as a pair, and dates, guests
  and terms that it has or once had together. An amendment or a rename is never refused as a copy,
  so a booking can go back to what it was.
- An amendment with `terms` and a `charge` above 0 gets `bad_amendment` if the booking already has
  those dates, guests and terms.
- Terms are the same whatever the order of their deposits and charges.

### Payments and the schedule

- Every amount of an itinerary is in its one currency, and nothing is converted.
- Money above the price is recorded, and shown as `overpaid`. On a live itinerary, no more can go
  back than has come in.
- A confirmation or a change sets the schedule again. All that fell due before today keeps its dates
  and amounts, paid or not, so what a bounced payment had paid comes back with its first date.
  Whatever more is needed by today, such as a charge that's already in force, is due today. Nothing
  new is dated in the past.
- If less is then needed by the end of today than had fallen due, the difference comes off the
  latest of those installments first. That's for good, so what's added later is new money.

### Changes and releases

- A change releases the bookings in `release`, and any that it doesn't amend whose last filled night
  it takes away. A booking is released whole, at that day's charge, or at a lower `charge` that its
  supplier has agreed to.
- A booking that's kept with places that the change drops is shown as partly lost, and isn't cut
  unless the planner asks. A place is one guest for one night. If several bookings have such a
  place, each is shown, since any of them could be amended.
- A preview's `to_reconfirm` counts the guests that the change adds to a night, and the confirmed
  places that the night loses on balance, up to the number that it's short. Those that were
  unconfirmed already are in the coverage.
- A change has to match only its preview's `loss`, so it can release a free booking that was
  recorded since. Its reply lists that booking too, in the preview's form.
- A change with several faults gets the first of `canceled`, `bad_release`, `bad_amendment`,
  `too_many_amendments`, `repeated_confirmation`, `over_price` and `loss_not_accepted`.

### Amendments and cuts

- An amended booking keeps its number, reference, supplier and service. With `terms`, any stay is
  allowed, those terms replace the old ones whole, and the supplier keeps the `charge` besides,
  which is 0 unless it's given.
- A cut gives up at least one place, and adds no night or guest. Once the first night has come, a
  cut can't move it.
- A cut shrinks the cost, each deposit and each charge to its kept share: the amount times the
  places kept, divided by the places before, rounded down. Their dates stay. The supplier keeps
  today's charge less its kept share, or a lower `charge` that they've agreed to.
- The `cut` that's offered for a partly lost booking runs, among its nights, from the first that the
  new lines want (or its own first, if that has come) to the last that they want. It's for the most
  guests that any of those nights wants, up to its own. Other bookings make no difference. It's left
  out if it isn't an allowed cut. If the same change amends the booking, it's a further cut of the
  amended stay, for a later change.
- What a supplier keeps for an amendment counts in the change's `loss`, in `lost`, in every day's
  charges, and in that booking's `charge` in a cancellation. All else goes by the amended stay and
  terms. So the `charge` of a later cut or release is only what's newly lost, and a partly lost
  booking's figures leave out what's lost already.

### Renames

- Lines and bookings get the new names as typed, and are counted in the reply even if they were
  spelled that way already. A rename isn't an amendment, and doesn't count toward that limit.
- Released bookings, and the earlier stays in `amendments`, keep the names that they had. Otherwise
  the old names are remembered only to refuse a copy, and aren't shown. Any other confirmation or
  change that uses them is for another service.
- A rename with several faults gets the first of 400, `canceled`, `no_such_name` (it applies to
  nothing), `overlapping_lines` (two lines would come to share a night) and `repeated_confirmation`.

### Canceling

- An itinerary can be canceled until its last line ends. Afterward it takes no confirmations,
  changes, renames or second cancellation, and has no installments or unconfirmed nights. The
  cancellation's date, `is_final`, fee and each booking's charge never change, whatever `?on=` asks.
- A canceled itinerary takes payments on any day. A refund that has been sent is recorded as a
  negative payment, so `refund` is what's still to go back.
- Its money received can go below zero, down to minus the sum of its positive payments, and within
  the largest amount. Then `supplier_charges` and `fee` are 0, all of both is unpaid, and `refund`
  is that negative amount, which the couple has to return. A day's `uncovered` includes it, and so
  can be above the largest amount.
