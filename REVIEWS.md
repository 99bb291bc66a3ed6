# Reviews

## 2027-01-09, of 5453d1d

**No bug was found.** These were tried on the built program, with Postgres:

- 400 random histories of 40 steps, with confirmations, payments, previews, changes, cuts, renames,
  passing days and cancellations. Every figure agreed with a new model of NOTES.md, and each cut that
  a preview offered could be made at its price. Days passed by moving the saved dates back, so
  midnight itself wasn't tried.
- Misspelled, repeated and null fields, odd numbers, Unicode and SQL in names, and the years 1 and
  9999.
- Strangers on every route, retries under a key, up to 32 callers at once, two copies on one
  database, and three kills while busy. Nothing leaked, or was lost, half saved or done twice.
- 100 lines, 200 bookings and 200 amendments, with the longest names. The slowest reply took 0.12 s.

### For the owner to decide

The rules allow each of these, but each could hurt a user. The worst is first. The itinerary is sold
for 1000000 with a fee of 50000. Its villa, June 1 to 8, is booked under "CI-881" for 400000, with a
charge of 150000 in force.

1. **An amendment that's sent twice loses its charge twice, for good.** The couple has paid 250000.
   Move the villa to July with `terms`, a `charge` of 15000 and `accepted_loss` 15000. Send that
   again, with no `Idempotency-Key`, or with the same one after a day. It gets 200, `lost` goes to
   30000, and the refund falls from 35000 to 20000. Nothing can undo that. A repeated payment, cut or
   release is refused. Should an amendment that alters neither the stay nor the terms be refused too?
2. **A confirmation can be counted twice once its booking has been renamed, moved or released.**
   Rename its supplier, and record "CI-881" again as it was first typed. It gets 201, and what's due
   today goes from 200000 to 350000. Canceling would charge 300000, and not 150000. It shows as
   surplus, and releasing it at a `charge` of 0 mends it. The charge doubles too after a move to July,
   or after a release. After a release, the copy fills the line, so the coverage shows nothing wrong.
   Should a booking's earlier names and dates count as repeats?
3. **A payment that bounces after the refund was sent can't be recorded in full.** The couple pays
   250000 and cancels, and the refund of 50000 is recorded. The payment of -250000 then gets 409
   `balance_out_of_range`, and the cancellation still shows nothing unpaid. Recording -200000 shows
   200000 unpaid, though the couple owes 250000. Should the money received be able to go below zero?
4. **Dropping a line says nothing of a booking that was confirmed for the wrong dates.** A boat is
   wanted on June 2, and confirmed for June 3 at 80000, with a charge of 20000 in force. The preview
   of dropping the boat has `loss` 0, and nothing released or partly lost. The booking stays live, and
   its charge goes on rising. Only the coverage shows it as unwanted. Should the preview list it?
5. **After 500 payments, a refund can't be recorded.** It gets 409 `too_many_payments`, even on a
   canceled itinerary.

NOTES.md's open question is as it says. With the same villa on one line under each spelling, the
correction gets 409 `overlapping_lines`.

The owner has settled these already, and they work as NOTES.md says:

- A deposit that no charge keeps is offered to the couple as a refund.
- A confirmation that would pass the price is refused, so its charge is in no day's exposure.
- A change can release a free booking that its preview didn't show. Its reply does list it.
- Staff can add staff, and take over a planner's account by replacing its token.

One rule in NOTES.md reads two ways. A night is wanted for 2 and confirmed for 1, and a change makes
those 3 and 2. The preview lists 1 guest to reconfirm, which is what the night is short. So "less any
that its amendments bring" comes off the places that are released, and not off the guests that are
added.
