# Reviews

## 2027-01-09, of eae9af1

This looked where the review of 5453d1d, below, didn't. **It found one bug, and a narrow one.**

In the cases here, it's March 5, 2030, and the itinerary is sold for 1000000 with a fee of 50000. Its
one line is a Villa, June 1 to 8, for 2.

### The bug: a Turkish name or reference doesn't match its own capitals

**Input.** The line's supplier is "Çırağan Sarayı". Confirm it under "CI-881" as "ÇIRAĞAN SARAYI",
for 400000, with a charge of 150000 from March 1.

**The right answer.** The booking fills the line. NOTES.md says that names and references are
compared without regard to case, and the ticket says so of renames. Neither gives an exception.
"Hôtel Récif" and "HÔTEL RÉCIF", with "Müller 1" and "MÜLLER 1", get the right answer in each row.

| Then | Right | The program |
|-|-|-|
| Get the coverage | Nothing listed | 7 nights unconfirmed, and 7 surplus |
| Preview moving the line to July | `loss` 150000, and booking 1 released | `loss` 0, and nothing released or partly lost |
| Record "CI-881" again, as "Çırağan Sarayı" | 409 `repeated_confirmation` | 201, and canceling would charge 300000, not 150000 |

Start each of these afresh, with the booking spelled as its line is:

| Then | Right | The program |
|-|-|-|
| Pay 250000 under "Yılmaz 1", and again under "YILMAZ 1" | 409 `repeated_payment` | 201, and the refund goes from 50000 to 300000 |
| Preview the same line with its supplier in capitals | `loss` 0 | `loss` 150000 |
| Rename the supplier to its capitals, twice (the ticket's case 4) | The same reply | 200, and then 409 `no_such_name` |

"Kaş Yat Kiralama" and "KAŞ YAT KİRALAMA", with "Çelik 1" and "ÇELİK 1", go wrong in the same ways.
So it's the Turkish pairs ı and I, and i and İ. Every other letter in Unicode 14 matches its other
cases. A rename mends a booking, once the planner has seen it in the coverage. Nothing warns that
the payment was counted twice.

### For the owner to decide

The earlier review's five questions are still open. These are new, and the worst is first.

1. **Names that look the same can differ.** "L'Isle" and "L’Isle" are two suppliers, and "Wire 1"
   with one space and with two are two payments, with the same harm as above. A no-break space inside
   a name, or a zero-width one after it, does that too. So do Greek capitals, which drop their
   accents, as in "Σαντορίνη" and "ΣΑΝΤΟΡΙΝΗ". The rule ignores only case and outer spaces, but text
   that's pasted from mail often differs like this. Should it ignore these too?
2. **An older copy that's still serving during an upgrade offers too large a refund.** A build from
   before amendments won't start on today's database, but one that's running goes on. Book the villa
   for 700000, with a charge of 210000 in force, and pay 300000. Cut it to its last night through
   the new copy, which loses 180000. The old copy (77e4b9a) then cancels with a final refund of
   220000, where the new one says 40000. What's saved is right. Should README.md say to stop the old
   copies first?
3. **A preview doesn't show that an amendment books nights twice.** Booking 1 has June 1 to 5, and
   booking 2 has June 5 to 8. Amend booking 1 with `terms` to June 1 to 8. The preview has `loss` 0,
   and nothing partly lost. Booking 2 stays live, with its charge, and only the coverage shows it as
   surplus. This is akin to the earlier question 4. Should the preview list it?
4. **A misspelled query is ignored, though a misspelled field in a body gets 400.**
   `GET …/cancellation?date=2030-05-02` gets today's quote, as does `?from=`, which the exposure
   takes. With a charge that rises from 210000 to 490000 on May 1, and 600000 paid, that's a refund
   of 340000, not 60000. Only the reply's `on` shows it. Should that get 400?

### What else was tried

All of this was on the built program, with Postgres, and nothing else went wrong.

- **Midnight,** by shifting the clock that the running program reads, on the night of an
  installment, a rise, the first night and the last. Stale quotes and previews were refused. Also two
  copies on either side of midnight, and a clock that jumped a year and was put right.
- **Upgrades.** 100 itineraries had random histories across four real builds: 3d4cbd2, 77e4b9a,
  51125ce and this one. No figure changed at an upgrade, on going back one build, or after `pg_dump`
  and a restore.
- **A failing database.** Its connections were cut 1,411 times, 304 of them just as a commit was
  being answered, during 200 itineraries' histories. Callers got 503, or twice 500, and retried
  under their keys. Each history got the same replies as one with no faults. The server recovers
  from an outage by itself, though `/healthz` says "ok" all through it.
- **A large database,** with 50,000 itineraries, 200,000 bookings and 200,000 payments. A planner
  with half of them had each reply within 5 ms. With 48 planners at once, the slowest took 0.84 s.
- One `Idempotency-Key` across itineraries, planners and a replaced token. Paging the itineraries
  and six years of exposure, another planner's cursor, odd ids in paths, and README.md's walkthrough.
- Every Unicode character but NUL, saved in a name and read back from an amendment's `was`.

## 2027-01-09, of 5453d1d

**No bug was found.** These were tried on the built program, with Postgres:

- 400 random histories of 40 steps, with confirmations, payments, previews, changes, cuts, renames,
  passing days and cancellations. Every figure agreed with a new model of NOTES.md, and each cut that
  a preview offered could be made at its price. Days passed by moving the saved dates back, so
  midnight itself wasn't tried.
- Misspelled, repeated and null fields, odd numbers, Unicode and SQL in names, and the years 1 and
  9999.
- Strangers on every route, retries under a key, up to 32 callers at once, two copies on one
  database, and three kills while busy. Nothing leaked, or was lost, half saved or done twice.
- 100 lines, 200 bookings and 200 amendments, with the longest names. The slowest reply took 0.12 s.

### For the owner to decide

The rules allow each of these, but each could hurt a user. The worst is first. The itinerary is sold
for 1000000 with a fee of 50000. Its villa, June 1 to 8, is booked under "CI-881" for 400000, with a
charge of 150000 in force.

1. **An amendment that's sent twice loses its charge twice, for good.** The couple has paid 250000.
   Move the villa to July with `terms`, a `charge` of 15000 and `accepted_loss` 15000. Send that
   again, with no `Idempotency-Key`, or with the same one after a day. It gets 200, `lost` goes to
   30000, and the refund falls from 35000 to 20000. Nothing can undo that. A repeated payment, cut or
   release is refused. Should an amendment that alters neither the stay nor the terms be refused too?
2. **A confirmation can be counted twice once its booking has been renamed, moved or released.**
   Rename its supplier, and record "CI-881" again as it was first typed. It gets 201, and what's due
   today goes from 200000 to 350000. Canceling would charge 300000, and not 150000. It shows as
   surplus, and releasing it at a `charge` of 0 mends it. The charge doubles too after a move to July,
   or after a release. After a release, the copy fills the line, so the coverage shows nothing wrong.
   Should a booking's earlier names and dates count as repeats?
3. **A payment that bounces after the refund was sent can't be recorded in full.** The couple pays
   250000 and cancels, and the refund of 50000 is recorded. The payment of -250000 then gets 409
   `balance_out_of_range`, and the cancellation still shows nothing unpaid. Recording -200000 shows
   200000 unpaid, though the couple owes 250000. Should the money received be able to go below zero?
4. **Dropping a line says nothing of a booking that was confirmed for the wrong dates.** A boat is
   wanted on June 2, and confirmed for June 3 at 80000, with a charge of 20000 in force. The preview
   of dropping the boat has `loss` 0, and nothing released or partly lost. The booking stays live, and
   its charge goes on rising. Only the coverage shows it as unwanted. Should the preview list it?
5. **After 500 payments, a refund can't be recorded.** It gets 409 `too_many_payments`, even on a
   canceled itinerary.

NOTES.md's open question is as it says. With the same villa on one line under each spelling, the
correction gets 409 `overlapping_lines`.

The owner has settled these already, and they work as NOTES.md says:

- A deposit that no charge keeps is offered to the couple as a refund.
- A confirmation that would pass the price is refused, so its charge is in no day's exposure.
- A change can release a free booking that its preview didn't show. Its reply does list it.
- Staff can add staff, and take over a planner's account by replacing its token.

One rule in NOTES.md reads two ways. A night is wanted for 2 and confirmed for 1, and a change makes
those 3 and 2. The preview lists 1 guest to reconfirm, which is what the night is short. So "less any
that its amendments bring" comes off the places that are released, and not off the guests that are
added.
