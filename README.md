# Honeymoon Deposits and Deadlines

A travel planner's HTTP service, on Postgres. It matches suppliers' confirmations to an itinerary,
finds the unconfirmed nights, works out the planner's exposure on each future day, and sets the
couple's installments to cover it. It previews changes, amends bookings, corrects names and settles
cancellations. NOTES.md has the rules that it follows.

## Running it

Postgres 14 or later has to be installed.

    export ADMIN_TOKEN=$(openssl rand -hex 16)
    stet run        # builds it and serves it on port 8080, with a development database

`stet release` builds a program in out/ that uses the database in `DATABASE_URL`. It listens on
`HOST` and `PORT`, and `HOSTS` lists the names that it answers to.

## A first itinerary

In another shell with the same `ADMIN_TOKEN`, add a planner and get their token:

    api() { path=$1; shift; curl -s "127.0.0.1:8080$path" -H "Authorization: Bearer $TOKEN" "$@"; echo; }
    TOKEN=$ADMIN_TOKEN
    api /accounts --json '{"name": "Ann", "role": "planner"}'
    TOKEN=$(api /accounts/2/token -X POST | cut -d'"' -f4)

Sell four nights for $10,000, and record a confirmation that's a day late, and a payment:

    api /itineraries --json '{"couple": "Mia and Noor", "currency": "USD", "price": 1000000, "fee": 50000,
      "lines": [{"supplier": "Coral Isle", "service": "Villa", "starts_on": "2030-06-01", "ends_on": "2030-06-05", "guests": 2}]}'
    api /itineraries/1/confirmations --json '{"reference": "CI-881",
      "stay": {"supplier": "Coral Isle", "service": "Villa", "starts_on": "2030-06-02", "ends_on": "2030-06-06", "guests": 2},
      "terms": {"cost": 600000, "deposits": [{"due_on": "2030-01-15", "amount": 100000}],
        "charges": [{"from": "2030-03-01", "amount": 150000}, {"from": "2030-05-01", "amount": 450000}]}}'
    api /itineraries/1/payments --json '{"reference": "wire 1", "amount": 250000}'

Then ask about it:

    api /itineraries/1/coverage      # June 1 is unconfirmed, and June 5 is surplus
    api /itineraries/1/schedule      # 250000 on April 24, and 500000 on May 25
    api '/itineraries/1/exposure?from=2030-04-30&limit=2'    # 150000, and then 450000
    api '/itineraries/1/cancellation?on=2030-03-01'          # 150000 + 50000 + a refund of 50000
    api /itineraries/1/changes/preview --json '{"lines":
      [{"supplier": "Coral Isle", "service": "Villa", "starts_on": "2030-06-04", "ends_on": "2030-06-08", "guests": 2}]}'

That preview offers a `cut` of the booking to the two nights that are still wanted. To see what it
would do, send it in `amend`:

    api /itineraries/1/changes/preview --json '{"amend":
      [{"booking": 1, "starts_on": "2030-06-04", "ends_on": "2030-06-06", "guests": 2}]}'

## Routes

Amounts are whole numbers of the currency's smallest unit, such as cents. A line or a confirmed stay
has the nights from `starts_on` up to the one before `ends_on`, so a day's boat ends on the next day.

| Route | What it does |
|-|-|
| `POST /accounts`, `POST /accounts/:id/token` | Staff add a `planner` or `staff`, and replace their token. Account 1 is the admin's, whose only token is `ADMIN_TOKEN` |
| `POST /itineraries` | Sells one. `price` includes `fee`. Money is due `notice_days` before each rise, 7 unless it's given |
| `GET /itineraries` | Lists the caller's. Pass a page's `next` as `after` |
| `GET /itineraries/:id` | Its lines, bookings and payments, what's been `lost`, and how much of the price is `uncommitted`. A booking has its `confirmation` as it now stands, and its `amendments`, oldest first |
| `POST …/confirmations` | Records a confirmation as a numbered booking. Each charge is the total that the supplier keeps from that day on |
| `GET …/coverage` | The `unconfirmed` nights and guests of each line, and the `surplus` ones of each booking |
| `POST …/payments` | Records money from the couple. A negative amount is money that went back, such as a refund. A canceled itinerary takes these too, even one that bounces after the refund and leaves the money received below zero |
| `GET …/exposure` | Each day's `charges`, `exposure` and what's `uncovered`, up to the trip's end. Pass a page's `next` as `from` |
| `GET …/schedule` | The installments that are still to pay, and whether each `is_overdue` |
| `POST …/changes/preview` | For any of new `lines`, `price`, `fee`, `release: [{"booking": 1}]` and `amend`: the `loss`, the bookings `released`, `amended` or `partly_lost`, the nights `to_reconfirm`, the new installments, and the `surplus` that the coverage will then have. A partly lost booking may offer a `cut`, with its `charge_if_cut` and `cost_if_cut` |
| `POST …/changes` | Makes that change. Add `accepted_loss`, which has to be the preview's `loss`, unless that's 0. The reply has the `loss`, and the bookings that were `released` or `amended` |
| `POST …/renames` | Gives `new_supplier`, `new_service` or both to each line and live booking that has `supplier`, and `service` if that's given. The reply has how many `lines` it applied to, and the numbers of the `bookings` |
| `GET …/cancellation` | How the money would be divided today or `?on=` a later day. Once it's canceled, how the money received divides as it now stands |
| `POST …/cancellation` | Cancels. Send `accepted_charges`, which has to be the quote's `charges` |

An entry of `amend` is `{booking, starts_on, ends_on, guests}`, with optional `terms` and `charge`.
With `terms`, the supplier has agreed to that stay, and keeps `charge` besides. Without them it's a
cut, and the booking's amounts shrink with its nights and guests, as NOTES.md says.

A bad value in a body gets 400 with its `field`. A rename that lacks a new name, or has
`new_service` without `service`, gets 400 with no `field`. A request that a rule refuses gets 409
with a `code` from src/refusals.stet. A write that's repeated with the same `Idempotency-Key` header
within a day is done once.

A name in a query that the route doesn't know is ignored, so `?date=` in place of `?on=` gets
today's quote. An itinerary holds at most 500 payments, counting refunds and bounces. After that
each gets 409 `too_many_payments`, even once it's canceled.

## Repeats

Sending a payment, a confirmation or an amendment twice running never counts its money twice, and a
copy of any booking is refused. To book the very same thing afresh, give another reference. These
repeats still aren't caught:

- A payment or a confirmation under another reference, or a confirmation under a supplier or service
  that its booking never had.
- A confirmation with other dates, guests or terms than its booking ever had, unless a live booking
  has one of its nights under that reference.
- A confirmation under names that were replaced before this version, which didn't remember them.
- An amendment that's sent again after another has altered that booking. It can undo that one and
  lose its charge again, unless it has the first one's `Idempotency-Key` and comes
  within a day.

## Upgrading

**Stop every older copy before you start a newer one.** An older build won't start on the upgraded
database, but one that's running goes on by its own rules. It can count a repeat twice, forget a
name that it replaces, or offer too large a refund.

Two saved lines can share a night of a service, if their names used to count as different. Both are
kept, and their guests add up, so two lines for 2 need 4 confirmed places. The earlier line is
filled first. A change that leaves out `lines` keeps both. One that gives `lines` gets 400 if they
share a night, so drop one, or put the whole party on one line.

Saved payments and bookings whose references now match all still count, and such bookings can be
amended and renamed. Undo a payment that was entered twice with a negative one, and a booking by
releasing it at a `charge` of 0.

## What's proved and what's tested

### Proved of the rules

These are proved of the functions in src/rules/. "Where the proofs stop" has the gaps that they
share.

**The schedule**

- A sale, a confirmation and a change each set the schedule that day. If the couple keeps to it, then
  before each later day they've paid enough for the fee and that day's exposure. The exposure is
  what's been lost, plus each live booking's cancellation charge or its deposits that are due,
  whichever is more. What's already in force is due by the day that the schedule is set.
- What fell due before today keeps its dates and amounts through a confirmation or a change, paid or
  not. Nothing new is dated in the past. If less is now needed by today, the difference comes off the
  latest of those installments.
- Payments go to the earliest installments.
- The installments add up to what's left of the price. The fee, the bookings and the losses never
  come to more than the price.
- The exposure rises no further once every line and live booking has ended.

**Unconfirmed nights**

- A line's night is listed as unconfirmed exactly when the live bookings for that night and service
  are for too few guests. It's listed once, with the number that it's short. Where saved lines share
  a night, each gets only the places that the earlier ones leave.

**Canceling**

- Canceling releases every live booking at that day's charge. It divides the money received exactly
  into supplier charges, the fee and the refund, in that order, and reports what isn't covered.
  The division stays exact after any later payment, even below zero. Then nobody is shown as paid,
  and the refund is what the couple has to return.
- The money received is below zero only on a canceled itinerary, and by no more than has come in.
  Once it's canceled, and until that money is below zero, the limit never stops a payment from being
  recorded as bounced.

**Changes**

- A change sets the lines, price and fee that it names, and keeps those that it doesn't. It loses
  exactly the amount that the planner accepted.
- It releases the bookings in `release`. It also releases a booking whose last wanted night it takes
  away, unless it amends that booking. It releases no other. Each goes at the charge that its
  supplier agreed to, or else at that day's.
- It amends just the bookings in `amend`. Each gets the stay that was asked for, and any terms that
  were given. A cut shrinks the cost, the deposits and the charges by one share, rounded down. That
  it's the right share for the nights and guests kept is only tested.
- A cut with no agreed charge leaves what canceling that booking today would cost exactly as it was.
  No cut raises what a booking comes to in all, counting what's lost.
- A change that's sent twice running is refused the second time, or else loses nothing more.

**Previews**

- A preview and a change's reply list exactly the bookings that the change releases or amends, and
  their charges add up to its loss. A preview's installments are those of the changed itinerary.
- A preview's `surplus` is that of the changed itinerary. It has every night of a live booking on
  which more guests are confirmed than wanted.
- A night is listed to reconfirm, once, exactly when the change leaves it short, and with either more
  guests or fewer confirmed places than it had. Where saved lines share a night, it's listed for
  each that has a share of that.
- A kept booking's night is shown as partly lost exactly when the change takes guests off that night,
  and leaves more confirmed than are wanted.

**Renames**

- A rename gives the new names, as typed, to just the lines and live bookings that it names. Its
  answer counts those lines and lists those bookings. One that's refused changes nothing.
- A rename changes nothing but names. It releases nothing, and what's due by each day, each day's
  exposure and each day's cancellation stay as they were. No line loses a night or a guest that it
  had confirmed.

**Refusals**

- A sale, a confirmation, a payment, a change, a rename or a cancellation is refused exactly when it
  breaks one of its rules, such as a repeated reference or a limit. Three of those rules are only
  tested: which cuts are allowed, what counts as a copy of a booking, and that a booking takes up no
  more of the price than it should.
  So is the `code` that a refusal gets.

### Proved of every route

An itinerary is saved only by `storage.add` and `storage.change`. The claims in src/main.stet and
src/rules/history.stet prove these of whatever any route gives them to save:

- No payment or booking is removed, no payment is rewritten, and a release is final. Once an
  itinerary is canceled, only its payments change, so its date, its fee and each booking's charge
  never do.
- A booking's dates, guests and terms change only by an amendment, which is dated today and keeps
  the ones that it replaced. No amendment is removed or rewritten. What a booking has lost never
  shrinks, and grows only by the charge of a new amendment or of its release.
- A booking's supplier and service change only while it's live, and in a request that changes
  nothing but names.
- No payment is added with an earlier one's reference. No two live bookings come to have the same
  reference for the same night of a service, and no two lines come to share such a night.
- A confirmation that a booking has ever had stays a copy of it, however the booking is renamed,
  amended or released, and so is refused. What else counts as a copy is only tested.
- A booking is released only on today's date, and for no more than its terms charge that day. An
  itinerary is canceled only on today's date.
- A request that alters the price, the fee, the lines or the bookings sets the schedule from today,
  and keeps what has fallen due as described above. The exceptions are a rename and a cancellation.

### Where the proofs stop

- They don't see the SQL that saves and loads an itinerary, or how a handler reads a request and
  writes its reply. That includes marking an installment as overdue.
- They take as given what today's date is, and when two names, or two stays' services, are the same.
- They don't rule out a crash, which would get a 500.
- They don't catch every repeat, as "Repeats" says.
- The two functions that write accounts are trusted to write nothing else.

### Checked as it runs

- Lines that overlap, and terms that contradict themselves, are refused as they're read. The lines
  that a rename would leave get the same check.
- The database refuses a commit that leaves an itinerary's costs and losses, or what has fallen due,
  above its price, or the money received outside its limits. Each load checks those again.

### Only tested

- **Saving, loading and the replies.** Generated histories of confirmations, payments, money handed
  back, changes, amendments, renames and a cancellation are played on a plain model, on the rules,
  and on the server with its database. The server is read back through each of an itinerary's routes
  after every step.
- **That an itinerary which was saved without its past installments keeps its schedule,** and that
  one from before amendments keeps its figures and can be cut, by an example of each.
- **That the surplus has no other nights, its numbers of guests, which cuts are allowed, the share
  that a cut keeps, the cut that a preview offers, and how much of the price is `uncommitted`,** by
  the same model.
- **Keeping planners apart.** One test tries each route on another planner's data, and notes that it
  can't judge the schedule, the cancellation quote or a change's `charge`. Two more cover those.
  They compare an outsider's replies, byte for byte, with and without another planner's business.
  One tries every route but a sale, whose id shows how many there have been. The other sends a fixed
  list of renames, and of previews and changes with `lines`, `release` and `amend`.
- **That a preview accepts only names and dates that can be saved,** on generated ones.
- **Which names match,** on generated spellings, and on every character's other cases. That an
  itinerary which was saved with two spellings still works is tested by examples.
- **Replacing tokens, today's date, retries and simultaneous requests,** by
  examples.
- **That no request gets a 500,** by a search, and the largest itinerary, by test/largest.py, which needs
  `psql`.
