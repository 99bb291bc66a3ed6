# Honeymoon Deposits and Deadlines

A travel planner sells a honeymoon at one price, and then books each villa, boat and guide from its
own supplier. Each supplier wants deposits, and keeps more of its cost the later the trip is
canceled. If a charge rises before the couple has paid enough, the planner stands to lose the
difference. If a supplier confirms the wrong dates and nobody notices, the couple has nowhere to
sleep.

This HTTP service keeps track of both, in a Postgres database. It finds the nights that aren't
confirmed, and sets the couple's installments so that their money arrives before each charge rises.
It also shows what a change would lose before it's made, and divides the money if the couple
cancels.

It uses these words:

- An **itinerary** is the honeymoon as it was sold. Its price includes the planner's **fee**.
- A **line** is one thing that the couple wants, such as Coral Isle's villa from June 1 to June 5
  for two guests.
- A **confirmation** is what a supplier has promised. It has a reference, a **stay** (the service,
  dates and guests) and **terms** (the cost, the deposits and the cancellation charges).
- A **booking** is a confirmation that has been recorded. It fills lines that have the same supplier
  and service, and it's **live** until the planner **releases** it, which cancels it for good.
- An **amendment** gives a live booking other dates or guests. A **cut** is an amendment that only
  gives some back, on the terms that the booking already has.
- The **exposure** on a day is what the planner has at stake with suppliers. It's what has been lost
  on releases and amendments, plus each live booking's cancellation charge or its deposits that are
  due, whichever is more.

NOTES.md has the rules that must always hold, and the finer ones that this page leaves out.
AGENTS.md says where things are in the code.

## Running it

Postgres 14 or later has to be installed.

    export ADMIN_TOKEN=$(openssl rand -hex 16)
    stet run        # builds it and serves it on port 8080, with a development database

`stet release` builds a program in out/ that uses the database in `DATABASE_URL`. It listens on
`HOST` and `PORT`, and `HOSTS` lists the names that it answers to.

## A first itinerary

In another shell with the same `ADMIN_TOKEN`, add a planner and get their token:

    api() { path=$1; shift; curl -s "127.0.0.1:8080$path" -H "Authorization: Bearer $TOKEN" "$@"; echo; }
    TOKEN=$ADMIN_TOKEN
    api /accounts --json '{"name": "Ann", "role": "planner"}'
    TOKEN=$(api /accounts/2/token -X POST | cut -d'"' -f4)

Sell four nights for $10,000, and record a confirmation that's a day late, and a payment:

    api /itineraries --json '{"couple": "Mia and Noor", "currency": "USD", "price": 1000000, "fee": 50000,
      "lines": [{"supplier": "Coral Isle", "service": "Villa", "starts_on": "2030-06-01", "ends_on": "2030-06-05", "guests": 2}]}'
    api /itineraries/1/confirmations --json '{"reference": "CI-881",
      "stay": {"supplier": "Coral Isle", "service": "Villa", "starts_on": "2030-06-02", "ends_on": "2030-06-06", "guests": 2},
      "terms": {"cost": 600000, "deposits": [{"due_on": "2030-01-15", "amount": 100000}],
        "charges": [{"from": "2030-03-01", "amount": 150000}, {"from": "2030-05-01", "amount": 450000}]}}'
    api /itineraries/1/payments --json '{"reference": "wire 1", "amount": 250000}'

Then ask about it:

    api /itineraries/1/coverage      # June 1 is unconfirmed, and June 5 is surplus
    api /itineraries/1/schedule      # 250000 on April 24, and 500000 on May 25
    api '/itineraries/1/exposure?from=2030-04-30&limit=2'    # 150000, and then 450000
    api '/itineraries/1/cancellation?on=2030-03-01'          # 150000 + 50000 + a refund of 50000
    api /itineraries/1/changes/preview --json '{"lines":
      [{"supplier": "Coral Isle", "service": "Villa", "starts_on": "2030-06-04", "ends_on": "2030-06-08", "guests": 2}]}'

That preview offers a `cut` of the booking to the two nights that are still wanted. To see what it
would do, send it in `amend`:

    api /itineraries/1/changes/preview --json '{"amend":
      [{"booking": 1, "starts_on": "2030-06-04", "ends_on": "2030-06-06", "guests": 2}]}'

## Routes

| Route | What it does |
|-|-|
| `POST /accounts` | Adds an account. |
| `POST /accounts/:id/token` | Replaces an account's token. |
| `POST /itineraries` | Sells an itinerary. |
| `GET /itineraries` | Lists the caller's itineraries. |
| `GET /itineraries/:id` | Shows its lines, bookings and payments. |
| `POST …/confirmations` | Records a confirmation as a numbered booking. |
| `GET …/coverage` | Lists what's unconfirmed, and what's confirmed but not wanted. |
| `POST …/payments` | Records money from the couple, or money that went back. |
| `GET …/exposure` | Lists each day's exposure, up to the trip's end. |
| `GET …/schedule` | Lists the installments that are still to pay. |
| `POST …/changes/preview` | Shows what a change would do. |
| `POST …/changes` | Makes a change. |
| `POST …/renames` | Corrects a supplier's or a service's name. |
| `GET …/cancellation` | Shows how canceling would divide the money. |
| `POST …/cancellation` | Cancels the itinerary. |
| `GET /healthz` | Says that the server is up. It needs no token, and doesn't check the database. |

Amounts are whole numbers of the currency's smallest unit, such as cents. A line or a stay has the
nights from `starts_on` up to the one before `ends_on`, so a day's boat ends on the next day.

A bad value in a body gets 400 with its `field`, and a request that a rule refuses gets 409 with a
`code` from src/refusals.stet. A name in a query that the route doesn't know is ignored, so `?date=`
in place of `?on=` gets today's quote.

**Accounts.** Only staff can add an account, whose role is `planner` or `staff`, or replace a token.
Account 1 is the admin's, and its only token is `ADMIN_TOKEN`.

**Itineraries.** To get the list's next page, pass its `next` as `after`. An itinerary shows what
has been `lost`, and how much of its price is still `uncommitted`. Each booking has its
`confirmation` as it now stands, and its `amendments`, oldest first.

**Confirmations.** Each charge in the terms is the total that the supplier keeps from that day on.
The coverage gives the `unconfirmed` nights and guests of each line, and the `surplus` ones of each
booking.

**Money.** The fee is due on the day of the sale. The money for each rise in the exposure is due
`notice_days` before it, and the whole price that long before the first line. The notice is 7 days
unless the sale gives another. Payments go to the earliest installments, and one that's missed keeps
its date and `is_overdue`. A negative payment is money that went back, such as a refund or a bounce.
The exposure shows each day's `charges` and `exposure`, and what the money received leaves
`uncovered`. To get its next page, pass its `next` as `from`.

**Changes.** A change gives any of `lines`, `price`, `fee`, `release` and `amend`, and what it
leaves out stays as it is. An entry of `release` is `{"booking": 1}`, and one of `amend` has
`booking`, `starts_on`, `ends_on` and `guests`. An amendment with `terms` is one that the supplier
has agreed to, and one without them is a cut. Both kinds of entry may have the `charge` that the
supplier has agreed to keep.

A preview shows the `loss`, the bookings that are `released`, `amended` or `partly_lost`, the nights
`to_reconfirm`, the new installments and the `surplus` that would be left. A partly lost booking may
offer a `cut`, with its `charge_if_cut` and `cost_if_cut`. To make the change, send it with the
preview's `loss` as `accepted_loss`, which may be left out if it's 0. The reply has the `loss`, and
the bookings that were `released` or `amended`.

**Renames.** A rename gives `new_supplier`, `new_service` or both to each of the itinerary's lines
and live bookings that has `supplier`, and `service` if that's given. One that has no new name, or
has `new_service` without `service`, gets 400 with no `field`. The reply says how many `lines` it
applied to, and lists the `bookings`.

**Canceling.** A quote is for today, or for a later day that's given as `?on=`. To cancel, send the
quote's `charges` as `accepted_charges`. Every live booking is released at that day's charge. The
money received goes to the suppliers, then to the fee and then to the refund, and what it doesn't
cover is shown as unpaid. A canceled itinerary still takes payments, in or out, and its cancellation
divides the money as it now stands.

## Limits

- An itinerary holds up to 100 lines, 200 confirmations, 200 amendments and 500 payments. Refunds
  and bounces count as payments, so after 500 each gets 409 `too_many_payments`, even once the
  itinerary is canceled.
- A stay has up to 180 nights and 1,000 guests, and can't start before the year 1.
- Terms have up to 12 deposits and 12 charges, and an amount is at most 10^12.
- A name has up to 100 characters, and `notice_days` is 1 to 365.
- A page's `limit` is 1 to 100 for itineraries, and 1 to 1,000 for days of exposure.

## Repeats

A write that's repeated with the same `Idempotency-Key` header within a day is done once, and a
different write under that key gets 409 `key_reused`. Even without a key, sending a payment, a
confirmation or an amendment twice running never counts its money twice, and a copy of any booking
is refused. To book the very same thing afresh, give another reference.

These repeats still aren't caught:

- A payment or a confirmation under another reference, or a confirmation under a supplier and
  service that its booking never had together.
- A confirmation with other dates, guests or terms than its booking ever had, unless a live booking
  has one of its nights under that reference.
- A confirmation under names that were replaced before the database had the migration
  `add_former_names`. Builds from before that didn't remember them.
- An amendment that's sent again after another has altered that booking. It can undo that one and
  lose its charge again, unless it has the first one's `Idempotency-Key` and comes within a day.

## Upgrading

**Stop every older copy before you start a newer one.** An older build won't start on the upgraded
database, but one that's running goes on by its own rules. It can count a repeat twice, forget a
name that it replaces, or offer too large a refund.

Two saved lines can share a night of a service, if their names used to count as different. Both are
kept, and their guests add up, so two lines for 2 need 4 confirmed places. The earlier line is
filled first. A change that leaves out `lines` keeps both. One that gives `lines` gets 400 if they
share a night, so drop one, or put the whole party on one line.

Saved payments and bookings whose references now match all still count, and such bookings can be
amended and renamed. Undo a payment that was entered twice with a negative one, and a booking by
releasing it at a `charge` of 0.

## What's proved and what's tested

The main rules about money and nights are proved for every possible itinerary. The schedule collects
enough before each charge rises, a confirmation fills only what it names, a change loses just what
the planner accepted, and canceling divides the money exactly. Saving and loading, the HTTP replies,
the matching of names, keeping planners apart and a few finer rules are only tested.

`stet prove` checks the proofs, and `stet prove --list-claims` gives each claim in full.
`stet test --scripts` runs the tests, and needs `psql`.

### Proved

- **The schedule.** If the couple keeps to it, then before each day after it was set they've paid
  enough for the fee and that day's exposure. The installments add up to what's left of the price,
  and the fee, the bookings and the losses never exceed the price. What has fallen due keeps its
  dates, as far as it's still needed. The exposure stops rising once every line and live booking has
  ended.
- **Unconfirmed nights.** A line's night is listed, once, exactly when the live bookings leave it
  too few places, and with the number that it's short.
- **Changes.** A change loses exactly what the planner accepted. It amends just the bookings that it
  names. Of the others, it releases just those that it names or whose last wanted night it takes
  away, each at the agreed charge or else that day's. If it's sent twice running, it's refused the
  second time or loses nothing more. A cut never raises what a booking comes to, and with no agreed
  charge it leaves the cost of canceling today as it was.
- **Previews.** A preview lists exactly the bookings that the change releases, amends or partly
  loses, and the nights that it leaves to reconfirm. Its charges add up to its loss, its
  installments are those of the changed itinerary, and its surplus misses no night.
- **Renames.** A rename gives its names to just the lines and live bookings that it finds. It moves
  no money, and no line loses a place that it had confirmed.
- **Canceling.** The money received divides exactly into supplier charges, the fee and the refund,
  even after later payments. Only a canceled itinerary's money can be below zero, and by no more
  than has come in. Until it is below zero, that limit never stops one of its payments from being
  recorded as bounced.
- **Refusals.** A sale, a confirmation, a payment, a change, a rename or a cancellation is refused
  exactly when it breaks one of its rules. Three of those rules are only tested, as listed below.
- **The past.** No route removes a payment, a booking or an amendment, or undoes a release. A
  release, an amendment or a cancellation is always dated today. What a booking has lost never
  shrinks, and a canceled itinerary changes only in its payments. No request repeats a payment's
  reference, gives two live bookings one reference for a night of a service, or makes two lines
  share such a night. A confirmation that a booking has ever had can't be recorded again.

The proofs take as given what today's date is, and when two names or services are the same. They
trust the two functions that write accounts to write nothing else, and they don't rule out a crash,
which would get a 500.

### Checked as it runs

Lines that overlap, and terms that contradict themselves, are refused as they're read. The database
refuses a commit that leaves an itinerary's costs and losses, or what has fallen due, above its
price, or the money received outside its limits. Each load checks those again.

### Only tested

- **Saving, loading and the replies** are compared with a plain model, over generated histories.
- **Some rules** are compared with that model too. The three that refuse a request are which cuts
  are allowed, what else counts as a copy of a booking, and that a booking takes up no more of the
  price than it should. The others are the `code` of a refusal, the share that a cut keeps, the cut
  that a preview offers, what's `uncommitted` or overdue, and that the surplus has the right guests
  and no other nights.
- **Keeping planners apart** is tested by trying each route on another planner's data, and by
  comparing an outsider's replies with and without another planner's business. That comparison
  leaves out a sale, whose id shows how many there have been.
- **Which names match,** and that a preview accepts only names and dates that can be saved, are
  tested on generated input.
- **Itineraries that older builds saved, tokens, today's date, retries and simultaneous requests**
  are tested by examples.
- **That no request gets a 500** is tested by a search, and test/largest.py sends the largest
  itinerary through the built program.
