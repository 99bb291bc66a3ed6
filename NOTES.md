# Notes

## Open questions

- **A confirmation can arrive with a charge already in force.** No schedule can collect ahead of
  that. It's recorded anyway, since hiding it wouldn't undo it, and the money is due the same day.
- **Bookings could cost more than the couple agreed to pay.** The schedule can't then both cover
  them and stay within the price. Such a confirmation is refused until the planner raises the price
  or releases another booking. So what a change loses comes out of the price too.
- **The couple may cancel while they're behind.** The money received goes to the suppliers first
  and then to the fee, and what's missing is reported beside it. The service doesn't collect that.
- **Whose day is it?** Days are UTC days. A supplier far to the east starts a day up to 14 hours
  earlier, so enter its deadline a day early if those hours matter.

## What must always hold

1. The schedule collects enough, before a cancellation charge rises, to cover it.
2. The couple is never asked for more than the price that they agreed to.
3. A confirmation fills only the dates and party size that it names.
4. Canceling divides the money received exactly into supplier charges, the planner's fee and the
   refund.
5. A change loses just what its preview showed, and names every night that needs reconfirming.
6. No payment or confirmation is counted twice.
7. A planner never sees or changes another planner's itineraries.
