// Money that has moved between the couple and the planner.
import json { Json }
import sql { Row }
import ./names { Name }
import ./units { SignedAmount, max_amount }

// It's negative for money that was handed back, that bounced or that was recorded by mistake.
pub type PaidAmount = Int where -max_amount <= it <= max_amount and it != 0

pub data Payment { reference: Name, amount: PaidAmount }
pub Payment is Json
pub Payment is Row

pub fn Payment.is_repeated_by(self, other: Payment) -> Bool { @reference.matches(other.reference) }

// The least that the money received can be. On a canceled trip, all that came in can bounce, even
// after it has been sent back as a refund.
pub fn lowest_balance(payments: [Payment], is_canceled: Bool) -> SignedAmount {
  if not is_canceled { return 0 }
  -min(payments.sum(payment => max(payment.amount, 0)), max_amount)
}
