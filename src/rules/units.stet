// The values that every rule is stated in.
import time { Date }

// Far above any honeymoon, and small enough that JavaScript reads every total exactly.
pub const max_amount = 1_000_000_000_000

// Money, in the smallest unit of the itinerary's currency, such as cents.
pub type Amount = Int where 0 <= it <= max_amount

// Money that may be owed either way.
pub type SignedAmount = Int where -max_amount <= it <= max_amount

pub type Currency = Text
  where it.size == 3 and it.bytes.all(letter => letter is 'A'..='Z'),
    "must be three capital letters, such as USD"

// A calendar day, counted from 1970 so that the rules can do arithmetic on it. It's read and
// written as a date, such as 2027-06-01, and its range is that of a date.
pub type Day = distinct Int where -719_528 <= it <= 2_932_896

pub Day is Shown {
  fn text(self) -> Text { "{Date.from_day_number(Int(self))}" }
}

pub Day is FromText {
  misfit = "must be a date, such as 2027-06-01"
  fn read(text: Str) -> Day? { Date.parse(text).map(date => Day(date.day_number())) }
}

expect "{Day(0)}" == "1970-01-01" and Day.read("1970-02-01") == Day(31)
expect Day.read("2027-02-29") is none
