// The values that every rule is stated in.
import unicode

// Far above any honeymoon, and small enough that JavaScript reads every total exactly.
pub const max_amount = 1_000_000_000_000

// Money, in the smallest unit of the itinerary's currency, such as cents.
pub type Amount = Int where 0 <= it <= max_amount

pub type Name = Text
  where it.char_count() <= 100 and not unicode.trim(it).is_empty(), "must have 1 to 100 characters"

pub type Currency = Text
  where it.size == 3 and it.bytes.all(letter => letter is 'A'..='Z'),
    "must be three capital letters, such as USD"
