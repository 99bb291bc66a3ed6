// The nights that a change leaves unwanted, and those that it leaves to reconfirm.
part of coverage

// How many fewer guests the lines have for that night after a change. It's negative if they have
// more.
spec fn dropped_guests(before: Trip, after: Trip, like: Stay, night: Day) -> Int {
  wanted_guests(before.lines, like, night) - wanted_guests(after.lines, like, night)
}

spec fn released_places(before: Trip, after: Trip, like: Stay, night: Day) -> Int {
  named_guests(before.bookings, like, night) - named_guests(after.bookings, like, night)
}

// The nights of a confirmed stay that were needed before a change, and aren't after it.
pub fn newly_surplus(before: Trip, after: Trip, stay: Stay) -> List<Night> {
  // A night is listed whenever the change takes guests off it, and leaves places that nobody wants.
  claim every night in stay.starts_on..stay.ends_on {
    if dropped_guests(before, after, stay, night) > 0 and service_shortage(after, stay, night) < 0 {
      any spare in result { spare.night == night }
    }
  }

  // Each dropped guest counts, up to the stay's own places and the number that nobody wants.
  claim every spare in result {
    dropped = dropped_guests(before, after, stay, spare.night)
    unwanted = -service_shortage(after, stay, spare.night)
    stay.starts_on <= spare.night < stay.ends_on
      and spare.guests > 0
      and spare.guests == min(stay.guests, min(dropped, unwanted))
  }

  claim is_in_order(result)

  (was, now) = (Service.of(before, stay), Service.of(after, stay))
  nights_with(stay, night => {
    dropped = guests_on(was.wanted, night) - guests_on(now.wanted, night)
    min(now.spare(stay, night), dropped)
  })
}

// The guests that a change adds to a line's night and the places that it releases, less those that
// fall to earlier lines.
spec fn unsettled_guests(before: Trip, after: Trip, at: Int, night: Day) -> Int {
  require 0 <= at < after.lines.size

  line = after.lines[at]
  max(-dropped_guests(before, after, line, night), 0)
    + max(released_places(before, after, line, night), 0)
    - max(guests_ahead(after, at, night) - named_guests(after.bookings, line, night), 0)
}

// The nights of a line that a change leaves short, by adding guests or by releasing their places.
fn newly_unconfirmed(before: Trip, after: Trip, at: Int) -> List<Night> {
  require 0 <= at < after.lines.size

  // A night that's short is left out only if it has gained no guest and lost no place.
  claim every night in after.lines[at].starts_on..after.lines[at].ends_on {
    line_shortage(after, at, night) <= 0
      or unsettled_guests(before, after, at, night) <= 0
      or any short in result { short.night == night }
  }

  // Each new guest and each released place counts, up to the number that the night is short.
  claim every short in result {
    after.lines[at].has_night(short.night)
      and short.guests > 0
      and short.guests == min(
        line_shortage(after, at, short.night),
        unsettled_guests(before, after, at, short.night),
      )
  }

  claim is_in_order(result)

  stay = after.lines[at]
  (line, was, now) = (Line.of(after, at), Service.of(before, stay), Service.of(after, stay))
  nights_with(stay, night => {
    added = max(guests_on(now.wanted, night) - guests_on(was.wanted, night), 0)
    released = max(guests_on(was.confirmed, night) - guests_on(now.confirmed, night), 0)
    shortage = line.shortage(now, night)
    min(shortage.own, added + released - shortage.of_lines_ahead)
  })
}

pub fn to_reconfirm(before: Trip, after: Trip) -> List<LineNights> {
  claim every short in result {
    not short.nights.is_empty() and any at, line in after.lines {
      short.line == line and short.nights == newly_unconfirmed(before, after, at)
    }
  }

  claim every at, line in after.lines {
    newly_unconfirmed(before, after, at).is_empty() or any short in result {
      short.line == line and short.nights == newly_unconfirmed(before, after, at)
    }
  }

  claim if stays.are_apart(after.lines) { share_no_night(result) }

  lines_with(after.lines, at => newly_unconfirmed(before, after, at))
}
