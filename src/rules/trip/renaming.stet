// Making a rename. ../renames.stet has what one does to each line and booking.
part of trip

// No money depends on a name, so the schedule isn't set again. A new name may be in use already,
// unless two lines would come to share a night, or a confirmation to be recorded twice.
pub fn Trip.rename(edit self, asked: Rename) -> Renamed {
  spec was = old self
  claim fails
    == (was.is_canceled()
      or not (was.lines.any(line => asked.finds(line))
        or was.bookings.any(
          booking => booking.release is none and asked.finds(booking.confirmation.stay)
        ))
      or any later in 0..was.lines.size {
        any earlier in 0..later {
          asked.stay_after(was.lines[later]).overlaps(asked.stay_after(was.lines[earlier]))
            and not was.lines[later].overlaps(was.lines[earlier])
        }
      }
      or not adds_no_clash(was.bookings, was.bookings.map(booking => asked.booking_after(booking))))

  claim if fails { self == was }
  claim is_same_but_for_names(was, self)
  claim adds_no_clash(was.bookings, @bookings)
  claim not has_new_overlap(was.lines, @lines)
  claim if are_numbered(was.bookings) {
    every at, booking in was.bookings {
      every like: Stay {
        has_had_names(@bookings[at], @former_names, like)
          == (has_had_names(booking, was.former_names, like)
            or @bookings[at].confirmation.stay.is_same_service(like))
      }
    }
  }

  claim if succeeds { renames.is_renamed(asked, was, self) }
  claim if succeeds {
    result.lines == was.lines.count(line => asked.finds(line))
      and result.bookings
        == was.bookings
          .filter(booking => booking.release is none and asked.finds(booking.confirmation.stay))
          .map(booking => booking.number)
  }

  if @is_canceled() { fail Refusal.canceled }

  found = Renamed {
    lines: @lines.count(line => asked.finds(line)),
    bookings: @bookings
      .filter(booking => asked.finds_booking(booking))
      .map(booking => booking.number),
  }

  if found.lines == 0 and found.bookings.is_empty() { fail Refusal.no_such_name }

  lines = @lines.map(line => asked.stay_after(line))
  if has_new_overlap(@lines, lines) { fail Refusal.overlapping_lines }

  bookings = @bookings.map(booking => asked.booking_after(booking))
  if has_new_clash(@bookings, bookings) { fail Refusal.repeated_confirmation }

  former = FormerNames {
    supplier: asked.supplier,
    service: asked.service,
    bookings: found.bookings,
  }

  self = Trip { ..self, lines, bookings, former_names: @former_names + [former] }
  found
}
