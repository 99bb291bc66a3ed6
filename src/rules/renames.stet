// A correction of a supplier's or a service's name, and what it does to each line and booking.
import json { Json }
import ./bookings { Booking }
import ./names { Name }
import ./stays { Stay }
import ./terms { Confirmation }

// Without `service`, it's for all of the supplier's services.
pub data Rename {
  supplier: Name,
  service: Name? = none,
  new_supplier: Name? = none,
  new_service: Name? = none,
}
  where new_supplier is not none or new_service is not none,
    "must have new_supplier, new_service or both",
    new_service is none or service is not none, "can't have new_service without service"

pub Rename is Json

// How many lines a rename applied to, and which bookings.
pub data Renamed { lines: Int, bookings: List<Int> }
pub Renamed is Json

pub fn Rename.finds(self, stay: Stay) -> Bool {
  stay.supplier.matches(@supplier) and stay.service.matches(@service else stay.service)
}

pub fn Rename.finds_booking(self, booking: Booking) -> Bool {
  booking.is_live() and @finds(booking.confirmation.stay)
}

pub fn Rename.stay_after(self, stay: Stay) -> Stay {
  if not @finds(stay) { return stay }
  Stay {
    ..stay,
    supplier: @new_supplier else stay.supplier,
    service: @new_service else stay.service,
  }
}

pub fn Rename.booking_after(self, booking: Booking) -> Booking {
  if not @finds_booking(booking) { return booking }

  stay = @stay_after(booking.confirmation.stay)
  Booking { ..booking, confirmation: Confirmation { ..booking.confirmation, stay } }
}
