// A building as the office sees it when it plans, and how soon its appointments are.
import ./cases { Day }
import ./ledger { Ledger }
import ./workers { Needs, Worker }

pub data Site { neighborhood: Text?, needs: Needs }

// If its release is lost, a recalled building is on nobody's list for up to a whole lease. So
// "near" is within that time, and any later day is "distant".
pub fn is_near(day: Day, ledger: Ledger) -> Bool { day <= ledger.today + Int(ledger.lease_days) }

pub fn has_near_appointment(needs: Needs, ledger: Ledger) -> Bool {
  needs.first_appointment_day() is some(day) and is_near(day, ledger)
}

pub fn has_only_distant_appointments(needs: Needs, ledger: Ledger) -> Bool {
  needs.first_appointment_day() is some(day) and not is_near(day, ledger)
}

// Whether its holder can do nothing there but wait for distant appointments.
pub fn is_dormant(needs: Needs, holder: Worker, ledger: Ledger) -> Bool {
  has_only_distant_appointments(needs, ledger) and needs.spoken_by(holder) == needs.bookings.size
}
