// Moves a scene's calendar forward.
import server/scenarios { kill, start, wait }
import /src/calendar
import /src/rules/units { Day }

// The clock starts on 2027-03-01. Time passes quickest while the server is off.
pub fn skip_days(days: Int) {
  kill()
  wait(scenarios.day * days)
  start([])
}

pub fn skip_to(day: Str) {
  skip_days(Int(Day.read(day) else panic("not a date")) - Int(calendar.today()))
}
