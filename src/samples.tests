// Small values for the tests that need no server.
import time { Date }
import ./parcel { Estimate, Parcel, Progress }

pub fn march(day: Int) -> Date { Date.of(2027, 3, day) else panic("March has that day") }

pub fn hour(n: Int) -> Moment { march(1).start_of_day() + 1h * n }

pub fn box(tracking: Str) -> Parcel { Parcel { carrier: "swift", tracking } }

pub fn expected(day: Int, at: Int) -> Progress {
  Progress { estimate: Estimate { day: march(day), at: hour(at) } }
}
