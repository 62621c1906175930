// Small values for the tests that need no server.
import time { Date }
import ./parcel { Estimate, Parcel, Progress }

pub fn march(day: Int) -> Date { Date.of(2027, 3, day) else panic("March has that day") }

pub fn hour(n: Int) -> Moment { march(1).start_of_day() + 1h * n }

pub fn box(tracking: Str) -> Parcel { Parcel { carrier: "swift", tracking } }

pub fn expected(day: Int, at: Int) -> Progress {
  Progress { estimate: Estimate { day: march(day), at: hour(at) } }
}

// With so few places, generated moves often meet.
pub type Place = shelf | a | b | c
pub type Few = Int where 1 <= it <= 3

pub fn Place.parcel(self) -> Parcel? {
  if self is :shelf { none } else { box(@name) }
}

pub fn place_of(parcel: Parcel?) -> Place {
  Place.from_name(parcel?.tracking else "shelf") else panic("a Place named it")
}
