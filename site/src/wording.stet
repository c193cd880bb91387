// How times and distances are written on every screen.
import locale

pub fn duration(minutes: Int) -> Text {
  match (minutes / 60, minutes % 60) {
    (0, rest) => "{rest} min"
    (hours, 0) => "{hours} h"
    (hours, rest) => "{hours} h {rest} min"
  }
}

// Nothing is rounded, since a meter can decide whether a route is listed.
pub fn distance(meters: Int) -> Text {
  if meters < 1_000 { "{meters} m" } else { "{locale.number(F64(meters) / 1_000.0)} km" }
}

// A time that's given in minutes from midnight, as tide tables write it.
pub fn clock(minute: Int) -> Text { "{(minute / 60).zero_pad(2)}:{(minute % 60).zero_pad(2)}" }
