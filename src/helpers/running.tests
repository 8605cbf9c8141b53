// Moves the clock of the server that a scene is running, and restarts it.
import time
import server/scenarios { kill, move_clock, start }

// `text` is like "2027-03-01T07:00".
pub fn utc(text: Str) -> Moment { time.parse("{text}:00Z") else panic("that's not a time") }

// `at` is a day of March 2027 and a time in UTC, as in "01T07:00".
pub fn set_clock(at: Str) { move_clock(utc("2027-03-{at}") - Clock.now()) }

pub fn restart() {
  kill()
  start([])
}
