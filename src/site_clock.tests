import server/scenarios { run_command }
import ../share/timetables { DrawnTimetable, Timetable, is_open_by_calendar, periods_on }
import ./helpers/running { utc }
import ./main { play }

fn new_york() -> SiteZone { zone_named("America/New_York") else panic("that's a zone") }

// When something that's only open on Sundays next opens in New York. Both times are in UTC.
fn next_open(span: Str, from: Str) -> Moment {
  timetable = Timetable { name: "Night", periods: periods_on([:sunday], [span]) }
  Moment.from_seconds(60 * new_york().first_open(Schedule(timetable), minute_of(utc(from))))
}

expect zone_named("Mars/Olympus_Mons") is none

// A SiteZone can't be made if one of its days comes back after the next has begun.
test "the site can be in any zone that there is" {
  set_time_limit(5m)
  for name in tzdata.names() { expect zone_named(name) is not none }
}

// On March 14th the clocks go from 2 am to 3 am, at 07:00 UTC.
test "a time that the clocks skip never comes" {
  expect next_open("09:00-10:00", "2027-03-13T12:00") == utc("2027-03-14T13:00")
  expect next_open("02:30-04:00", "2027-03-13T12:00") == utc("2027-03-14T07:00")
  expect next_open("02:00-03:00", "2027-03-13T12:00") == utc("2027-03-21T06:00")
}

// On November 7th they go from 2 am back to 1 am, at 06:00 UTC.
test "a time that the clocks repeat comes twice" {
  expect next_open("01:00-01:30", "2027-11-07T04:00") == utc("2027-11-07T05:00")
  expect next_open("01:00-01:30", "2027-11-07T05:45") == utc("2027-11-07T06:00")
  expect next_open("01:00-01:30", "2027-11-07T06:45") == utc("2027-11-14T06:00")
}

test "a zone's readings are the time zone library's, in any year" (minutes: u32) {
  name =
    each("UTC", "America/New_York", "Asia/Kathmandu", "Australia/Lord_Howe", "Africa/Casablanca")
  at = utc("2027-01-01T00:00") + 1m * (Int(minutes) / 2)
  local = tzdata.load(name)?.to_local(at) else panic("that's a zone")
  expect zone_named(name)?.reading_at(minute_of(at)) == minute_of(local.date.at(local.time))
}

// Havana's clocks change at midnight, on the same day as New York's.
test "the next and last open minutes in a zone are the ones that trying each minute finds" (
  drawn: DrawnTimetable,
  minutes: u16,
) {
  (name, start) = each(
    ("America/New_York", "2027-03-12T00:00"),
    ("America/New_York", "2027-11-05T00:00"),
    ("America/Havana", "2027-03-12T00:00"),
  )
  (timetable, from) = (drawn.timetable(), utc(start) + 1m * (Int(minutes) / 16))
  zone = tzdata.load(name) else panic("that's a zone")
  var at = from
  while not is_open_by_calendar(timetable, zone.to_local(at).date, zone.to_local(at).time) {
    at += 1m
  }

  expect zone_named(name)?.first_open(Schedule(timetable), minute_of(from)) == minute_of(at)

  at = from
  while not is_open_by_calendar(timetable, zone.to_local(at).date, zone.to_local(at).time) {
    at -= 1m
  }

  expect zone_named(name)?.last_open(Schedule(timetable), minute_of(from)) == minute_of(at)
}

test "the server doesn't start in a zone that there isn't" with scenarios {
  play(() => {
    result = run_command("TIME_ZONE=America/Gotham")
    expect result.exit_code == 2 and result.stderr.contains("TIME_ZONE")
  })
}
