import ./schedule { Schedule }

// 2027-03-01 is a Monday.
pub fn march(day: Int) -> Date { Date.of(2027, 3, day) else panic("March has 31 days") }

pub fn clock_time(text: Str) -> TimeOfDay { TimeOfDay.parse(text) else panic("that's not a time") }

pub fn reading_at(day: Int, time: Str) -> Int { march(day).at(clock_time(time)).seconds() / 60 }

// Each span is like "09:00-16:30".
pub fn periods_on(days: [Weekday], spans: [Str]) -> List<Period> {
  var periods = List<Period>()
  for weekday in days {
    for span in spans {
      (start, end) = (clock_time(span[..5]), clock_time(span[6..]))
      periods.push(Period { id: periods.size, weekday, start, end })
    }
  }

  periods
}

pub fn weekdays(name: Str, spans: [Str]) -> Timetable {
  Timetable { name, periods: periods_on(Weekday.all[..5], spans) }
}

pub fn closed_on(timetable: Timetable, dates: [Date]) -> Timetable {
  Timetable {
    ..timetable,
    closed_dates: List.filled_by(dates.size, id => ClosedDate { id, date: dates[id] }),
  }
}

test "a period includes its start but not its end" {
  helpline = Schedule(weekdays("Helpline", ["08:00-18:00"]))
  expect helpline.first_open(reading_at(1, "07:59")) == reading_at(1, "08:00")
  expect helpline.first_open(reading_at(1, "08:00")) == reading_at(1, "08:00")
  expect helpline.first_open(reading_at(1, "17:59")) == reading_at(1, "17:59")
  expect helpline.first_open(reading_at(1, "18:00")) == reading_at(2, "08:00")
  expect helpline.first_open(reading_at(5, "18:00")) == reading_at(8, "08:00")
}

test "a period may end at midnight, or last all day" {
  late = Timetable {
    name: "Late",
    periods: periods_on([:sunday], [each("22:00-00:00", "00:00-00:00")]),
  }

  expect Schedule(late).first_open(reading_at(7, "23:59")) == reading_at(7, "23:59")
  expect day_of(Schedule(late).first_open(reading_at(8, "00:00"))) == march(14).day_number()
}

test "closed dates are passed over, in any order and however many there are" {
  helpline = weekdays("Helpline", ["08:00-18:00"])
  holidays = closed_on(helpline, [march(9), march(1), march(8), march(9), march(11)])
  expect Schedule(holidays).first_open(reading_at(6, "21:00")) == reading_at(10, "08:00")

  three_years = List.filled_by(1092, i => Date.from_day_number(march(1).day_number() + i))
  expect Schedule(closed_on(helpline, three_years.reversed())).first_open(reading_at(1, "12:00"))
    == reading_at(1, "08:00") + 1092 * 1440
}

// ## Any timetable

type HalfHour = Int where 0 <= it < 48
type MarchDay = Int where 1 <= it <= 21

// `last` is the last half hour that it covers.
pub data DrawnPeriod { weekday: Weekday, first: HalfHour, last: HalfHour }

pub data DrawnTimetable { one: DrawnPeriod, more: List<DrawnPeriod>, closed: List<MarchDay> }

fn DrawnPeriod.period(self) -> Period {
  Period {
    id: 48 * Int(@weekday) + min(@first, @last),
    weekday: @weekday,
    start: TimeOfDay.from_ms_since_midnight(min(@first, @last) * 1_800_000),
    end: TimeOfDay.from_ms_since_midnight((max(@first, @last) + 1) * 1_800_000),
  }
}

// This leaves out each period that would overlap an earlier one.
pub fn DrawnTimetable.timetable(self) -> Timetable {
  var periods: List<Period> = [@one.period()]
  for drawn in @more {
    if are_apart(periods + [drawn.period()]) { periods.push(drawn.period()) }
  }

  closed_on(Timetable { name: "Drawn", periods }, @closed.map(day => march(day)))
}

// This goes by the calendar, and shares no sums with the code or its claims.
pub fn is_open_by_calendar(timetable: Timetable, date: Date, time: TimeOfDay) -> Bool {
  not timetable.closed_dates.any(it => it.date == date) and timetable.periods.any(it => {
    Weekday.all[date.weekday() - 1] == it.weekday
      and it.start <= time
      and (time < it.end or it.end.ms_since_midnight() == 0)
  })
}

test "the next and last open minutes are the ones that trying each minute finds" (
  drawn: DrawnTimetable,
  minutes: u16,
) {
  (timetable, from) = (drawn.timetable(), reading_at(1, "00:00") + Int(minutes) / 2)
  var at = Moment.from_seconds(60 * from)
  while not is_open_by_calendar(timetable, time.date(at), time.time_of_day(at)) { at += 1m }
  expect Schedule(timetable).first_open(from) == at.seconds() / 60

  at = Moment.from_seconds(60 * from)
  while not is_open_by_calendar(timetable, time.date(at), time.time_of_day(at)) { at -= 1m }
  expect Schedule(timetable).last_open(from) == at.seconds() / 60
}

test "periods are refused just if two of them share a half hour" (drawn: List<DrawnPeriod>) {
  halves = drawn.flat_map(it => {
    List.filled_by((it.last - it.first).abs() + 1, i => (it.weekday, min(it.first, it.last) + i))
  })

  expect are_apart(drawn.map(it => it.period())) == (Set.of(halves).size == halves.size)
}
