// When an option is open. Times here are *readings*: what the site's clocks show, counted in
// minutes from the start of 1970. Days are counted from then too.
import time { Date, TimeOfDay }

pub const minutes_a_day = 24 * 60

pub table Weekday | label: Str {
  monday          | "Monday"
  tuesday         | "Tuesday"
  wednesday       | "Wednesday"
  thursday        | "Thursday"
  friday          | "Friday"
  saturday        | "Saturday"
  sunday          | "Sunday"
}

pub type TimetableName = Text
  where not it.is_blank() and it.char_count() <= 100, "Enter a name of up to 100 characters."

// An `end` of 00:00 is the midnight that ends the day. The ids let a form tell two editors' rows
// apart.
pub data Period { key id: Int, weekday: Weekday, start: TimeOfDay, end: TimeOfDay }
  where is_whole_minute(start) and is_whole_minute(end), "Give the times to the minute.",
    minutes_in(start) < minutes_until(end), "A period has to end after it starts."

pub data ClosedDate { key id: Int, date: Date }

pub data Timetable {
  name: TimetableName,
  periods: List<Period>,
  closed_dates: List<ClosedDate> = [],
}
  where not periods.is_empty(), "Add at least one opening period.",
    are_apart(periods), "Periods on the same day can't overlap."

fn is_whole_minute(time: TimeOfDay) -> Bool { time.second == 0 and time.ms == 0 }

fn minutes_in(time: TimeOfDay) -> Int { 60 * Int(time.hour) + time.minute }

fn minutes_until(end: TimeOfDay) -> Int {
  if minutes_in(end) == 0 { minutes_a_day } else { minutes_in(end) }
}

fn are_apart(periods: [Period]) -> Bool {
  sorted = in_order(periods)
  for i in 1..sorted.size {
    (earlier, later) = (sorted[i - 1], sorted[i])
    if earlier.weekday == later.weekday and minutes_until(earlier.end) > minutes_in(later.start) {
      return false
    }
  }

  true
}

pub fn in_order(periods: [Period]) -> List<Period> {
  periods.sorted_by(period => (Int(period.weekday), minutes_in(period.start)))
}

pub fn day_of(reading: Int) -> Int { reading.floor_div(minutes_a_day) }

// ## What it means to be open

pub spec fn Timetable.is_open(self, reading: Int) -> Bool {
  @has_period_at(reading) and not @is_closed_on(reading.floor_div(1440))
}

pub spec fn Timetable.is_closed_on(self, day: Int) -> Bool {
  any closed in @closed_dates { closed.date.day_number() == day }
}

spec fn Timetable.has_period_at(self, reading: Int) -> Bool {
  any period in @periods { period.covers(reading) }
}

pub spec fn Period.covers(self, reading: Int) -> Bool {
  start = 60 * Int(@start.hour) + @start.minute
  end = if @end.hour == 0 and @end.minute == 0 { 1440 } else { 60 * Int(@end.hour) + @end.minute }
  (reading.floor_div(1440) + 3).floor_mod(7) == Int(@weekday)
    and start <= reading.floor_mod(1440) < end
}

pub spec fn Timetable.is_first_open(self, from: Int, reading: Int) -> Bool {
  from <= reading and @is_open(reading) and every earlier in from..reading { not @is_open(earlier) }
}

pub spec fn Timetable.is_last_open(self, until: Int, reading: Int) -> Bool {
  reading <= until
    and @is_open(reading)
    and every later in reading + 1..=until { not @is_open(later) }
}

// ## Working it out

const minutes_a_week = 7 * minutes_a_day

// Day 0 was a Thursday.
fn minute_of_week(reading: Int) -> Int { (reading + 3 * minutes_a_day).floor_mod(minutes_a_week) }

// A period, in minutes from the start of Monday.
data Span { start: Int, end: Int }

fn Period.span(self) -> Span {
  claim 0 <= result.start < result.end <= 10080
  claim every reading: Int { @covers(reading) == result.covers(reading) }

  midnight = Int(@weekday) * minutes_a_day
  Span { start: midnight + minutes_in(@start), end: midnight + minutes_until(@end) }
}

spec fn Span.covers(self, reading: Int) -> Bool {
  @start <= (reading + 4320).floor_mod(10080) < @end
}

// A timetable's periods in order, without its closed dates.
pub type Week { spans: List<Span> }
  claim not @spans.is_empty() and every span in @spans { 0 <= span.start < span.end <= 10080 }
  claim every j in 0..@spans.size {
    every i in 0..j { @spans[i].end <= @spans[j].start }
  }

pub spec fn Week.covers(self, reading: Int) -> Bool {
  any span in @spans { span.covers(reading) }
}

pub spec fn Week.is_of(self, timetable: Timetable) -> Bool {
  every reading: Int { @covers(reading) == timetable.has_period_at(reading) }
}

pub fn Week.new(timetable: Timetable) -> Week {
  claim result.is_of(timetable)

  Week { spans: in_order(timetable.periods).map(period => period.span()) }
}

pub fn Week.first_from(self, from: Int) -> Int {
  claim from <= result and @covers(result)
  claim every reading in from..result { not @covers(reading) }

  minute = minute_of_week(from)
  next = @spans.get(@spans.partition_point(span => span.end <= minute))
  start = next?.start else @spans[0].start + minutes_a_week
  from + max(start - minute, 0)
}

pub fn Week.last_until(self, until: Int) -> Int {
  claim result <= until and @covers(result)
  claim every reading in result + 1..=until { not @covers(reading) }

  minute = minute_of_week(until)
  previous = @spans.get(@spans.partition_point(span => span.start <= minute) - 1)
  end = previous?.end else @spans[@spans.size - 1].end - minutes_a_week
  until + min(end - 1 - minute, 0)
}

pub fn Timetable.period_at(self, reading: Int) -> Period? {
  claim if result is some(period) { @periods.has(period) and period.covers(reading) }
  claim result is not none or not @is_open(reading)

  minute = minute_of_week(reading)
  @periods.first_where(period => period.span().start <= minute < period.span().end)
}
