// When an option is open. Times here are *readings*: what the site's clocks show, counted in
// minutes from the start of 1970. Days are counted from then too.
import time { Date, TimeOfDay }

pub const minutes_a_day = 24 * 60

pub table Weekday | label: Str {
  monday          | "Monday"
  tuesday         | "Tuesday"
  wednesday       | "Wednesday"
  thursday        | "Thursday"
  friday          | "Friday"
  saturday        | "Saturday"
  sunday          | "Sunday"
}

pub type TimetableName = Text
  where not it.is_blank() and it.char_count() <= 100, "Enter a name of up to 100 characters."

// An `end` of 00:00 is the midnight that ends the day. The ids let a form tell two editors' rows
// apart.
pub data Period { key id: Int, weekday: Weekday, start: TimeOfDay, end: TimeOfDay }
  where is_whole_minute(start) and is_whole_minute(end), "Give the times to the minute.",
    minutes_in(start) < minutes_until(end), "A period has to end after it starts."

pub data ClosedDate { key id: Int, date: Date }

pub data Timetable {
  name: TimetableName,
  periods: List<Period>,
  closed_dates: List<ClosedDate> = [],
}
  where not periods.is_empty(), "Add at least one opening period.",
    are_apart(periods), "Periods on the same day can't overlap."

fn is_whole_minute(time: TimeOfDay) -> Bool { time.second == 0 and time.ms == 0 }

fn minutes_in(time: TimeOfDay) -> Int { 60 * Int(time.hour) + time.minute }

fn minutes_until(end: TimeOfDay) -> Int {
  if minutes_in(end) == 0 { minutes_a_day } else { minutes_in(end) }
}

fn are_apart(periods: [Period]) -> Bool {
  sorted = in_order(periods)
  for i in 1..sorted.size {
    (earlier, later) = (sorted[i - 1], sorted[i])
    if earlier.weekday == later.weekday and minutes_until(earlier.end) > minutes_in(later.start) {
      return false
    }
  }

  true
}

pub fn in_order(periods: [Period]) -> List<Period> {
  periods.sorted_by(period => (Int(period.weekday), minutes_in(period.start)))
}

pub fn day_of(reading: Int) -> Int { reading.floor_div(minutes_a_day) }

// Day 0 was a Thursday.
fn days_after_monday(day: Int) -> Int { (day + 3).floor_mod(7) }

// ## What it means to be open

pub spec fn Timetable.is_open(self, reading: Int) -> Bool {
  @has_period_at(reading)
    and every closed in @closed_dates { closed.date.day_number() != reading.floor_div(1440) }
}

spec fn Timetable.has_period_at(self, reading: Int) -> Bool {
  any period in @periods { period.covers(reading) }
}

pub spec fn Period.covers(self, reading: Int) -> Bool {
  start = 60 * Int(@start.hour) + @start.minute
  end = if @end.hour == 0 and @end.minute == 0 { 1440 } else { 60 * Int(@end.hour) + @end.minute }
  (reading.floor_div(1440) + 3).floor_mod(7) == Int(@weekday)
    and start <= reading.floor_mod(1440) < end
}

// ## Working it out

// There always is one, since a timetable has a period, and its closed dates run out.
pub fn Timetable.first_open(self, from: Int) -> Int {
  claim from <= result and @is_open(result)
  claim every reading in from..result { not @is_open(reading) }
  claim terminates

  closed_days = @closed_dates.map(it => Int(it.date.day_number())).sorted()
  var found = @first_in_a_period(from)
  for passed, day in closed_days {
    invariant from <= found and @has_period_at(found)
    invariant every i in 0..passed { closed_days[i] != day_of(found) }
    invariant every reading in from..found { not @is_open(reading) }

    if day == day_of(found) { found = @first_in_a_period((day + 1) * minutes_a_day) }
  }

  found
}

fn Timetable.first_in_a_period(self, from: Int) -> Int {
  claim from <= result and @has_period_at(result)
  claim every reading in from..result { not @has_period_at(reading) }

  var first = @periods[0].first_from(from)
  for done, period in @periods {
    invariant from <= first and @has_period_at(first)
    invariant every i in 0..done {
      every reading in from..first { not @periods[i].covers(reading) }
    }

    first = min(first, period.first_from(from))
  }

  first
}

fn Period.first_from(self, from: Int) -> Int {
  claim from <= result and @covers(result)
  claim every reading in from..result { not @covers(reading) }

  today = day_of(from)
  midnight = (today + (Int(@weekday) - days_after_monday(today)).floor_mod(7)) * minutes_a_day
  start = midnight + minutes_in(@start)
  if from < midnight + minutes_until(@end) { max(from, start) } else { start + 7 * minutes_a_day }
}

pub fn Timetable.period_at(self, reading: Int) -> Period? {
  claim if result is some(period) { @periods.has(period) and period.covers(reading) }
  claim result is not none or not @is_open(reading)

  @periods.first_where(period => period.first_from(reading) == reading)
}
