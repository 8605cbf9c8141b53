// Puts the site's days, times and timetables into words. None of this depends on the device's zone.
import time { Date, TimeOfDay }
import ./hours { Slot }
import ./timetables { Timetable, Weekday, day_of, in_order }

pub fn start(at: TimeOfDay) -> Text {
  if at.hour == 12 and at.minute == 0 { return "noon" }
  minutes: Text = if at.minute == 0 { "" } else { ":{at.minute.zero_pad(2)}" }
  "{(at.hour + 11) % 12 + 1}{minutes} {if at.hour < 12 { "am" } else { "pm" }}"
}

pub fn end(at: TimeOfDay) -> Text {
  if at.hour == 0 and at.minute == 0 { "midnight" } else { start(at) }
}

// The year is left out if it's this one.
pub fn date(day: Int, today: Int) -> Text {
  shown = Date.from_day_number(day)
  year: Text = if shown.year == Date.from_day_number(today).year { "" } else { ", {shown.year}" }
  weekday = Weekday.all[shown.weekday() - 1]
  "{weekday.label}, {time.month_names[shown.month - 1]} {shown.day}{year}"
}

// As in "today from 8 am", where `word` is "from".
pub fn day_and_time(reading: Int, word: Str, today: Int) -> Text {
  day: Text = if day_of(reading) == today { "today" } else { date(day_of(reading), today) }
  "{day} {word} {time_at(reading)}"
}

// As in "until 8 am today", or "until Tuesday, March 2 at 8 am".
pub fn until(reading: Int, today: Int) -> Text {
  if day_of(reading) == today { return "until {time_at(reading)} today" }
  "until {day_and_time(reading, "at", today)}"
}

fn time_at(reading: Int) -> Text { start(TimeOfDay.from_ms_since_midnight(reading * 60_000)) }

pub fn slot(step: Slot, today: Int) -> Text {
  from: Text = if step.from is some(at) { day_and_time(at.reading, "from", today) } else { "now" }
  if step.until is some(closing) { "{from} until {end(closing)}" } else { from }
}

// A line for each run of days that have the same periods. Days that have none are left out.
pub fn week(timetable: Timetable) -> List<Text> {
  periods = in_order(timetable.periods)
  days = Weekday.all.map(weekday => {
    periods
      .filter(it => it.weekday == weekday)
      .map(it => "{start(it.start)} to {end(it.end)}")
      .join(", ")
  })

  var lines = List<Text>(), first = 0
  for i, spans in days {
    if days.get(i + 1) == spans { continue }
    last: Text = if i == first { "" } else { " to {Weekday.all[i].label}" }
    if not spans.is_empty() { lines.push("{Weekday.all[first].label}{last}: {spans}") }
    first = i + 1
  }

  lines
}

// Today counts as coming.
pub fn coming_closed_dates(timetable: Timetable, today: Int) -> List<Text> {
  days = Set.of(timetable.closed_dates.map(it => Int(it.date.day_number()))).keys()
  days.filter(day => day >= today).sorted().map(day => date(day, today))
}
