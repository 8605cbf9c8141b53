// A timetable that has been sorted, so that finding when it's open is quick however large it is.
// Times here are readings.
import ./timetables { Period, Timetable, Week, day_of, minutes_a_day }

// For each closed day, these have the first open reading after it, and the last one before it.
pub type Schedule {
  pub readonly timetable: Timetable,
  week: Week,
  after_closed: Map<Int, Int>,
  before_closed: Map<Int, Int>,
}
  claim @week.is_of(@timetable)
  claim every day: Int { @after_closed.has(day) == @timetable.is_closed_on(day) }
  claim every day: Int { @before_closed.has(day) == @timetable.is_closed_on(day) }
  claim every day, found in @after_closed { @timetable.is_first_open(day * 1440, found) }
  claim every day, found in @before_closed { @timetable.is_last_open(day * 1440 + 1439, found) }

pub fn Schedule.new(take timetable: Timetable) -> Schedule {
  claim identical(result.timetable, timetable)

  week = Week(timetable)
  closed_days = timetable.closed_dates.map(it => Int(it.date.day_number())).sorted()
  var after_closed = Map<Int, Int>(), before_closed = Map<Int, Int>()
  for done, day in reverse closed_days {
    invariant every it: Int { after_closed.has(it) == closed_days[done..].has(it) }
    invariant every it, found in after_closed { timetable.is_first_open(it * 1440, found) }

    found = week.first_from((day + 1) * minutes_a_day)
    after_closed[day] = after_closed.get(day_of(found)) else found
  }

  for done, day in closed_days {
    invariant every it: Int { before_closed.has(it) == closed_days[..done].has(it) }
    invariant every it, found in before_closed { timetable.is_last_open(it * 1440 + 1439, found) }

    found = week.last_until(day * minutes_a_day - 1)
    before_closed[day] = before_closed.get(day_of(found)) else found
  }

  Schedule { timetable, week, after_closed, before_closed }
}

// There always is one, since a timetable has a period, and its closed dates run out.
pub fn Schedule.first_open(self, from: Int) -> Int {
  claim @timetable.is_first_open(from, result)
  claim terminates

  found = @week.first_from(from)
  @after_closed.get(day_of(found)) else found
}

pub fn Schedule.last_open(self, until: Int) -> Int {
  claim @timetable.is_last_open(until, result)
  claim terminates

  found = @week.last_until(until)
  @before_closed.get(day_of(found)) else found
}
