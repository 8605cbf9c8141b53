import ./timetables { clock_time, closed_on, march, periods_on, reading_at, weekdays }

expect ["00:00", "00:05", "08:00", "12:00", "12:30", "16:30", "23:59"].map(
  it => start(clock_time(it))
) == ["12 am", "12:05 am", "8 am", "noon", "12:30 pm", "4:30 pm", "11:59 pm"]

test "a day is named unless it's today, and its year unless it's this one" {
  today = march(1).day_number()
  expect day_and_time(reading_at(1, "23:59"), "from", today) == "today from 11:59 pm"
  expect day_and_time(reading_at(2, "00:00"), "at", today) == "Tuesday, March 2 at 12 am"
  expect date(today + 365, today) == "Tuesday, February 29, 2028"
}

test "after until, a time comes before today, and after any other day" {
  today = march(1).day_number()
  expect until(reading_at(1, "23:59"), today) == "until 11:59 pm today"
  expect until(reading_at(2, "00:00"), today) == "until Tuesday, March 2 at 12 am"
}

test "a week joins the days in a row that have the same periods" {
  periods = periods_on([:sunday], ["00:00-00:00"])
    + periods_on([:tuesday, :monday, :thursday], ["13:00-16:00", "10:00-12:00"])
  expect week(Timetable { name: "Helpline", periods }) == [
    "Monday to Tuesday: 10 am to noon, 1 pm to 4 pm",
    "Thursday: 10 am to noon, 1 pm to 4 pm",
    "Sunday: 12 am to midnight",
  ]
}

test "the coming closed dates are in order, and each is named once" {
  timetable =
    closed_on(weekdays("Helpline", ["08:00-18:00"]), [march(9), march(5), march(8), march(9)])
  expect coming_closed_dates(timetable, march(8).day_number())
    == ["Monday, March 8", "Tuesday, March 9"]
}
