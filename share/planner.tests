import random
import time
import ./schedule { Schedule }
import ./timetables { DrawnTimetable, Timetable, is_open_by_calendar, reading_at, weekdays }

// ## With no timetables

fn untimed_route(usable: [List<Channel>]) -> List<Channel>? {
  best_route(usable, in_utc(0, usable.map(_ => Map<Channel, Timetable>())))?.channels
}

fn in_utc(now: Int, timetables: [Map<Channel, Timetable>]) -> Openings {
  schedules = timetables.map(own => Map.of(own.keys(), it => (it, Frozen.of(Schedule(own[it])))))
  Openings { zone: Frozen.of(SiteZone { name: "UTC" }), now, schedules }
}

expect untimed_route([]) == some([])
expect untimed_route([[:online], [], [:online]]) is none

test "a route passes over a preferred channel that would cost a switch" {
  route = untimed_route([[:online, :counter], [:online, :counter], [:phone, :counter]])
  expect route == some([:counter, :counter, :counter])
}

test "a route may come back to a channel" {
  expect untimed_route([[:online], [:phone], [:online]]) == some([:online, :phone, :online])
}

test "a trip to a counter is only suggested if it saves a switch" {
  route = untimed_route([[:online, :counter], [:phone, :counter], [:phone]])
  expect route == some([:online, :phone, :phone])
}

test "of the routes with the fewest switches, the one with the fewest trips wins" {
  expect untimed_route([[:online, :counter], [:phone, :counter], [:phone], [:counter]])
    == some([:online, :phone, :phone, :counter])
  expect untimed_route([[:counter], [:phone, :counter], [:phone], [:counter]])
    == some([:counter, :counter, :phone, :counter])
  expect untimed_route([[:online, :counter], [:counter], [:phone, :counter]])
    == some([:counter, :counter, :counter])
}

test "of other equal routes, the one that switches later wins, and then the earlier channel" {
  expect untimed_route([[:phone], [:online, :phone], [:online]]) == some([:phone, :phone, :online])
  expect untimed_route([[:online, :phone, :counter]]) == some([:online])
}

// This counts switches in its own way, so it would notice a mistake in the claims' `switches_in`.
test "every task of four steps gets as few switches as trying all routes finds" {
  for bits in 0..8.pow(4) {
    usable =
      List.filled_by(4, step => Channel.all.filter(it => (bits >> (3 * step + Int(it))) & 1 == 1))
    expect untimed_route(usable).map(it => changes(it))
      == all_routes(usable).map(it => changes(it)).min()
  }
}

test "the earlier channel wins, in whatever order a step lists them" {
  expect untimed_route([[:counter, :phone, :online]]) == some([:online])
}

test "every task of four steps gets the route that ranks first" {
  for bits in 0..8.pow(4) {
    usable =
      List.filled_by(4, step => Channel.all.filter(it => (bits >> (3 * step + Int(it))) & 1 == 1))
    expect untimed_route(usable) == first_ranked(usable)
  }
}

// Every step has a channel, since few long tasks would have a route otherwise.
type Choices = List<Channel> where 1 <= it.size <= 3
type LongerTask = List<Choices> where 5 <= it.size <= 7

test "a longer task gets the route that ranks first" (steps: LongerTask) {
  usable: List<List<Channel>> = steps.map(choices => choices.map(it => it))
  expect untimed_route(usable) == first_ranked(usable)
}

fn first_ranked(usable: [List<Channel>]) -> List<Channel>? {
  all_routes(usable).min_by(it => rank(it))
}

// The order in NOTES.md, as a key to sort whole routes by.
fn rank(route: [Channel]) -> (Int, Int, List<(Int, Int)>) {
  var legs = List<(Int, Channel)>()
  for i, channel in route {
    if i == 0 or channel != route[i - 1] { legs.push((0, channel)) }
    legs[legs.size - 1].0 += 1
  }

  trips = legs.count(leg => leg.1 is :counter)
  (changes(route), trips, legs.map(((length, channel)) => (-length, preference(channel))))
}

table preference(channel: Channel) -> Int {
  :online  => 1
  :phone   => 2
  :counter => 3
}

fn changes(route: [Channel]) -> Int {
  var count = 0
  for i in 1..route.size {
    if route[i] != route[i - 1] { count += 1 }
  }

  count
}

fn all_routes(usable: [List<Channel>]) -> List<List<Channel>> {
  var routes: List<List<Channel>> = [[]]
  for channels in usable {
    routes = routes.flat_map(route => channels.map(it => route + [it]))
  }

  routes
}

// ## With timetables

// The order in NOTES.md, in UTC, found by trying every route and every minute.
pub fn first_ranked_in_time(
  usable: [List<Channel>],
  timetables: [Map<Channel, Timetable>],
  now: Moment,
) -> (List<Channel>, List<Moment>)? {
  var known = Map<(Int, Channel, Moment), Moment>(), timed = List<(List<Channel>, List<Moment>)>()
  for route in all_routes(usable) {
    var times = List<Moment>()
    for i, channel in route {
      from = times.last() else now.round_down(1m)
      at = known.get((i, channel, from)) else wait_until_open(timetables[i].get(channel), from)
      known[(i, channel, from)] = at
      times.push(at)
    }

    timed.push((route, times))
  }

  timed.min_by(((route, times)) => {
    (finish, (switches, trips, legs)) = (times.last() else now, rank(route))
    (time.date(finish).day_number(), switches, trips, finish.seconds(), legs)
  })
}

fn wait_until_open(timetable: Timetable?, from: Moment) -> Moment {
  hours = timetable else return from
  var at = from
  while not is_open_by_calendar(hours, time.date(at), time.time_of_day(at)) { at += 1m }
  at
}

fn matches_model(usable: [List<Channel>], timetables: [Map<Channel, Timetable>], now: Int) -> Bool {
  found = best_route(usable, in_utc(now, timetables))
  found.map(it => (it.channels, it.times.map(at => Moment.from_seconds(60 * at))))
    == first_ranked_in_time(usable, timetables, Moment.from_seconds(60 * now))
}

// These are alike enough that routes often tie on the day, and on the finish.
fn usual_hours() -> List<Timetable?> {
  [
    none,
    weekdays("Helpline", ["08:00-18:00"]),
    weekdays("Mornings", ["09:00-12:00"]),
    weekdays("Afternoons", ["13:00-17:00"]),
    weekdays("Split", ["10:00-12:00", "13:00-16:00"]),
  ]
}

test "a task with usual hours gets the route that ranks first" (seed: u32) {
  var rng = random.new(seed)
  hours = usual_hours()
  var usable = List<List<Channel>>(), timetables = List<Map<Channel, Timetable>>()
  for _ in 0..1 + rng.below(6) {
    bits = 1 + rng.below(7)
    usable.push(Channel.all.filter(it => (bits >> Int(it)) & 1 == 1))
    var own = Map<Channel, Timetable>()
    for channel in Channel.all {
      if hours[rng.below(hours.size)] is some(timetable) { own[channel] = timetable }
    }

    timetables.push(own)
  }

  expect matches_model(usable, timetables, reading_at(4, "00:00") + 30 * rng.below(120))
}

type DrawnStep = List<(Channel, DrawnTimetable?)> where it.size <= 3
type DrawnTask = List<DrawnStep> where it.size <= 4

test "a task with any hours gets the route that ranks first" (steps: DrawnTask, minutes: u16) {
  timetables = steps.map(options => {
    Map.of(
      options.filter_map(((channel, drawn)) => drawn.map(it => (channel, it.timetable()))),
      it => it,
    )
  })

  usable = steps.map(options => options.map(it => it.0))
  expect matches_model(usable, timetables, reading_at(1, "00:00") + Int(minutes) / 4)
}

// A search that only kept the earliest way to each option would start online.
test "a slower start wins if it still finishes today with fewer switches" {
  late = Map.of([Channel.phone], it => (it, weekdays("Afternoons", ["13:00-17:00"])))
  found = best_route([[:online, :phone], [:phone]], in_utc(reading_at(1, "09:00"), [late, Map()]))
  expect found
    == TimedRoute { channels: [:phone, :phone], times: List.filled(2, reading_at(1, "13:00")) }
}

// One that only kept the fewest switches would start by phone.
test "a switch is worth making if it catches a counter before it closes" {
  late = Map.of([Channel.phone], it => (it, weekdays("Afternoons", ["13:00-17:00"])))
  early = Map.of([Channel.counter], it => (it, weekdays("Mornings", ["09:00-12:00"])))
  openings = in_utc(reading_at(1, "09:00"), [late, Map(), early])
  expect best_route([[:online, :phone], [:phone], [:counter]], openings)?.channels
    == some([:online, :phone, :counter])
}

// Each switch here could cost a day, so following every route to its end would take gigabytes.
test "a long task is planned without trying each time that a step could be reached" {
  shifts = [(Channel.online, "08:00-10:00"), (:phone, "11:00-13:00"), (:counter, "14:00-16:00")]
  own = Map.of(shifts, ((channel, span)) => (channel, weekdays("Shift", [span])))
  openings = in_utc(reading_at(1, "10:00"), List.filled(5000, own))
  expect best_route(List.filled(5000, Channel.all.map(it => it)), openings) == TimedRoute {
    channels: List.filled(5000, Channel.phone),
    times: List.filled(5000, reading_at(1, "11:00")),
  }
}
