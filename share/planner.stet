// Finds the route that finishes on the earliest day, and then has the fewest switches. A route has
// one channel for each step, and `usable` lists the channels that each step could be done by.
import ./channels { Channel }
import ./schedule { Schedule }
import ./site_zone { SiteZone }
import ./timetables { Timetable, day_of, minutes_a_day }

// Each step has the schedules of those of its options that have one. Times are minutes. From
// `cutoff` on, every option counts as open. Only `best_route` sets that, for its own search.
pub data Openings {
  zone: Frozen<SiteZone>,
  now: Int,
  schedules: List<Map<Channel, Frozen<Schedule>>>,
  cutoff: Int? = none,
}

pub data TimedRoute { channels: List<Channel>, times: List<Int> }

pub spec fn is_route(route: [Channel], usable: [List<Channel>]) -> Bool {
  route.size == usable.size and every i in 0..route.size { usable[i].has(route[i]) }
}

// Each step is at the first minute when its option is open, from now or the step before on.
pub spec fn Openings.is_timed(self, route: TimedRoute) -> Bool {
  route.times.size == route.channels.size and every i in 0..route.times.size {
    @is_first_open(i, route.channels[i], @time_after(route, i), route.times[i])
  }
}

pub spec fn Openings.timetable(self, step: Int, channel: Channel) -> Timetable? {
  @schedules.get(step)?.get(channel)?.timetable
}

pub spec fn Openings.is_first_open(self, step: Int, channel: Channel, from: Int, at: Int) -> Bool {
  opaque

  timetable = @timetable(step, channel)
  if @cutoff is some(cutoff) and at >= cutoff {
    at == max(from, cutoff) and every earlier in from..at { not @zone.is_open(timetable, earlier) }
  } else {
    @zone.is_first_open(timetable, from, at)
  }
}

// The time once `count` steps are done.
pub spec fn Openings.time_after(self, route: TimedRoute, count: Int) -> Int {
  route.times.get(count - 1) else @now
}

pub spec fn Openings.finish(self, route: TimedRoute) -> Int { @time_after(route, route.times.size) }

// How many times a route changes channel in its first `count` steps.
pub spec fn switches_in(route: [Channel], count: Int) -> Int {
  if count < 2 or count > route.size { return 0 }
  switches_in(route, count - 1) + (if route[count - 1] == route[count - 2] { 0 } else { 1 })
}

// How many unbroken runs of counter steps a route has, from step `start` on.
pub spec fn trips_from(route: [Channel], start: Int) -> Int {
  if start < 0 or start >= route.size { return 0 }
  ends_trip =
    route[start] is :counter and (start + 1 == route.size or route[start + 1] is not :counter)
  trips_from(route, start + 1) + (if ends_trip { 1 } else { 0 })
}

// How many steps in a row are done by the same channel, from step `start` on.
spec fn leg_from(route: [Channel], start: Int) -> Int {
  claim result >= 1

  if start < 0 or start + 1 >= route.size or route[start + 1] != route[start] { return 1 }
  leg_from(route, start + 1) + 1
}

// The earlier day wins, then fewer switches, fewer trips and the earlier finish, and then the legs.
pub spec fn beats(
  route: [Channel],
  finish: Int,
  other: [Channel],
  other_finish: Int,
  zone: SiteZone,
) -> Bool {
  mine = (zone.day(finish), switches_in(route, route.size), trips_from(route, 0), finish)
  theirs =
    (zone.day(other_finish), switches_in(other, other.size), trips_from(other, 0), other_finish)
  mine < theirs or (mine == theirs and wins_on_legs(route, other, 0))
}

// At the first leg that differs, if any does, `route` has the longer, or else the earlier channel.
spec fn wins_on_legs(route: [Channel], other: [Channel], start: Int) -> Bool {
  if start < 0 or start >= route.size or start >= other.size { return true }
  leg = leg_from(route, start)
  if leg != leg_from(other, start) { return leg > leg_from(other, start) }
  if route[start] != other[start] { return Int(route[start]) < Int(other[start]) }
  wins_on_legs(route, other, start + leg)
}

pub fn best_route(usable: [List<Channel>], openings: Openings) -> TimedRoute? {
  require openings.cutoff is none and openings.schedules.size == usable.size
  claim (result is none) == usable.any(channels => channels.is_empty())
  claim if result is some(best) { is_best(best, usable, openings) }

  if usable.any(channels => channels.is_empty()) { return none }

  // A route that's still going at the cutoff ends on a later day than this one, whatever the zone.
  // So it loses however it's timed from there, and the search needn't follow it any further.
  quick = quickest_route(usable, openings)
  last_day = day_of(openings.zone.reading_at(quick.times.last() else openings.now))
  cutoff = (last_day + 2) * minutes_a_day
  shortened = Openings { ..openings, cutoff }
  best = search(usable, shortened)
  proof cutoff_keeps_best(best, quick, usable, openings, shortened, cutoff)
  best
}

// Takes whichever option is open first at each step.
fn quickest_route(usable: [List<Channel>], openings: Openings) -> TimedRoute {
  claim is_possible(result, usable, openings)

  var route = TimedRoute { channels: [], times: [] }
  for i, channels in usable {
    invariant route.channels.size == i and openings.is_timed(route)
    invariant every done in 0..i { usable[done].has(route.channels[done]) }

    ready = route.times.last() else openings.now
    channel =
      channels.min_by(it => openings.first_open(i, it, ready)) else panic("each step has a channel")
    route.channels.push(channel)
    route.times.push(openings.first_open(i, channel, ready))
  }

  route
}

fn search(usable: [List<Channel>], openings: Openings) -> TimedRoute {
  claim is_best(result, usable, openings)

  plans = plans_for(usable, openings)
  var route = TimedRoute { channels: [], times: [] }
  for i in 0..usable.size {
    invariant route.channels.size == i and follows(route, plans, usable, openings)

    ready = route.times.last() else openings.now
    next = best_after(route.channels.last(), plans[i][ready]) else panic("each step has a channel")
    route.channels.push(next.channel)
    route.times.push(next.at)
  }

  prove every other: TimedRoute {
    if is_possible(other, usable, openings) { wins(route, other, openings) }
  } by {
    if is_possible(other, usable, openings) { beats_any(route, other, plans, usable, openings) }
  }

  route
}

pub spec fn is_best(route: TimedRoute, usable: [List<Channel>], openings: Openings) -> Bool {
  is_possible(route, usable, openings) and every other: TimedRoute {
    if is_possible(other, usable, openings) { wins(route, other, openings) }
  }
}

pub spec fn is_possible(route: TimedRoute, usable: [List<Channel>], openings: Openings) -> Bool {
  is_route(route.channels, usable) and openings.is_timed(route)
}

pub spec fn wins(route: TimedRoute, other: TimedRoute, openings: Openings) -> Bool {
  beats(
    route.channels,
    openings.finish(route),
    other.channels,
    openings.finish(other),
    openings.zone,
  )
}

pub fn switch_count(route: [Channel]) -> Int {
  claim result == switches_in(route, route.size)

  var count = 0
  for i, channel in route {
    if i > 0 and channel != route[i - 1] { count += 1 }
  }

  count
}

// The best way to finish a task from some step on, if that step is done by `channel` at `at`. It
// ends at `finish`, which is on `day`. `leg` is how many steps it stays on that channel.
data Plan {
  channel: Channel,
  at: Int,
  day: Int,
  switches: Size,
  trips: Size,
  finish: Int,
  leg: Size,
}

// For each time when someone could be ready for a step, a plan for each of its channels.
type Plans = Map<Int, List<Plan>>

// These are worked out from the last step back, and there are only empty lists after that one.
fn plans_for(usable: [List<Channel>], openings: Openings) -> List<Plans> {
  claim are_plans(result, usable, openings)

  ready = ready_times(usable, openings)
  var plans = List.filled(usable.size + 1, Plans())
  for time in ready[usable.size] { plans[usable.size][time] = [] }
  for i in reverse 0..usable.size {
    plans[i] = plans_at(i, usable[i], ready[i], plans[i + 1], openings)
  }

  plans
}

// When someone could be ready for each step, and be done. Each of these is now, the cutoff or
// a time when something opens, so there are far fewer of them than there are routes.
fn ready_times(usable: [List<Channel>], openings: Openings) -> List<Set<Int>> {
  var ready: List<Set<Int>> = [Set.of([openings.now])]
  for i, channels in usable {
    var next = Set<Int>()
    for from in ready[i] {
      for channel in channels { _ = next.add(openings.first_open(i, channel, from)) }
    }

    ready.push(next)
  }

  ready
}

fn plans_at(
  step: Int,
  channels: [Channel],
  ready: Set<Int>,
  later: Plans,
  openings: Openings,
) -> Plans {
  claim are_step_plans(result, step, channels, later, openings)

  var plans = Plans()
  for from in ready {
    plans[from] = channels.map(channel => {
      at = openings.first_open(step, channel, from)
      Plan(channel, at, later[at], openings.zone)
    })
  }

  plans
}

fn Openings.first_open(self, step: Int, channel: Channel, from: Int) -> Int {
  claim @is_first_open(step, channel, from, result)

  at = @zone.first_open(@schedules[step].get(channel)?.value, from)
  if @cutoff is some(cutoff) { min(at, max(from, cutoff)) } else { at }
}

fn Plan.new(channel: Channel, at: Int, later: [Plan], zone: SiteZone) -> Plan {
  claim result.channel == channel and result.at == at and is_least(result, later, zone)

  trip = if channel is :counter { 1 } else { 0 }
  next = best_after(channel, later) else {
    day = day_of(zone.reading_at(at))
    return Plan { channel, at, day, switches: 0, trips: trip, finish: at, leg: 1 }
  }

  if next.channel == channel { return Plan { ..next, at, leg: next.leg + 1 } }
  Plan { ..next, channel, at, switches: next.switches + 1, trips: next.trips + trip, leg: 1 }
}

// Which of a step's plans to go on with. `previous` is the channel of the step before, if any.
fn best_after(previous: Channel?, plans: [Plan]) -> Plan? {
  claim (result is none) == plans.is_empty()
  claim if result is some(best) { plans.has(best) and ranks_first(best, previous, plans) }

  plans.min_by(plan => plan.rank_after(previous))
}

// Leaving a counter completes one more trip, and staying on a channel makes its leg longer.
fn Plan.rank_after(self, previous: Channel?) -> (Int, Int, Int, Int, Int, Int, Int) {
  switch = if previous == @channel { 0 } else { 1 }
  trip = if previous == :counter { switch } else { 0 }
  (@day, @switches + switch, @trips + trip, @finish, switch, -@leg, Int(@channel))
}

// ## Why no route is better

// A cost is the day, the switches, the trips, the finish and the negated length of the first leg,
// so less is better.
spec fn cost_from(route: TimedRoute, start: Int, openings: Openings) -> (Int, Int, Int, Int, Int) {
  (channels, finish) = (route.channels, openings.finish(route))
  switches = switches_in(channels, channels.size) - switches_in(channels, start + 1)
  (
    openings.zone.day(finish),
    switches,
    trips_from(channels, start),
    finish,
    -leg_from(channels, start),
  )
}

spec fn Plan.cost(self) -> (Int, Int, Int, Int, Int) { (@day, @switches, @trips, @finish, -@leg) }

// What it costs to do one step by `channel`, and then this plan.
spec fn Plan.cost_after(self, channel: Channel) -> (Int, Int, Int, Int, Int) {
  if channel == @channel { return (@day, @switches, @trips, @finish, -@leg - 1) }
  (@day, @switches + 1, @trips + (if channel is :counter { 1 } else { 0 }), @finish, -1)
}

// A plan costs as much as the cheapest way on to one of the next step's.
spec fn is_least(plan: Plan, later: [Plan], zone: SiteZone) -> Bool {
  if later.is_empty() {
    trips = if plan.channel is :counter { 1 } else { 0 }
    return plan.cost() == (zone.day(plan.at), 0, trips, plan.at, -1)
  }

  plan.leg >= 1
    and (any next in later { plan.cost() == next.cost_after(plan.channel) })
    and every next in later { plan.cost() <= next.cost_after(plan.channel) }
}

spec fn are_plans(plans: [Plans], usable: [List<Channel>], openings: Openings) -> Bool {
  plans.size == usable.size + 1
    and (every _, found in plans[usable.size] { found.is_empty() })
    and every i in 0..usable.size {
      are_step_plans(plans[i], i, usable[i], plans[i + 1], openings)
    }
}

spec fn are_step_plans(
  plans: Plans,
  step: Int,
  channels: [Channel],
  later: Plans,
  openings: Openings,
) -> Bool {
  every from, found in plans { are_plans_from(found, from, step, channels, later, openings) }
}

// There's a plan for just the step's own channels. Each is as soon as it can be, and is the least.
spec fn are_plans_from(
  found: [Plan],
  from: Int,
  step: Int,
  channels: [Channel],
  later: Plans,
  openings: Openings,
) -> Bool {
  (every channel in channels {
    any plan in found { plan.channel == channel }
  })
    and every plan in found {
      channels.has(plan.channel)
        and openings.is_first_open(step, plan.channel, from, plan.at)
        and later.get(plan.at) is some(next)
        and is_least(plan, next, openings.zone)
    }
}

spec fn ranks_first(best: Plan, previous: Channel?, plans: [Plan]) -> Bool {
  every plan in plans { best.rank_after(previous) <= plan.rank_after(previous) }
}

// The plans for a step, for someone who has come to it by this route.
spec fn plans_on(route: TimedRoute, step: Int, plans: [Plans], openings: Openings) -> [Plan] {
  plans.get(step)?.get(openings.time_after(route, step)) else []
}

// So far, `route` has gone on with the best plan at each step.
spec fn follows(
  route: TimedRoute,
  plans: [Plans],
  usable: [List<Channel>],
  openings: Openings,
) -> Bool {
  route.times.size == route.channels.size <= usable.size < plans.size
    and every i in 0..route.channels.size {
      found = plans_on(route, i, plans, openings)
      any plan in found {
        plan.channel == route.channels[i]
          and plan.at == route.times[i]
          and ranks_first(plan, route.channels.get(i - 1), found)
      }
    }
}

// An option is first open at only one time.
proof fn has_one_time(openings: Openings, step: Int, channel: Channel, from: Int, a: Int, b: Int) {
  require openings.is_first_open(step, channel, from, a)
  require openings.is_first_open(step, channel, from, b)
  claim a == b
}

// No route does better from a step on than the plan for its channel there.
proof fn plan_is_least(
  other: TimedRoute,
  plans: [Plans],
  usable: [List<Channel>],
  openings: Openings,
  at: Int,
) {
  require are_plans(plans, usable, openings) and is_possible(other, usable, openings)
  require 0 <= at < usable.size and plans[at].has(openings.time_after(other, at))
  claim every plan in plans_on(other, at, plans, openings) {
    if plan.channel == other.channels[at] { plan.cost() <= cost_from(other, at, openings) }
  }

  plan_has_its_time(other, plans, usable, openings, at)
  if at + 1 < usable.size { plan_is_least(other, plans, usable, openings, at + 1) }
}

// Any route keeps to the times that there are plans for.
proof fn plan_has_its_time(
  other: TimedRoute,
  plans: [Plans],
  usable: [List<Channel>],
  openings: Openings,
  at: Int,
) {
  require are_plans(plans, usable, openings) and is_possible(other, usable, openings)
  require 0 <= at < usable.size and plans[at].has(openings.time_after(other, at))
  claim any plan in plans_on(other, at, plans, openings) { plan.channel == other.channels[at] }
  claim plans[at + 1].has(other.times[at])
  claim every plan in plans_on(other, at, plans, openings) {
    if plan.channel == other.channels[at] {
      plan.at == other.times[at]
        and is_least(plan, plans_on(other, at + 1, plans, openings), openings.zone)
    }
  }

  prove every plan in plans_on(other, at, plans, openings) {
    if plan.channel == other.channels[at] { plan.at == other.times[at] }
  } by {
    has_one_time(
      openings,
      at,
      plan.channel,
      openings.time_after(other, at),
      plan.at,
      other.times[at],
    )
  }
}

// A route that follows the plans costs what they say.
proof fn plan_is_met(
  route: TimedRoute,
  plans: [Plans],
  usable: [List<Channel>],
  openings: Openings,
  at: Int,
) {
  require are_plans(plans, usable, openings) and follows(route, plans, usable, openings)
  require is_possible(route, usable, openings) and 0 <= at < usable.size
  claim every plan in plans_on(route, at, plans, openings) {
    if plan.channel == route.channels[at] { plan.cost() == cost_from(route, at, openings) }
  }

  plan_has_its_time(route, plans, usable, openings, at)
  if at + 1 < usable.size { plan_is_met(route, plans, usable, openings, at + 1) }
}

// Where a route's steps from `start` on would rank, if they were a plan.
spec fn rank_from(
  route: TimedRoute,
  previous: Channel?,
  start: Int,
  openings: Openings,
) -> (Int, Int, Int, Int, Int, Int, Int) {
  channel = route.channels.get(start) else return (0, 0, 0, 0, 0, 0, 0)
  (day, switches, trips, finish, leg) = cost_from(route, start, openings)
  switch = if previous == channel { 0 } else { 1 }
  trip = if previous == :counter { switch } else { 0 }
  (day, switches + switch, trips + trip, finish, switch, leg, Int(channel))
}

// So if another route comes to a step at the same time, nothing that it does from there would rank
// before what this does.
proof fn goes_on_best(
  route: TimedRoute,
  other: TimedRoute,
  plans: [Plans],
  usable: [List<Channel>],
  openings: Openings,
  at: Int,
) {
  require are_plans(plans, usable, openings) and follows(route, plans, usable, openings)
  require is_possible(route, usable, openings) and is_possible(other, usable, openings)
  require 0 <= at < usable.size and openings.time_after(route, at) == openings.time_after(other, at)
  claim rank_from(route, route.channels.get(at - 1), at, openings)
    <= rank_from(other, route.channels.get(at - 1), at, openings)
  claim if route.channels[at] == other.channels[at] { route.times[at] == other.times[at] }

  plan_is_met(route, plans, usable, openings, at)
  plan_has_its_time(other, plans, usable, openings, at)
  plan_is_least(other, plans, usable, openings, at)
}

// If another route is level with it from a step on, and has the same channel and time there, it
// wins on legs.
proof fn legs_win(
  route: TimedRoute,
  other: TimedRoute,
  plans: [Plans],
  usable: [List<Channel>],
  openings: Openings,
  at: Int,
) {
  require are_plans(plans, usable, openings) and follows(route, plans, usable, openings)
  require is_possible(route, usable, openings) and is_possible(other, usable, openings)
  require 0 <= at < usable.size and openings.finish(route) == openings.finish(other)
  claim if route.channels[at] == other.channels[at]
      and route.times[at] == other.times[at]
      and cost_from(route, at, openings).1 == cost_from(other, at, openings).1
      and trips_from(route.channels, at) == trips_from(other.channels, at) {
    wins_on_legs(route.channels, other.channels, at)
  }

  if at + 1 < usable.size and route.times[at] == other.times[at] {
    goes_on_best(route, other, plans, usable, openings, at + 1)
    legs_win(route, other, plans, usable, openings, at + 1)
  }
}

proof fn beats_any(
  route: TimedRoute,
  other: TimedRoute,
  plans: [Plans],
  usable: [List<Channel>],
  openings: Openings,
) {
  require are_plans(plans, usable, openings) and follows(route, plans, usable, openings)
  require is_possible(route, usable, openings) and is_possible(other, usable, openings)
  claim wins(route, other, openings)

  if not usable.is_empty() {
    goes_on_best(route, other, plans, usable, openings, 0)
    if openings.finish(route) == openings.finish(other) {
      legs_win(route, other, plans, usable, openings, 0)
    }
  }
}

// ## Why the cutoff changes nothing

proof fn times_rise(route: TimedRoute, openings: Openings, at: Int) {
  require openings.is_timed(route) and 0 <= at <= route.times.size
  claim every i in at..=route.times.size { openings.time_after(route, i) <= openings.finish(route) }
  decreases route.times.size - at

  if at < route.times.size {
    prove openings.is_first_open(
      at,
      route.channels[at],
      openings.time_after(route, at),
      route.times[at],
    )
    times_rise(route, openings, at + 1)
  }
}

// A route that ends before the cutoff has the same times with it as without.
proof fn same_before_cutoff(
  route: TimedRoute,
  openings: Openings,
  shortened: Openings,
  cutoff: Int,
) {
  require openings.cutoff is none and identical(shortened, Openings { ..openings, cutoff })
  claim if openings.finish(route) < cutoff { openings.is_timed(route) == shortened.is_timed(route) }

  if openings.is_timed(route) { times_rise(route, openings, 0) }
  if shortened.is_timed(route) { times_rise(route, shortened, 0) }
  if openings.finish(route) < cutoff and (openings.is_timed(route) or shortened.is_timed(route)) {
    prove every i in 0..route.times.size {
      (channel, from, at) = (route.channels[i], openings.time_after(route, i), route.times[i])
      openings.is_first_open(i, channel, from, at) == shortened.is_first_open(i, channel, from, at)
    } by {
      prove openings.time_after(route, i + 1) < cutoff
    }
  }
}

proof fn cutoff_keeps_best(
  best: TimedRoute,
  quick: TimedRoute,
  usable: [List<Channel>],
  openings: Openings,
  shortened: Openings,
  cutoff: Int,
) {
  require openings.cutoff is none and identical(shortened, Openings { ..openings, cutoff })
  require is_possible(quick, usable, openings) and is_best(best, usable, shortened)
  require cutoff == (openings.zone.day(openings.finish(quick)) + 2) * 1440
  claim is_best(best, usable, openings)

  same_before_cutoff(quick, openings, shortened, cutoff)
  prove is_possible(quick, usable, shortened) and wins(best, quick, shortened)
  same_before_cutoff(best, openings, shortened, cutoff)
  prove every other: TimedRoute {
    if is_possible(other, usable, openings) { wins(best, other, openings) }
  } by {
    same_before_cutoff(other, openings, shortened, cutoff)
    if is_possible(other, usable, openings) and openings.finish(other) < cutoff {
      prove is_possible(other, usable, shortened) and wins(best, other, shortened)
    }
  }
}
