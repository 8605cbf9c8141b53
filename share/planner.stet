// Finds the route that finishes on the earliest day, and then has the fewest switches. A route has
// one channel for each step, and `usable` lists the channels that each step could be done by.
import ./channels { Channel }
import ./schedule { Schedule }
import ./site_zone { SiteZone, days_rise }
import ./sweeps
import ./sweeps {
  Cost, Way, are_heads, are_tails, cost_after, has_head, has_tail, tails_follow, tails_lead_on,
  ways_meet,
}
import ./timetables { Timetable, day_of }

// Each step has the schedules of those of its options that have one. Times are minutes.
pub data Openings {
  zone: Frozen<SiteZone>,
  now: Int,
  schedules: List<Map<Channel, Frozen<Schedule>>>,
}

pub data TimedRoute { channels: List<Channel>, times: List<Int> }

pub spec fn is_route(route: [Channel], usable: [List<Channel>]) -> Bool {
  route.size == usable.size and every i in 0..route.size { usable[i].has(route[i]) }
}

// Each step is at the first minute when its option is open, from now or the step before on.
pub spec fn Openings.is_timed(self, route: TimedRoute) -> Bool {
  route.times.size == route.channels.size and every i in 0..route.times.size {
    @is_first_open(i, route.channels[i], @time_after(route, i), route.times[i])
  }
}

pub spec fn Openings.timetable(self, step: Int, channel: Channel) -> Timetable? {
  @schedules.get(step)?.get(channel)?.timetable
}

pub spec fn Openings.is_open(self, step: Int, channel: Channel, minute: Int) -> Bool {
  @zone.is_open(@timetable(step, channel), minute)
}

pub spec fn Openings.is_first_open(self, step: Int, channel: Channel, from: Int, at: Int) -> Bool {
  opaque

  @zone.is_first_open(@timetable(step, channel), from, at)
}

// The time once `count` steps are done.
pub spec fn Openings.time_after(self, route: TimedRoute, count: Int) -> Int {
  route.times.get(count - 1) else @now
}

pub spec fn Openings.finish(self, route: TimedRoute) -> Int { @time_after(route, route.times.size) }

// How many times a route changes channel in its first `count` steps.
pub spec fn switches_in(route: [Channel], count: Int) -> Int {
  if count < 2 or count > route.size { return 0 }
  switches_in(route, count - 1) + (if route[count - 1] == route[count - 2] { 0 } else { 1 })
}

// How many unbroken runs of counter steps a route has, from step `start` on.
pub spec fn trips_from(route: [Channel], start: Int) -> Int {
  if start < 0 or start >= route.size { return 0 }
  ends_trip =
    route[start] is :counter and (start + 1 == route.size or route[start + 1] is not :counter)
  trips_from(route, start + 1) + (if ends_trip { 1 } else { 0 })
}

// How many steps in a row are done by the same channel, from step `start` on.
spec fn leg_from(route: [Channel], start: Int) -> Int {
  claim result >= 1

  if start < 0 or start + 1 >= route.size or route[start + 1] != route[start] { return 1 }
  leg_from(route, start + 1) + 1
}

// The earlier day wins, then fewer switches, fewer trips and the earlier finish, and then the legs.
pub spec fn beats(
  route: [Channel],
  finish: Int,
  other: [Channel],
  other_finish: Int,
  zone: SiteZone,
) -> Bool {
  mine = (zone.day(finish), switches_in(route, route.size), trips_from(route, 0), finish)
  theirs =
    (zone.day(other_finish), switches_in(other, other.size), trips_from(other, 0), other_finish)
  mine < theirs or (mine == theirs and wins_on_legs(route, other, 0))
}

// At the first leg that differs, if any does, `route` has the longer, or else the earlier channel.
spec fn wins_on_legs(route: [Channel], other: [Channel], start: Int) -> Bool {
  if start < 0 or start >= route.size or start >= other.size { return true }
  leg = leg_from(route, start)
  if leg != leg_from(other, start) { return leg > leg_from(other, start) }
  if route[start] != other[start] { return Int(route[start]) < Int(other[start]) }
  wins_on_legs(route, other, start + leg)
}

// Going forward finds when the best route finishes. Going back from then finds what the rest of it
// can cost from each step. Then it's put together from the start, which settles the legs.
pub fn best_route(usable: [List<Channel>], openings: Openings) -> TimedRoute? {
  require openings.schedules.size == usable.size
  claim (result is none) == usable.any(channels => channels.is_empty())
  claim if result is some(best) { is_best(best, usable, openings) }

  if usable.any(channels => channels.is_empty()) { return none }

  heads = sweeps.heads(usable, openings)
  goal = heads[usable.size].min_by(head => rank_of(head, openings.zone))
    else panic("each step has a channel")
  tails = sweeps.tails(-goal.slack, usable, openings)
  var route = TimedRoute { channels: [], times: [] }
  for step in 0..usable.size {
    invariant route.channels.size == step
      and openings.is_timed(route)
      and follows(route, tails, openings)
    invariant every done in 0..step { usable[done].has(route.channels[done]) }

    ready = route.times.last() else openings.now
    channel = best_channel(step, route.channels.last(), ready, tails, openings)
    route.channels.push(channel)
    route.times.push(openings.first_open(step, channel, ready))
  }

  prove is_goal(goal, heads, usable, openings)
  prove every other: TimedRoute {
    if is_possible(other, usable, openings) { wins(route, other, openings) }
  } by {
    if is_possible(other, usable, openings) {
      beats_any(
        Search { usable, openings, deadline: -goal.slack, tails },
        goal,
        heads,
        route,
        other,
      )
    }
  }

  route
}

// The day, the cost and the finish of a way to do all of the steps.
fn rank_of(head: Way, zone: SiteZone) -> (Int, Cost, Int) {
  (day_of(zone.reading_at(-head.slack)), head.cost(), -head.slack)
}

// It stays on the same channel if that costs no more, and otherwise starts the longest leg.
fn best_channel(
  step: Int,
  previous: Channel?,
  ready: Int,
  tails: [List<Way>],
  openings: Openings,
) -> Channel {
  claim is_best_channel(result, step, previous, ready, tails, openings)

  channels = cheapest_channels(tails[step], previous, ready)
  if previous is some(same) and channels.has(same) { return same }
  channels.min_by(it => (-longest_leg(step, it, ready, tails, openings), Int(it)))
    else panic("there's a way to finish in time")
}

fn longest_leg(
  start: Int,
  channel: Channel,
  ready: Int,
  tails: [List<Way>],
  openings: Openings,
) -> Int {
  claim result == reach(start, channel, ready, tails, openings)

  var step = start, time = ready
  loop {
    invariant reach(start, channel, ready, tails, openings)
      == step - start + reach(step, channel, time, tails, openings)

    time = openings.first_open(step, channel, time)
    step += 1
    if not cheapest_channels(tails[step], channel, time).has(channel) { return step - start }
  }
}

// The channels by which to finish in time at the least cost. `previous` is that of the step before.
fn cheapest_channels(tails: [Way], previous: Channel?, ready: Int) -> List<Channel> {
  claim every channel: Channel {
    result.has(channel) == is_cheapest(channel, tails, previous, ready)
  }

  in_time = tails.filter(tail => ready <= tail.slack)
  best = in_time.min_by(tail => tail.cost_with(previous)) else return []
  least = best.cost_with(previous)
  prove every tail in tails { tail.slack < ready or least <= tail.cost_with(previous) }
  Channel.all.filter(
    channel => in_time.any(it => it.channel == channel and it.cost_with(previous) == least)
  )
}

pub fn Openings.first_open(self, step: Int, channel: Channel, from: Int) -> Int {
  claim @is_first_open(step, channel, from, result)

  @zone.first_open(@schedules[step].get(channel)?.value, from)
}

pub fn Openings.last_open(self, step: Int, channel: Channel, until: Int) -> Int {
  claim @zone.is_last_open(@timetable(step, channel), until, result)

  @zone.last_open(@schedules[step].get(channel)?.value, until)
}

pub spec fn is_best(route: TimedRoute, usable: [List<Channel>], openings: Openings) -> Bool {
  is_possible(route, usable, openings) and every other: TimedRoute {
    if is_possible(other, usable, openings) { wins(route, other, openings) }
  }
}

pub spec fn is_possible(route: TimedRoute, usable: [List<Channel>], openings: Openings) -> Bool {
  is_route(route.channels, usable) and openings.is_timed(route)
}

pub spec fn wins(route: TimedRoute, other: TimedRoute, openings: Openings) -> Bool {
  beats(
    route.channels,
    openings.finish(route),
    other.channels,
    openings.finish(other),
    openings.zone,
  )
}

pub fn switch_count(route: [Channel]) -> Int {
  claim result == switches_in(route, route.size)

  var count = 0
  for i, channel in route {
    if i > 0 and channel != route[i - 1] { count += 1 }
  }

  count
}

// ## Why no route is better

// No way to finish in time costs less than one that begins with this channel.
spec fn is_cheapest(channel: Channel, tails: [Way], previous: Channel?, ready: Int) -> Bool {
  any tail in tails {
    tail.channel == channel and ready <= tail.slack and every other in tails {
      other.slack < ready or tail.cost_with(previous) <= other.cost_with(previous)
    }
  }
}

// What follows is about the routes that end by one deadline.
spec data Search { usable: [List<Channel>], openings: Openings, deadline: Int, tails: [List<Way>] }

spec fn Search.has(self, route: TimedRoute) -> Bool {
  are_tails(@tails, @deadline, @usable, @openings) and is_possible(route, @usable, @openings)
}

// From step `start` on, the route takes one of the cheapest channels each time.
spec fn Search.is_thrifty(self, route: TimedRoute, start: Int) -> Bool {
  every i in start..@usable.size {
    is_cheapest(
      route.channels[i],
      @tails[i],
      route.channels.get(i - 1),
      @openings.time_after(route, i),
    )
  }
}

// After `count` steps, no tail that the route is in time for would cost less than it does.
spec fn Search.is_least(self, route: TimedRoute, count: Int) -> Bool {
  every tail in @tails[count] {
    tail.slack < @openings.time_after(route, count)
      or cost_after(route, count) <= tail.cost_with(route.channels.get(count - 1))
  }
}

proof fn thrifty_is_least(search: Search, route: TimedRoute, count: Int) {
  require search.has(route) and search.is_thrifty(route, 0) and 0 <= count <= search.usable.size
  claim search.is_least(route, count)
  claim count == search.usable.size or search.openings.finish(route) <= search.deadline
  decreases search.usable.size - count

  if count < search.usable.size {
    thrifty_is_least(search, route, count + 1)
    tails_lead_on(route, search.tails, search.usable, search.openings, search.deadline, count)
    prove is_cheapest(
      route.channels[count],
      search.tails[count],
      route.channels.get(count - 1),
      search.openings.time_after(route, count),
    )
  }
}

proof fn least_is_thrifty(search: Search, route: TimedRoute, count: Int) {
  require search.has(route) and search.openings.finish(route) <= search.deadline
  require 0 <= count <= search.usable.size and search.is_least(route, count)
  claim search.is_thrifty(route, count)
  decreases search.usable.size - count

  if count < search.usable.size {
    has_tail(route, search.tails, search.usable, search.openings, search.deadline, count)
    prove is_cheapest(
      route.channels[count],
      search.tails[count],
      route.channels.get(count - 1),
      search.openings.time_after(route, count),
    )
    tails_follow(route, search.tails, search.usable, search.openings, search.deadline, count)
    least_is_thrifty(search, route, count + 1)
  }
}

// The time that `first_open` finds, for a recursion that can't call it.
spec fn Openings.opens(self, step: Int, channel: Channel, from: Int) -> Int {
  claim every at: Int {
    if @is_first_open(step, channel, from, at) { result == at }
  }

  decreases Int.max_value() - from

  if from >= Int.max_value() or @is_open(step, channel, from) { return from }
  @opens(step, channel, from + 1)
}

// For how many steps a thrifty route could stay on this channel.
spec fn reach(
  step: Int,
  channel: Channel,
  ready: Int,
  tails: [List<Way>],
  openings: Openings,
) -> Int {
  claim result >= 1
  decreases tails.size - step

  at = openings.opens(step, channel, ready)
  if step < 0 or step + 1 >= tails.size or not is_cheapest(channel, tails[step + 1], channel, at) {
    return 1
  }

  reach(step + 1, channel, at, tails, openings) + 1
}

// It's one of the cheapest. Of those, staying wins, then the longer leg, then the earlier channel.
spec fn is_best_channel(
  best: Channel,
  step: Int,
  previous: Channel?,
  ready: Int,
  tails: [List<Way>],
  openings: Openings,
) -> Bool {
  is_cheapest(best, tails[step], previous, ready)
    and (previous == best or every other: Channel {
      if is_cheapest(other, tails[step], previous, ready) {
        previous != other
          and (-reach(step, best, ready, tails, openings), Int(best))
            <= (-reach(step, other, ready, tails, openings), Int(other))
      }
    })
}

// So far, the route has taken the best channel at each step.
spec fn follows(route: TimedRoute, tails: [List<Way>], openings: Openings) -> Bool {
  every i in 0..route.channels.size {
    is_best_channel(
      route.channels[i],
      i,
      route.channels.get(i - 1),
      openings.time_after(route, i),
      tails,
      openings,
    )
  }
}

// No thrifty route's leg goes beyond its reach, and those of one that follows go all the way.
proof fn leg_is_in_reach(search: Search, route: TimedRoute, at: Int) {
  require search.has(route) and search.is_thrifty(route, 0) and 0 <= at < search.usable.size

  spec most = reach(
    at,
    route.channels[at],
    search.openings.time_after(route, at),
    search.tails,
    search.openings,
  )
  claim leg_from(route.channels, at) <= most
  claim if follows(route, search.tails, search.openings) { leg_from(route.channels, at) == most }

  decreases search.usable.size - at

  prove search.openings.opens(at, route.channels[at], search.openings.time_after(route, at))
    == route.times[at]
  if at + 1 < search.usable.size { leg_is_in_reach(search, route, at + 1) }
}

// If another thrifty route comes to a step at the same time, and takes the same channel or also
// starts a leg there, the one that follows wins on legs.
proof fn legs_win(search: Search, route: TimedRoute, other: TimedRoute, at: Int) {
  require search.has(route)
    and search.is_thrifty(route, 0)
    and follows(route, search.tails, search.openings)
  require search.has(other) and search.is_thrifty(other, 0) and 0 <= at < search.usable.size
  require search.openings.time_after(route, at) == search.openings.time_after(other, at)
  require route.channels.get(at - 1) == other.channels.get(at - 1)
  claim route.channels.get(at - 1) != other.channels[at] or route.channels[at] == other.channels[at]
  claim if route.channels[at] == other.channels[at]
      or route.channels.get(at - 1) != route.channels[at] {
    wins_on_legs(route.channels, other.channels, at)
  }

  decreases search.usable.size - at

  ready = search.openings.time_after(route, at)
  prove is_best_channel(
    route.channels[at],
    at,
    route.channels.get(at - 1),
    ready,
    search.tails,
    search.openings,
  )
  prove is_cheapest(other.channels[at], search.tails[at], route.channels.get(at - 1), ready)
  leg_is_in_reach(search, route, at)
  leg_is_in_reach(search, other, at)
  if route.channels[at] == other.channels[at] and at + 1 < search.usable.size {
    prove route.times[at] == search.openings.opens(at, route.channels[at], ready)
    prove other.times[at] == search.openings.opens(at, route.channels[at], ready)
    legs_win(search, route, other, at + 1)
  }
}

spec fn Openings.rank(self, route: TimedRoute) -> (Int, (Int, Int), Int) {
  (@zone.day(@finish(route)), cost_after(route, 0), @finish(route))
}

spec fn is_goal(
  goal: Way,
  heads: [List<Way>],
  usable: [List<Channel>],
  openings: Openings,
) -> Bool {
  are_heads(heads, usable, openings)
    and heads[usable.size].has(goal)
    and every head in heads[usable.size] {
      head_rank(goal, openings.zone) <= head_rank(head, openings.zone)
    }
}

spec fn head_rank(head: Way, zone: SiteZone) -> (Int, (Int, Int), Int) {
  (zone.day(-head.slack), head.cost(), -head.slack)
}

// No route ranks before the best of the heads.
proof fn goal_ranks_first(
  goal: Way,
  heads: [List<Way>],
  usable: [List<Channel>],
  openings: Openings,
  route: TimedRoute,
) {
  require is_goal(goal, heads, usable, openings) and is_possible(route, usable, openings)
  claim head_rank(goal, openings.zone) <= openings.rank(route)

  has_head(route, heads, usable, openings, usable.size)
  head = heads[usable.size].first_where(
    it => -it.slack <= openings.finish(route) and it.cost() <= cost_after(route, 0)
  ) else return
  days_rise(openings.zone, -head.slack, openings.finish(route))
}

proof fn beats_any(
  search: Search,
  goal: Way,
  heads: [List<Way>],
  route: TimedRoute,
  other: TimedRoute,
) {
  require is_goal(goal, heads, search.usable, search.openings) and search.deadline == -goal.slack
  require search.has(route) and follows(route, search.tails, search.openings) and search.has(other)
  claim wins(route, other, search.openings)

  Search { usable, openings, deadline, tails } = search
  if usable.is_empty() { return }

  // The route is as good as the goal.
  prove search.is_thrifty(route, 0)
  thrifty_is_least(search, route, 0)
  ways_meet(heads, tails, usable, openings, deadline, usable.size, goal, tails[usable.size][0])
  days_rise(openings.zone, openings.finish(route), deadline)
  prove openings.rank(route) <= head_rank(goal, openings.zone)
  goal_ranks_first(goal, heads, usable, openings, other)
  if openings.rank(other) == openings.rank(route) {
    least_is_thrifty(search, other, 0)
    legs_win(search, route, other, 0)
  }
}
