// Why no route is better than the one that `best_route` finds. None of this runs.
part of planner

// No way to finish in time costs less than one that begins with this channel.
spec fn is_cheapest(channel: Channel, tails: [Way], previous: Channel?, ready: Int) -> Bool {
  any tail in tails {
    tail.channel == channel and ready <= tail.minute and every other in tails {
      other.minute < ready or tail.cost_with(previous) <= other.cost_with(previous)
    }
  }
}

// What follows is about the routes that end by one deadline.
spec data Search { usable: [List<Channel>], openings: Openings, deadline: Int, tails: [List<Way>] }

spec fn Search.has(self, route: TimedRoute) -> Bool {
  are_tails(@tails, @deadline, @usable, @openings) and is_possible(route, @usable, @openings)
}

// From step `start` on, the route takes one of the cheapest channels each time.
spec fn Search.is_thrifty(self, route: TimedRoute, start: Int) -> Bool {
  every i in start..@usable.size {
    is_cheapest(
      route.channels[i],
      @tails[i],
      route.channels.get(i - 1),
      @openings.time_after(route, i),
    )
  }
}

// After `count` steps, no tail that the route is in time for would cost less than it does.
spec fn Search.is_least(self, route: TimedRoute, count: Int) -> Bool {
  every tail in @tails[count] {
    tail.minute < @openings.time_after(route, count)
      or cost_after(route, count) <= tail.cost_with(route.channels.get(count - 1))
  }
}

proof fn thrifty_is_least(search: Search, route: TimedRoute, count: Int) {
  require search.has(route) and search.is_thrifty(route, 0) and 0 <= count <= search.usable.size
  claim search.is_least(route, count)
  claim count == search.usable.size or search.openings.finish(route) <= search.deadline
  decreases search.usable.size - count

  if count < search.usable.size {
    thrifty_is_least(search, route, count + 1)
    tails_lead_on(route, search.tails, search.usable, search.openings, search.deadline, count)
    prove is_cheapest(
      route.channels[count],
      search.tails[count],
      route.channels.get(count - 1),
      search.openings.time_after(route, count),
    )
  }
}

proof fn least_is_thrifty(search: Search, route: TimedRoute, count: Int) {
  require search.has(route) and search.openings.finish(route) <= search.deadline
  require 0 <= count <= search.usable.size and search.is_least(route, count)
  claim search.is_thrifty(route, count)
  decreases search.usable.size - count

  if count < search.usable.size {
    has_tail(route, search.tails, search.usable, search.openings, search.deadline, count)
    prove is_cheapest(
      route.channels[count],
      search.tails[count],
      route.channels.get(count - 1),
      search.openings.time_after(route, count),
    )
    tails_follow(route, search.tails, search.usable, search.openings, search.deadline, count)
    least_is_thrifty(search, route, count + 1)
  }
}

// The time that `first_open` finds, for a recursion that can't call it.
spec fn opens(openings: Openings, step: Int, channel: Channel, from: Int) -> Int {
  claim every at: Int {
    if openings.is_first_open(step, channel, from, at) { result == at }
  }

  decreases Int.max_value() - from

  if from >= Int.max_value() or openings.is_open(step, channel, from) { return from }
  opens(openings, step, channel, from + 1)
}

// For how many steps a thrifty route could stay on this channel.
spec fn reach(
  step: Int,
  channel: Channel,
  ready: Int,
  tails: [List<Way>],
  openings: Openings,
) -> Int {
  claim result >= 1
  decreases tails.size - step

  at = opens(openings, step, channel, ready)
  if step < 0 or step + 1 >= tails.size or not is_cheapest(channel, tails[step + 1], channel, at) {
    return 1
  }

  reach(step + 1, channel, at, tails, openings) + 1
}

// It's one of the cheapest. Of those, staying wins, then the longer leg, then the earlier channel.
spec fn is_best_channel(
  best: Channel,
  step: Int,
  previous: Channel?,
  ready: Int,
  tails: [List<Way>],
  openings: Openings,
) -> Bool {
  is_cheapest(best, tails[step], previous, ready)
    and (previous == best or every other: Channel {
      if is_cheapest(other, tails[step], previous, ready) {
        previous != other
          and (-reach(step, best, ready, tails, openings), Int(best))
            <= (-reach(step, other, ready, tails, openings), Int(other))
      }
    })
}

// So far, the route has taken the best channel at each step.
spec fn follows(route: TimedRoute, tails: [List<Way>], openings: Openings) -> Bool {
  every i in 0..route.channels.size {
    is_best_channel(
      route.channels[i],
      i,
      route.channels.get(i - 1),
      openings.time_after(route, i),
      tails,
      openings,
    )
  }
}

// No thrifty route's leg goes beyond its reach, and those of one that follows go all the way.
proof fn leg_is_in_reach(search: Search, route: TimedRoute, at: Int) {
  require search.has(route) and search.is_thrifty(route, 0) and 0 <= at < search.usable.size

  spec most = reach(
    at,
    route.channels[at],
    search.openings.time_after(route, at),
    search.tails,
    search.openings,
  )
  claim leg_from(route.channels, at) <= most
  claim if follows(route, search.tails, search.openings) { leg_from(route.channels, at) == most }

  decreases search.usable.size - at

  prove opens(search.openings, at, route.channels[at], search.openings.time_after(route, at))
    == route.times[at]
  if at + 1 < search.usable.size { leg_is_in_reach(search, route, at + 1) }
}

// If another thrifty route comes to a step at the same time, and takes the same channel or also
// starts a leg there, the one that follows wins on legs.
proof fn legs_win(search: Search, route: TimedRoute, other: TimedRoute, at: Int) {
  require search.has(route)
    and search.is_thrifty(route, 0)
    and follows(route, search.tails, search.openings)
  require search.has(other) and search.is_thrifty(other, 0) and 0 <= at < search.usable.size
  require search.openings.time_after(route, at) == search.openings.time_after(other, at)
  require route.channels.get(at - 1) == other.channels.get(at - 1)
  claim route.channels.get(at - 1) != other.channels[at] or route.channels[at] == other.channels[at]
  claim if route.channels[at] == other.channels[at]
      or route.channels.get(at - 1) != route.channels[at] {
    wins_on_legs(route.channels, other.channels, at)
  }

  decreases search.usable.size - at

  ready = search.openings.time_after(route, at)
  prove is_best_channel(
    route.channels[at],
    at,
    route.channels.get(at - 1),
    ready,
    search.tails,
    search.openings,
  )
  prove is_cheapest(other.channels[at], search.tails[at], route.channels.get(at - 1), ready)
  leg_is_in_reach(search, route, at)
  leg_is_in_reach(search, other, at)
  if route.channels[at] == other.channels[at] and at + 1 < search.usable.size {
    prove route.times[at] == opens(search.openings, at, route.channels[at], ready)
    prove other.times[at] == opens(search.openings, at, route.channels[at], ready)
    legs_win(search, route, other, at + 1)
  }
}

spec fn route_rank(route: TimedRoute, openings: Openings) -> (Int, (Int, Int), Int) {
  finish = openings.finish(route)
  (openings.zone.day(finish), cost_after(route, 0), finish)
}

spec fn is_goal(
  goal: Way,
  heads: [List<Way>],
  usable: [List<Channel>],
  openings: Openings,
) -> Bool {
  are_heads(heads, usable, openings)
    and heads[usable.size].has(goal)
    and every head in heads[usable.size] {
      head_rank(goal, openings.zone) <= head_rank(head, openings.zone)
    }
}

spec fn head_rank(head: Way, zone: SiteZone) -> (Int, (Int, Int), Int) {
  (zone.day(head.minute), head.cost(), head.minute)
}

// No route ranks before the best of the heads.
proof fn goal_ranks_first(
  goal: Way,
  heads: [List<Way>],
  usable: [List<Channel>],
  openings: Openings,
  route: TimedRoute,
) {
  require is_goal(goal, heads, usable, openings) and is_possible(route, usable, openings)
  claim head_rank(goal, openings.zone) <= route_rank(route, openings)

  has_head(route, heads, usable, openings, usable.size)
  head = heads[usable.size].first_where(
    it => it.minute <= openings.finish(route) and it.cost() <= cost_after(route, 0)
  ) else return
  days_rise(openings.zone, head.minute, openings.finish(route))
}

proof fn beats_any(
  search: Search,
  goal: Way,
  heads: [List<Way>],
  route: TimedRoute,
  other: TimedRoute,
) {
  require is_goal(goal, heads, search.usable, search.openings) and search.deadline == goal.minute
  require search.has(route) and follows(route, search.tails, search.openings) and search.has(other)
  claim wins(route, other, search.openings)

  Search { usable, openings, deadline, tails } = search
  if usable.is_empty() { return }

  // The route is as good as the goal.
  prove search.is_thrifty(route, 0)
  thrifty_is_least(search, route, 0)
  ways_meet(heads, tails, usable, openings, deadline, usable.size, goal, tails[usable.size][0])
  days_rise(openings.zone, openings.finish(route), deadline)
  prove route_rank(route, openings) <= head_rank(goal, openings.zone)
  goal_ranks_first(goal, heads, usable, openings, other)
  if route_rank(other, openings) == route_rank(route, openings) {
    least_is_thrifty(search, other, 0)
    legs_win(search, route, other, 0)
  }
}
