// Finds a route with the fewest switches, and then the fewest trips to a counter. A route has one
// channel for each step, and `usable` lists the channels that each step could be done by.
import ./channels { Channel }

pub spec fn is_route(route: [Channel], usable: [List<Channel>]) -> Bool {
  route.size == usable.size and every i in 0..route.size { usable[i].has(route[i]) }
}

// How many times a route changes channel in its first `count` steps.
pub spec fn switches_in(route: [Channel], count: Int) -> Int {
  if count < 2 or count > route.size { return 0 }
  switches_in(route, count - 1) + (if route[count - 1] == route[count - 2] { 0 } else { 1 })
}

// `found` is a route with the fewest switches, and is only none if there's no route at all.
pub spec fn is_best(found: List<Channel>?, usable: [List<Channel>]) -> Bool {
  (if found is some(best) { is_route(best, usable) } else { true }) and every other: List<Channel> {
    if is_route(other, usable) {
      found is some(best) and switches_in(best, best.size) <= switches_in(other, other.size)
    }
  }
}

// How many unbroken runs of counter steps a route has, from step `start` on.
pub spec fn trips_from(route: [Channel], start: Int) -> Int {
  if start < 0 or start >= route.size { return 0 }
  ends_trip =
    route[start] is :counter and (start + 1 == route.size or route[start + 1] is not :counter)
  trips_from(route, start + 1) + (if ends_trip { 1 } else { 0 })
}

// How many steps in a row are done by the same channel, from step `start` on.
spec fn leg_from(route: [Channel], start: Int) -> Int {
  claim result >= 1

  if start < 0 or start + 1 >= route.size or route[start + 1] != route[start] { return 1 }
  leg_from(route, start + 1) + 1
}

// Of the routes with as many switches, the one with the fewest trips wins, and then it goes by
// legs.
pub spec fn wins_ties(route: [Channel], usable: [List<Channel>]) -> Bool {
  every other: List<Channel> {
    if is_route(other, usable)
        and switches_in(other, other.size) == switches_in(route, route.size) {
      trips_from(route, 0) < trips_from(other, 0)
        or (trips_from(route, 0) == trips_from(other, 0) and wins_on_legs(route, other, 0))
    }
  }
}

// At the first leg that differs, if any does, `route` has the longer, or else the earlier channel.
spec fn wins_on_legs(route: [Channel], other: [Channel], start: Int) -> Bool {
  if start < 0 or start >= route.size or start >= other.size { return true }
  leg = leg_from(route, start)
  if leg != leg_from(other, start) { return leg > leg_from(other, start) }
  if route[start] != other[start] { return Int(route[start]) < Int(other[start]) }
  wins_on_legs(route, other, start + leg)
}

pub fn best_route(usable: [List<Channel>]) -> List<Channel>? {
  claim (result is none) == usable.any(channels => channels.is_empty())
  claim is_best(result, usable)
  claim if result is some(route) { wins_ties(route, usable) }

  plans = plans_for(usable)
  var route = List<Channel>()
  for i in 0..usable.size {
    invariant route.size == i and follows(route, plans, usable)

    next = try best_after(route.last(), plans[i])
    route.push(next.channel)
  }

  prove every other: List<Channel> {
    if is_route(other, usable) { beats(route, other) }
  } by {
    if is_route(other, usable) { beats_any(route, other, plans, usable) }
  }

  route
}

pub fn switch_count(route: [Channel]) -> Int {
  claim result == switches_in(route, route.size)

  var count = 0
  for i, channel in route {
    if i > 0 and channel != route[i - 1] { count += 1 }
  }

  count
}

// The best way to finish a task from some step on, if that step is done by `channel`. `leg` is how
// many steps it stays on that.
data Plan { channel: Channel, switches: Size, trips: Size, leg: Size }

// Each step has a plan for each of its channels. These are worked out from the last step back, and
// there's an empty list after that one.
fn plans_for(usable: [List<Channel>]) -> List<List<Plan>> {
  claim are_plans(result, usable)

  var plans = List.filled(usable.size + 1, List<Plan>())
  for i in reverse 0..usable.size {
    plans[i] = usable[i].map(channel => Plan(channel, plans[i + 1]))
  }

  plans
}

fn Plan.new(channel: Channel, later: [Plan]) -> Plan {
  claim result.channel == channel and is_least(result, later)

  trip = if channel is :counter { 1 } else { 0 }
  next = best_after(channel, later) else return Plan { channel, switches: 0, trips: trip, leg: 1 }
  if next.channel == channel { return Plan { ..next, leg: next.leg + 1 } }
  Plan { channel, switches: next.switches + 1, trips: next.trips + trip, leg: 1 }
}

// Which of a step's plans to go on with. `previous` is the channel of the step before, if any.
fn best_after(previous: Channel?, plans: [Plan]) -> Plan? {
  claim (result is none) == plans.is_empty()
  claim if result is some(best) { plans.has(best) and ranks_first(best, previous, plans) }

  plans.min_by(plan => plan.rank_after(previous))
}

// Leaving a counter completes one more trip, and staying on a channel makes its leg longer.
fn Plan.rank_after(self, previous: Channel?) -> (Int, Int, Int, Int, Int) {
  switch = if previous == @channel { 0 } else { 1 }
  trip = if previous == :counter { switch } else { 0 }
  (@switches + switch, @trips + trip, switch, -@leg, Int(@channel))
}

// ## Why no route is better

// A cost is the switches, the trips and the negated length of the first leg, so less is better.
spec fn cost_from(route: [Channel], start: Int) -> (Int, Int, Int) {
  switches = switches_in(route, route.size) - switches_in(route, start + 1)
  (switches, trips_from(route, start), -leg_from(route, start))
}

spec fn Plan.cost(self) -> (Int, Int, Int) { (@switches, @trips, -@leg) }

// What it costs to do one step by `channel`, and then this plan.
spec fn Plan.cost_after(self, channel: Channel) -> (Int, Int, Int) {
  if channel == @channel { return (@switches, @trips, -@leg - 1) }
  (@switches + 1, @trips + (if channel is :counter { 1 } else { 0 }), -1)
}

// A plan costs as much as the cheapest way on to one of the next step's.
spec fn is_least(plan: Plan, later: [Plan]) -> Bool {
  if later.is_empty() {
    return plan.cost() == (0, if plan.channel is :counter { 1 } else { 0 }, -1)
  }

  plan.leg >= 1
    and (any next in later { plan.cost() == next.cost_after(plan.channel) })
    and every next in later { plan.cost() <= next.cost_after(plan.channel) }
}

// Each step has a plan for just its own channels, and each of those is the least.
spec fn are_plans(plans: [List<Plan>], usable: [List<Channel>]) -> Bool {
  plans.size == usable.size + 1 and plans[usable.size].is_empty() and every i in 0..usable.size {
    (every channel in usable[i] {
      any plan in plans[i] { plan.channel == channel }
    }) and every plan in plans[i] { usable[i].has(plan.channel) and is_least(plan, plans[i + 1]) }
  }
}

spec fn ranks_first(best: Plan, previous: Channel?, plans: [Plan]) -> Bool {
  every plan in plans { best.rank_after(previous) <= plan.rank_after(previous) }
}

// So far, `route` has gone on with the best plan at each step.
spec fn follows(route: [Channel], plans: [List<Plan>], usable: [List<Channel>]) -> Bool {
  route.size <= usable.size < plans.size and every i in 0..route.size {
    usable[i].has(route[i]) and any plan in plans[i] {
      plan.channel == route[i] and ranks_first(plan, route.get(i - 1), plans[i])
    }
  }
}

// Fewer switches, then fewer trips, and then the legs.
spec fn beats(route: [Channel], other: [Channel]) -> Bool {
  mine = (switches_in(route, route.size), trips_from(route, 0))
  theirs = (switches_in(other, other.size), trips_from(other, 0))
  mine < theirs or (mine == theirs and wins_on_legs(route, other, 0))
}

// No route does better from a step on than the plan for its channel there.
proof fn plan_is_least(other: [Channel], plans: [List<Plan>], usable: [List<Channel>], at: Int) {
  require are_plans(plans, usable) and is_route(other, usable) and 0 <= at < usable.size
  claim every plan in plans[at] {
    if plan.channel == other[at] { plan.cost() <= cost_from(other, at) }
  }

  if at + 1 < usable.size { plan_is_least(other, plans, usable, at + 1) }
}

// A route that follows the plans costs what they say.
proof fn plan_is_met(route: [Channel], plans: [List<Plan>], usable: [List<Channel>], at: Int) {
  require are_plans(plans, usable) and follows(route, plans, usable)
  require 0 <= at < route.size == usable.size
  claim every plan in plans[at] {
    if plan.channel == route[at] { plan.cost() == cost_from(route, at) }
  }

  if at + 1 < usable.size { plan_is_met(route, plans, usable, at + 1) }
}

// Where a route's steps from `start` on would rank, if they were a plan.
spec fn rank_from(route: [Channel], previous: Channel?, start: Int) -> (Int, Int, Int, Int, Int) {
  channel = route.get(start) else return (0, 0, 0, 0, 0)
  (switches, trips, leg) = cost_from(route, start)
  switch = if previous == channel { 0 } else { 1 }
  trip = if previous == :counter { switch } else { 0 }
  (switches + switch, trips + trip, switch, leg, Int(channel))
}

// So nothing that another route does from a step on would rank before what it does.
proof fn goes_on_best(
  route: [Channel],
  other: [Channel],
  plans: [List<Plan>],
  usable: [List<Channel>],
  at: Int,
) {
  require are_plans(plans, usable) and follows(route, plans, usable) and is_route(other, usable)
  require 0 <= at < route.size == usable.size
  claim rank_from(route, route.get(at - 1), at) <= rank_from(other, route.get(at - 1), at)

  plan_is_met(route, plans, usable, at)
  plan_is_least(other, plans, usable, at)
}

// If another route is level with it from a step on, and has the same channel there, it wins on
// legs.
proof fn legs_win(
  route: [Channel],
  other: [Channel],
  plans: [List<Plan>],
  usable: [List<Channel>],
  at: Int,
) {
  require are_plans(plans, usable) and follows(route, plans, usable) and is_route(other, usable)
  require 0 <= at < route.size == usable.size
  claim if route[at] == other[at]
      and cost_from(route, at).0 == cost_from(other, at).0
      and trips_from(route, at) == trips_from(other, at) {
    wins_on_legs(route, other, at)
  }

  if at + 1 < usable.size {
    goes_on_best(route, other, plans, usable, at + 1)
    legs_win(route, other, plans, usable, at + 1)
  }
}

proof fn beats_any(
  route: [Channel],
  other: [Channel],
  plans: [List<Plan>],
  usable: [List<Channel>],
) {
  require are_plans(plans, usable) and follows(route, plans, usable) and is_route(other, usable)
  require route.size == usable.size
  claim beats(route, other)

  if not usable.is_empty() {
    goes_on_best(route, other, plans, usable, 0)
    legs_win(route, other, plans, usable, 0)
  }
}
