// Finds the best route, as ranking.stet defines that. `usable` lists the channels that each step
// could be done by.
import ./channels { Channel }
import ./openings { Openings, TimedRoute }
import ./ranking { is_best, is_possible, leg_from, wins, wins_on_legs }
import ./site_zone { SiteZone, days_rise }
import ./sweeps
import ./sweeps {
  Cost, Way, are_heads, are_tails, cost_after, has_head, has_tail, tails_follow, tails_lead_on,
  ways_meet,
}
import ./timetables { day_of }

part planner_proof

// Going forward finds when the best route finishes. Going back from then finds what the rest of it
// can cost from each step. Then it's put together from the start, which settles the legs.
pub fn best_route(usable: [List<Channel>], openings: Openings) -> TimedRoute? {
  require openings.schedules.size == usable.size
  claim (result is none) == usable.any(channels => channels.is_empty())
  claim if result is some(best) { is_best(best, usable, openings) }

  if usable.any(channels => channels.is_empty()) { return none }

  heads = sweeps.heads(usable, openings)
  goal = heads[usable.size].min_by(head => rank_of(head, openings.zone))
    else panic("each step has a channel")
  deadline = goal.minute
  tails = sweeps.tails(deadline, usable, openings)
  var route = TimedRoute { channels: [], times: [] }
  for step in 0..usable.size {
    invariant route.channels.size == step
      and openings.is_timed(route)
      and follows(route, tails, openings)
    invariant every done in 0..step { usable[done].has(route.channels[done]) }

    ready = route.times.last() else openings.now
    channel = best_channel(step, route.channels.last(), ready, tails, openings)
    route.channels.push(channel)
    route.times.push(openings.first_open(step, channel, ready))
  }

  prove is_goal(goal, heads, usable, openings)
  prove every other: TimedRoute {
    if is_possible(other, usable, openings) { wins(route, other, openings) }
  } by {
    if is_possible(other, usable, openings) {
      beats_any(Search { usable, openings, deadline, tails }, goal, heads, route, other)
    }
  }

  route
}

// The day, the cost and the finish of a way to do all of the steps.
fn rank_of(head: Way, zone: SiteZone) -> (Int, Cost, Int) {
  (day_of(zone.reading_at(head.minute)), head.cost(), head.minute)
}

// It stays on the same channel if that costs no more, and otherwise starts the longest leg.
fn best_channel(
  step: Int,
  previous: Channel?,
  ready: Int,
  tails: [List<Way>],
  openings: Openings,
) -> Channel {
  claim is_best_channel(result, step, previous, ready, tails, openings)

  channels = cheapest_channels(tails[step], previous, ready)
  if previous is some(same) and channels.has(same) { return same }
  channels.min_by(it => (-longest_leg(step, it, ready, tails, openings), Int(it)))
    else panic("there's a way to finish in time")
}

fn longest_leg(
  start: Int,
  channel: Channel,
  ready: Int,
  tails: [List<Way>],
  openings: Openings,
) -> Int {
  claim result == reach(start, channel, ready, tails, openings)

  var step = start, time = ready
  loop {
    invariant reach(start, channel, ready, tails, openings)
      == step - start + reach(step, channel, time, tails, openings)

    time = openings.first_open(step, channel, time)
    step += 1
    if not cheapest_channels(tails[step], channel, time).has(channel) { return step - start }
  }
}

// The channels by which to finish in time at the least cost. `previous` is that of the step before.
fn cheapest_channels(tails: [Way], previous: Channel?, ready: Int) -> List<Channel> {
  claim every channel: Channel {
    result.has(channel) == is_cheapest(channel, tails, previous, ready)
  }

  in_time = tails.filter(tail => ready <= tail.minute)
  best = in_time.min_by(tail => tail.cost_with(previous)) else return []
  least = best.cost_with(previous)
  prove every tail in tails { tail.minute < ready or least <= tail.cost_with(previous) }
  Channel.all.filter(
    channel => in_time.any(it => it.channel == channel and it.cost_with(previous) == least)
  )
}
