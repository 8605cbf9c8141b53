// What the sweeps keep, and why that misses no route and makes none up. None of this runs.
part of sweeps

// ## What's kept

spec fn is_in_order(ways: [Way], end: End) -> Bool {
  every j in 0..ways.size {
    every i in 0..j { end.leaves_as_much(ways[i].minute, ways[j].minute) }
  }
}

// Going the way that the sweep does, the option is closed from `start` until just short of `stop`.
spec fn is_closed_between(
  start: Int,
  stop: Int,
  end: End,
  step: Int,
  channel: Channel,
  openings: Openings,
) -> Bool {
  every minute: Int {
    if end.leaves_as_much(start, minute) and not end.leaves_as_much(stop, minute) {
      not openings.is_open(step, channel, minute)
    }
  }
}

// It's one of those ways, with this step done while it's open.
spec fn is_real(longer: Way, ways: [Way], end: End, step: Int, openings: Openings) -> Bool {
  longer.channel is some(channel)
    and openings.is_open(step, channel, longer.minute)
    and any way in ways {
      end.leaves_as_much(way.minute, longer.minute) and longer.cost() == way.cost_with(channel)
    }
}

// Whenever this way could have the step added, one of those does as well.
spec fn is_matched(
  way: Way,
  longer: [Way],
  end: End,
  step: Int,
  channel: Channel,
  openings: Openings,
) -> Bool {
  any it in longer {
    it.channel == channel
      and it.cost() <= way.cost_with(channel)
      and is_closed_between(way.minute, it.minute, end, step, channel, openings)
  }
}

spec fn extends(
  longer: [Way],
  ways: [Way],
  end: End,
  step: Int,
  channels: [Channel],
  openings: Openings,
) -> Bool {
  (every it in longer {
    it.channel is some(channel) and channels.has(channel) and is_real(it, ways, end, step, openings)
  })
    and every way in ways {
      every channel in channels { is_matched(way, longer, end, step, channel, openings) }
    }
}

pub spec fn are_heads(all: [List<Way>], usable: [List<Channel>], openings: Openings) -> Bool {
  all.size == usable.size + 1
    and all[0] is [only]
    and only.channel is none
    and only.minute == openings.now
    and only.cost() == (0, 0)
    and every i in 0..usable.size { extends(all[i + 1], all[i], :head, i, usable[i], openings) }
}

pub spec fn are_tails(
  all: [List<Way>],
  deadline: Int,
  usable: [List<Channel>],
  openings: Openings,
) -> Bool {
  all.size == usable.size + 1
    and all[usable.size] is [only]
    and only.channel is none
    and only.minute == deadline
    and only.cost() == (0, 0)
    and every i in 0..usable.size { extends(all[i], all[i + 1], :tail, i, usable[i], openings) }
}

// ## Why no route is missed

// What a route has cost once `count` steps are done, with a trip that's under way.
spec fn cost_before(route: TimedRoute, count: Int) -> (Int, Int) {
  channels = route.channels
  is_under_way = channels.get(count - 1) == :counter and channels.get(count) == :counter
  trips = trips_from(channels, 0) - trips_from(channels, count) + (if is_under_way { 1 } else { 0 })
  (switches_in(channels, count), trips)
}

// What it costs from the last of those steps on.
pub spec fn cost_after(route: TimedRoute, count: Int) -> (Int, Int) {
  channels = route.channels
  switches = switches_in(channels, channels.size) - switches_in(channels, count)
  (switches, trips_from(channels, max(count - 1, 0)))
}

// Some head does as well as any route's first steps.
pub proof fn has_head(
  route: TimedRoute,
  all: [List<Way>],
  usable: [List<Channel>],
  openings: Openings,
  count: Int,
) {
  require are_heads(all, usable, openings) and is_possible(route, usable, openings)
  require 0 <= count <= usable.size
  claim any head in all[count] {
    head.channel == route.channels.get(count - 1)
      and head.minute <= openings.time_after(route, count)
      and head.cost() <= cost_before(route, count)
  }

  if count > 0 {
    step = count - 1
    has_head(route, all, usable, openings, step)
    prove openings.is_first_open(
      step,
      route.channels[step],
      openings.time_after(route, step),
      route.times[step],
    )
    prove openings.is_open(step, route.channels[step], route.times[step])
    prove extends(all[count], all[step], :head, step, usable[step], openings)
  }
}

// Some tail does as well as the rest of any route that finishes in time.
pub proof fn has_tail(
  route: TimedRoute,
  all: [List<Way>],
  usable: [List<Channel>],
  openings: Openings,
  deadline: Int,
  count: Int,
) {
  require are_tails(all, deadline, usable, openings) and is_possible(route, usable, openings)
  require openings.finish(route) <= deadline and 0 <= count <= usable.size
  claim any tail in all[count] {
    tail.channel == route.channels.get(count)
      and openings.time_after(route, count) <= tail.minute
      and tail.cost_with(route.channels.get(count - 1)) <= cost_after(route, count)
  }

  decreases usable.size - count

  if count < usable.size {
    has_tail(route, all, usable, openings, deadline, count + 1)
    tails_follow(route, all, usable, openings, deadline, count)
  }
}

// Whichever tail a route could go on by after a step, there's one as good from that step.
pub proof fn tails_follow(
  route: TimedRoute,
  all: [List<Way>],
  usable: [List<Channel>],
  openings: Openings,
  deadline: Int,
  step: Int,
) {
  require are_tails(all, deadline, usable, openings) and is_possible(route, usable, openings)
  require 0 <= step < usable.size
  claim every next in all[step + 1] {
    if route.times[step] <= next.minute {
      any tail in all[step] {
        tail.channel == route.channels[step]
          and openings.time_after(route, step) <= tail.minute
          and tail.cost() <= next.cost_with(route.channels[step])
      }
    }
  }

  prove openings.is_first_open(
    step,
    route.channels[step],
    openings.time_after(route, step),
    route.times[step],
  )
  prove openings.is_open(step, route.channels[step], route.times[step])
  prove extends(all[step], all[step + 1], :tail, step, usable[step], openings)
}

// ## Why no way is made up

// A route that takes a tail's channel in time is then in time for a tail that costs no more.
pub proof fn tails_lead_on(
  route: TimedRoute,
  all: [List<Way>],
  usable: [List<Channel>],
  openings: Openings,
  deadline: Int,
  step: Int,
) {
  require are_tails(all, deadline, usable, openings) and is_possible(route, usable, openings)
  require 0 <= step < usable.size
  claim every tail in all[step] {
    if tail.channel == route.channels[step] and openings.time_after(route, step) <= tail.minute {
      any next in all[step + 1] {
        route.times[step] <= next.minute and tail.cost() == next.cost_with(route.channels[step])
      }
    }
  }

  prove openings.is_first_open(
    step,
    route.channels[step],
    openings.time_after(route, step),
    route.times[step],
  )
  prove extends(all[step], all[step + 1], :tail, step, usable[step], openings)
}

// A trip that they share is only counted once.
pub spec fn joined_cost(head: Way, tail: Way) -> (Int, Int) {
  (switches, trips) = tail.cost_with(head.channel)
  (head.switches + switches, head.trips + trips - (if head.channel == :counter { 1 } else { 0 }))
}

// If a head is done in time for a tail, some tail from now costs no more than the two together.
pub proof fn ways_meet(
  all_heads: [List<Way>],
  all_tails: [List<Way>],
  usable: [List<Channel>],
  openings: Openings,
  deadline: Int,
  count: Int,
  head: Way,
  tail: Way,
) {
  require are_heads(all_heads, usable, openings)
    and are_tails(all_tails, deadline, usable, openings)
  require 0 <= count <= usable.size and all_heads[count].has(head) and all_tails[count].has(tail)
  require head.minute <= tail.minute
  claim any whole in all_tails[0] {
    openings.now <= whole.minute and whole.cost() <= joined_cost(head, tail)
  }

  decreases count

  if count == 0 { return }
  step = count - 1
  prove extends(all_heads[count], all_heads[step], :head, step, usable[step], openings)
  prove extends(all_tails[step], all_tails[count], :tail, step, usable[step], openings)
  channel = head.channel else return
  prove openings.is_open(step, channel, head.minute)
  prove is_matched(tail, all_tails[step], :tail, step, channel, openings)
  shorter = all_heads[step].first_where(
    it => it.minute <= head.minute and head.cost() == it.cost_with(channel)
  ) else return
  longer = all_tails[step].first_where(
    it => it.channel == channel
      and it.cost() <= tail.cost_with(channel)
      and head.minute <= it.minute
  ) else return
  ways_meet(all_heads, all_tails, usable, openings, deadline, step, shorter, longer)
}
