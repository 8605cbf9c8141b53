// Finds a route with the fewest switches. A route has one channel for each step, and `usable` lists
// the channels that each step could be done by.
import ./channels { Channel }

pub spec fn is_route(route: [Channel], usable: [List<Channel>]) -> Bool {
  route.size == usable.size and every i in 0..route.size { usable[i].has(route[i]) }
}

// How many times a route changes channel in its first `count` steps.
pub spec fn switches_in(route: [Channel], count: Int) -> Int {
  if count < 2 or count > route.size { return 0 }
  switches_in(route, count - 1) + (if route[count - 1] == route[count - 2] { 0 } else { 1 })
}

// `found` is a route with the fewest switches, and is only none if there's no route at all.
pub spec fn is_best(found: List<Channel>?, usable: [List<Channel>]) -> Bool {
  (if found is some(best) { is_route(best, usable) } else { true }) and every other: List<Channel> {
    if is_route(other, usable) {
      found is some(best) and switches_in(best, best.size) <= switches_in(other, other.size)
    }
  }
}

// How many unbroken runs of counter steps a route has, from step `start` on.
pub spec fn trips_from(route: [Channel], start: Int) -> Int {
  if start < 0 or start >= route.size { return 0 }
  ends_trip =
    route[start] is :counter and (start + 1 == route.size or route[start + 1] is not :counter)
  trips_from(route, start + 1) + (if ends_trip { 1 } else { 0 })
}

// How many steps in a row are done by the same channel, from step `start` on.
spec fn leg_from(route: [Channel], start: Int) -> Int {
  claim result >= 1

  if start < 0 or start + 1 >= route.size or route[start + 1] != route[start] { return 1 }
  leg_from(route, start + 1) + 1
}

// Of the routes with as many switches, the one with the fewest trips wins, and then it goes by
// legs.
pub spec fn wins_ties(route: [Channel], usable: [List<Channel>]) -> Bool {
  every other: List<Channel> {
    if is_route(other, usable)
        and switches_in(other, other.size) == switches_in(route, route.size) {
      trips_from(route, 0) < trips_from(other, 0)
        or (trips_from(route, 0) == trips_from(other, 0) and wins_on_legs(route, other, 0))
    }
  }
}

// At the first leg that differs, if any does, `route` has the longer, or else the earlier channel.
spec fn wins_on_legs(route: [Channel], other: [Channel], start: Int) -> Bool {
  if start < 0 or start >= route.size or start >= other.size { return true }
  leg = leg_from(route, start)
  if leg != leg_from(other, start) { return leg > leg_from(other, start) }
  if route[start] != other[start] { return Int(route[start]) < Int(other[start]) }
  wins_on_legs(route, other, start + leg)
}

// Each leg goes at least as far as `rival` could have, and further if `rival` is the earlier
// channel.
spec fn has_best_legs(route: [Channel], usable: [List<Channel>], rival: Channel) -> Bool {
  route.size <= usable.size and every start in 0..route.size {
    if start == 0 or route[start] != route[start - 1] {
      comes_first = route[start] == rival or route[start] is :online or rival is :counter
      every end in start..=usable.size {
        if every i in start..end { usable[i].has(rival) } {
          is_one_channel(route, start, if comes_first { end } else { end + 1 })
        }
      }
    }
  }
}

pub fn best_route(usable: [List<Channel>]) -> List<Channel>? {
  claim (result is none) == usable.any(channels => channels.is_empty())
  claim is_best(result, usable)
  claim if result is some(route) { wins_ties(route, usable) }

  best = try longest_stretches(usable)

  // Nobody is sent to a counter if they can do as well from home.
  remote = usable.map(channels => channels.filter(channel => channel is not :counter))
  from_home = longest_stretches(remote) else return best
  prove every start in 0..usable.size {
    reach(remote, start, :online) == reach(usable, start, :online)
      and reach(remote, start, :phone) == reach(usable, start, :phone)
  }

  if switch_count(from_home) <= switch_count(best) { from_home } else { best }
}

pub fn switch_count(route: [Channel]) -> Int {
  claim result == switches_in(route, route.size)

  var count = 0
  for i, channel in route {
    if i > 0 and channel != route[i - 1] { count += 1 }
  }

  count
}

// This stays on one channel for as long as any channel allows, and only then switches. Every other
// route has to switch somewhere in each of those stretches too, so none can do better.
fn longest_stretches(usable: [List<Channel>]) -> List<Channel>? {
  claim (result is none) == usable.any(channels => channels.is_empty())
  claim is_best(result, usable)
  claim if result is some(found) {
    every rival: Channel { has_best_legs(found, usable, rival) }
  }

  var route = List<Channel>()
  while route.size < usable.size {
    invariant route.size <= usable.size and every i in 0..route.size { usable[i].has(route[i]) }
    invariant every other: List<Channel> {
      if is_route(other, usable) { is_ahead(route, other) }
    }

    spec shorter = route
    start = route.size
    channel = try usable[start].max_by(it => (reach(usable, start, it), -Int(it)))
    route.grow_by(reach(usable, start, channel) - start, channel)
    prove every other: List<Channel> {
      if is_route(other, usable) { is_ahead(route, other) }
    } by {
      if is_route(other, usable) { stays_ahead(shorter, route, other) }
    }
  }

  route
}

// The first step from `start` on that can't be done by `channel`, or else the number of steps.
fn reach(usable: [List<Channel>], start: Size, channel: Channel) -> Size {
  require start <= usable.size
  claim start <= result <= usable.size
  claim every i in start..result { usable[i].has(channel) }
  claim result == usable.size or not usable[result].has(channel)

  var end = start
  while end < usable.size and usable[end].has(channel) { end += 1 }
  end
}

// ## Why no route has fewer switches

// `begun` has switched no more often than `other` has in the same steps, and by the next step
// `other` has switched more. So `begun` can afford to switch there.
spec fn is_ahead(begun: [Channel], other: [Channel]) -> Bool {
  (done, switches) = (begun.size, switches_in(begun, begun.size))
  switches <= switches_in(other, done)
    and (done == 0 or done == other.size or switches < switches_in(other, done + 1))
}

// A route stays ahead when it adds a stretch on one channel that `other` can't outlast.
proof fn stays_ahead(shorter: [Channel], longer: [Channel], other: [Channel]) {
  require shorter.size < longer.size <= other.size and is_ahead(shorter, other)
  require every i in 0..shorter.size { longer[i] == shorter[i] }
  require is_one_channel(longer, shorter.size, longer.size)
  require longer.size == other.size or not is_one_channel(other, shorter.size, longer.size + 1)
  claim is_ahead(longer, other)

  switches_grow(longer, shorter.size, longer.size)
  switches_grow(other, shorter.size, longer.size)

  // `other` can't stay on one channel for a step more than the stretch, so it has switched by then.
  if longer.size < other.size { switches_grow(other, shorter.size, longer.size + 1) }
}

spec fn is_one_channel(route: [Channel], start: Int, end: Int) -> Bool {
  0 <= start and end <= route.size and every i in start..end { route[i] == route[start] }
}

// The count never falls, and it stands still just while a route keeps to one channel.
proof fn switches_grow(route: [Channel], start: Int, end: Int) {
  require 0 <= start < end <= route.size
  claim switches_in(route, start + 1) <= switches_in(route, end)
  claim (switches_in(route, start + 1) == switches_in(route, end))
    == is_one_channel(route, start, end)

  if start + 1 < end { switches_grow(route, start, end - 1) }
}
