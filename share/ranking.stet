// What it means for a route to be the best. None of this runs: planner.stet is proved to meet it.
// A route has one channel for each step, and `usable` lists the channels that each could be done
// by.
import ./channels { Channel }
import ./openings { Openings, TimedRoute }
import ./site_zone { SiteZone }

pub spec fn is_best(route: TimedRoute, usable: [List<Channel>], openings: Openings) -> Bool {
  is_possible(route, usable, openings) and every other: TimedRoute {
    if is_possible(other, usable, openings) { wins(route, other, openings) }
  }
}

pub spec fn is_possible(route: TimedRoute, usable: [List<Channel>], openings: Openings) -> Bool {
  is_route(route.channels, usable) and openings.is_timed(route)
}

pub spec fn is_route(route: [Channel], usable: [List<Channel>]) -> Bool {
  route.size == usable.size and every i in 0..route.size { usable[i].has(route[i]) }
}

pub spec fn wins(route: TimedRoute, other: TimedRoute, openings: Openings) -> Bool {
  beats(
    route.channels,
    openings.finish(route),
    other.channels,
    openings.finish(other),
    openings.zone,
  )
}

// The earlier day wins, then fewer switches, fewer trips and the earlier finish, and then the legs.
pub spec fn beats(
  route: [Channel],
  finish: Int,
  other: [Channel],
  other_finish: Int,
  zone: SiteZone,
) -> Bool {
  mine = (zone.day(finish), switches_in(route, route.size), trips_from(route, 0), finish)
  theirs =
    (zone.day(other_finish), switches_in(other, other.size), trips_from(other, 0), other_finish)
  mine < theirs or (mine == theirs and wins_on_legs(route, other, 0))
}

// At the first leg that differs, if any does, `route` has the longer, or else the earlier channel.
pub spec fn wins_on_legs(route: [Channel], other: [Channel], start: Int) -> Bool {
  if start < 0 or start >= route.size or start >= other.size { return true }
  leg = leg_from(route, start)
  if leg != leg_from(other, start) { return leg > leg_from(other, start) }
  if route[start] != other[start] { return Int(route[start]) < Int(other[start]) }
  wins_on_legs(route, other, start + leg)
}

// How many times a route changes channel in its first `count` steps.
pub spec fn switches_in(route: [Channel], count: Int) -> Int {
  if count < 2 or count > route.size { return 0 }
  switches_in(route, count - 1) + (if route[count - 1] == route[count - 2] { 0 } else { 1 })
}

// How many unbroken runs of counter steps a route has, from step `start` on.
pub spec fn trips_from(route: [Channel], start: Int) -> Int {
  if start < 0 or start >= route.size { return 0 }
  ends_trip =
    route[start] is :counter and (start + 1 == route.size or route[start + 1] is not :counter)
  trips_from(route, start + 1) + (if ends_trip { 1 } else { 0 })
}

// How many steps in a row are done by the same channel, from step `start` on.
pub spec fn leg_from(route: [Channel], start: Int) -> Int {
  claim result >= 1

  if start < 0 or start + 1 >= route.size or route[start + 1] != route[start] { return 1 }
  leg_from(route, start + 1) + 1
}
