expect best_route([]) == some([])
expect best_route([[:online], [], [:online]]) is none

test "a route passes over a preferred channel that would cost a switch" {
  route = best_route([[:online, :counter], [:online, :counter], [:phone, :counter]])
  expect route == some([:counter, :counter, :counter])
}

test "a route may come back to a channel" {
  expect best_route([[:online], [:phone], [:online]]) == some([:online, :phone, :online])
}

test "a trip to a counter is only suggested if it saves a switch" {
  route = best_route([[:online, :counter], [:phone, :counter], [:phone]])
  expect route == some([:online, :phone, :phone])
}

test "of the routes with the fewest switches, the one with the fewest trips wins" {
  expect best_route([[:online, :counter], [:phone, :counter], [:phone], [:counter]])
    == some([:online, :phone, :phone, :counter])
  expect best_route([[:counter], [:phone, :counter], [:phone], [:counter]])
    == some([:counter, :counter, :phone, :counter])
  expect best_route([[:online, :counter], [:counter], [:phone, :counter]])
    == some([:counter, :counter, :counter])
}

test "of other equal routes, the one that switches later wins, and then the earlier channel" {
  expect best_route([[:phone], [:online, :phone], [:online]]) == some([:phone, :phone, :online])
  expect best_route([[:online, :phone, :counter]]) == some([:online])
}

// This counts switches in its own way, so it would notice a mistake in the claims' `switches_in`.
test "every task of four steps gets as few switches as trying all routes finds" {
  for bits in 0..8.pow(4) {
    usable =
      List.filled_by(4, step => Channel.all.filter(it => (bits >> (3 * step + Int(it))) & 1 == 1))
    expect best_route(usable).map(it => changes(it))
      == all_routes(usable).map(it => changes(it)).min()
  }
}

test "the earlier channel wins, in whatever order a step lists them" {
  expect best_route([[:counter, :phone, :online]]) == some([:online])
}

test "every task of four steps gets the route that ranks first" {
  for bits in 0..8.pow(4) {
    usable =
      List.filled_by(4, step => Channel.all.filter(it => (bits >> (3 * step + Int(it))) & 1 == 1))
    expect best_route(usable) == first_ranked(usable)
  }
}

// Every step has a channel, since few long tasks would have a route otherwise.
type Choices = List<Channel> where 1 <= it.size <= 3
type LongerTask = List<Choices> where 5 <= it.size <= 7

test "a longer task gets the route that ranks first" (steps: LongerTask) {
  usable: List<List<Channel>> = steps.map(choices => choices.map(it => it))
  expect best_route(usable) == first_ranked(usable)
}

pub fn first_ranked(usable: [List<Channel>]) -> List<Channel>? {
  all_routes(usable).min_by(it => rank(it))
}

// The order in NOTES.md, as a key to sort whole routes by.
fn rank(route: [Channel]) -> (Int, Int, List<(Int, Int)>) {
  var legs = List<(Int, Channel)>()
  for i, channel in route {
    if i == 0 or channel != route[i - 1] { legs.push((0, channel)) }
    legs[legs.size - 1].0 += 1
  }

  trips = legs.count(leg => leg.1 is :counter)
  (changes(route), trips, legs.map(((length, channel)) => (-length, preference(channel))))
}

table preference(channel: Channel) -> Int {
  :online  => 1
  :phone   => 2
  :counter => 3
}

fn changes(route: [Channel]) -> Int {
  var count = 0
  for i in 1..route.size {
    if route[i] != route[i - 1] { count += 1 }
  }

  count
}

fn all_routes(usable: [List<Channel>]) -> List<List<Channel>> {
  var routes: List<List<Channel>> = [[]]
  for channels in usable {
    routes = routes.flat_map(route => channels.map(it => route + [it]))
  }

  routes
}
