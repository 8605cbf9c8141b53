// Puts a route into words. A leg is a run of steps that are done by the same channel.
import ./channels { Channel }
import ./ranking { switches_in }

// The channel of each leg, in order.
pub fn of(route: [Channel]) -> List<Channel> {
  claim every channel: Channel { result.has(channel) == route.has(channel) }
  claim route.is_empty() or result.size == switches_in(route, route.size) + 1

  var legs = List<Channel>()
  for i, channel in route {
    invariant if i == 0 {
      legs.is_empty()
    } else {
      legs.last() == route[i - 1] and legs.size == switches_in(route, i) + 1
    }

    if legs.last() != channel { legs.push(channel) }
  }

  legs
}

pub fn headline(route: [Channel]) -> Text {
  legs = of(route)
  if legs is [only] { return "Do it all {only.phrase}" }
  var sentence = ""
  for i, channel in legs {
    verb = if i == 0 { "Start" } else if i == legs.size - 1 { " and finish" } else { ", continue" }
    sentence += "{verb} {channel.phrase}"
  }

  sentence
}

pub fn summary(route: [Channel]) -> Text {
  switches = switch_count(route)
  ending: Text = if switches > 0 { switches.with_noun("switch", "switches") } else { "no switches" }
  "{route.size.with_noun("step", "steps")}, {ending}"
}

fn switch_count(route: [Channel]) -> Int {
  claim result == switches_in(route, route.size)

  var count = 0
  for i, channel in route {
    if i > 0 and channel != route[i - 1] { count += 1 }
  }

  count
}

expect headline([:phone, :phone]) == "Do it all by phone"

expect headline([:online, :online, :counter, :online])
  == "Start online, continue at a counter and finish online"

expect summary([:phone]) == "1 step, no switches"
expect summary([:online, :online, :counter, :online]) == "4 steps, 2 switches"
