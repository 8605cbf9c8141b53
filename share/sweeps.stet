// Goes through a task's steps from one end, and keeps only the ways through them that no other
// beats on both time and cost. There's at most one for each channel and each count of switches and
// trips, however often the options open.
import ./channels { Channel }
import ./openings { Openings, TimedRoute }
import ./ranking { is_possible, switches_in, trips_from }

part sweeps_proof

// Switches, and then trips.
pub type Cost = (Int, Int)

// A *head* is a way to do a task's first steps, and a *tail* is a way to do the rest by a deadline.
// `channel` is that of the step where they'd meet, if it has any steps. More `slack` is better:
// it's the latest minute to be ready for a tail, or minus the minute when a head is done.
pub data Way { channel: Channel?, slack: Int, switches: u32 = 0, trips: u32 = 0 }

// Its cost with one more step, by `channel` if that's given.
pub fn Way.cost_with(self, channel: Channel?) -> Cost {
  switch = if channel is none or @channel is none or channel == @channel { 0 } else { 1 }
  trip = if channel == :counter and @channel != :counter { 1 } else { 0 }
  (Int(@switches) + switch, Int(@trips) + trip)
}

pub fn Way.cost(self) -> Cost { @cost_with(none) }

// The ways to do the steps before each one, and then all of them.
pub fn heads(usable: [List<Channel>], openings: Openings) -> List<List<Way>> {
  claim are_heads(result, usable, openings)

  var found: List<List<Way>> = [[Way { channel: none, slack: -openings.now }]]
  for step, channels in usable {
    found.push(extend(found[step], :head, step, channels, openings))
  }

  found
}

// The ways to do the steps from each one on, and then none of them.
pub fn tails(deadline: Int, usable: [List<Channel>], openings: Openings) -> List<List<Way>> {
  claim are_tails(result, deadline, usable, openings)

  var found = List.filled(usable.size + 1, List<Way>())
  found[usable.size] = [Way { channel: none, slack: deadline }]
  for step, channels in reverse usable {
    found[step] = extend(found[step + 1], :tail, step, channels, openings)
  }

  found
}

type End = head | tail

// Both lists have the most slack first.
fn extend(ways: [Way], end: End, step: Int, channels: [Channel], openings: Openings) -> List<Way> {
  proved require is_in_order(ways)
  claim is_in_order(result) and extends(result, ways, end, step, channels, openings)

  found = channels.flat_map(channel => extend_by(ways, end, step, channel, openings))
  found.sorted_by(way => -way.slack)
}

// Each has no more slack than the one before it, so it's only kept if it's cheaper.
fn extend_by(ways: [Way], end: End, step: Int, channel: Channel, openings: Openings) -> List<Way> {
  proved require is_in_order(ways)
  claim every longer in result {
    longer.channel == channel and is_real(longer, ways, end, step, openings)
  }

  claim every way in ways { is_matched(way, result, end, step, channel, openings) }

  var found = List<Way>()
  for done, way in ways {
    invariant every longer in found {
      longer.channel == channel and is_real(longer, ways, end, step, openings)
    }

    invariant every i in 0..done { is_matched(ways[i], found, end, step, channel, openings) }
    invariant if found.last() is some(last) {
      every i in done..ways.size {
        every slack in last.slack + 1..=ways[i].slack {
          not is_open(end, step, channel, slack, openings)
        }
      }
    }

    cost = way.cost_with(channel)
    (switches, trips) = (u32(cost.0), u32(cost.1))
    if edit found.last() is some(last) {
      if last.cost() <= cost { continue }

      // They'd both catch the same opening.
      if last.slack <= way.slack {
        (last.switches, last.trips) = (switches, trips)
        continue
      }
    }

    slack = match end {
      :head => -openings.first_open(step, channel, -way.slack)
      :tail => openings.last_open(step, channel, way.slack)
    }

    found.push(Way { channel, slack, switches, trips })
  }

  found
}
