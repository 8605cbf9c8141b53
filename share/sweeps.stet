// Goes through a task's steps from one end, and keeps only the ways through them that no other
// beats on both time and cost. There's at most one for each channel and each count of switches and
// trips, however often the options open.
import ./channels { Channel }
import ./openings { Openings, TimedRoute }
import ./ranking { is_possible, switches_in, trips_from }

part sweeps_proof

// Switches, and then trips.
pub type Cost = (Int, Int)

// A *head* is a way to do a task's first steps, and a *tail* is a way to do the rest by a deadline.
// `channel` is that of the step where they'd meet, if it has any steps. `minute` is when a head is
// done, or the latest that one can be ready for a tail.
pub data Way { channel: Channel?, minute: Int, switches: u32 = 0, trips: u32 = 0 }

// Its cost with one more step, by `channel` if that's given.
pub fn Way.cost_with(self, channel: Channel?) -> Cost {
  switch = if channel is none or @channel is none or channel == @channel { 0 } else { 1 }
  trip = if channel == :counter and @channel != :counter { 1 } else { 0 }
  (Int(@switches) + switch, Int(@trips) + trip)
}

pub fn Way.cost(self) -> Cost { @cost_with(none) }

// The ways to do the steps before each one, and then all of them.
pub fn heads(usable: [List<Channel>], openings: Openings) -> List<List<Way>> {
  claim are_heads(result, usable, openings)

  var found: List<List<Way>> = [[Way { channel: none, minute: openings.now }]]
  for step, channels in usable {
    found.push(extend(found[step], :head, step, channels, openings))
  }

  found
}

// The ways to do the steps from each one on, and then none of them.
pub fn tails(deadline: Int, usable: [List<Channel>], openings: Openings) -> List<List<Way>> {
  claim are_tails(result, deadline, usable, openings)

  var found = List.filled(usable.size + 1, List<Way>())
  found[usable.size] = [Way { channel: none, minute: deadline }]
  for step, channels in reverse usable {
    found[step] = extend(found[step + 1], :tail, step, channels, openings)
  }

  found
}

type End = head | tail

// An earlier head leaves more time for the other steps, and so does a later tail.
fn End.leaves_as_much(self, minute: Int, other: Int) -> Bool {
  if self is :head { minute <= other } else { minute >= other }
}

// Both lists begin with the way that leaves the most time.
fn extend(ways: [Way], end: End, step: Int, channels: [Channel], openings: Openings) -> List<Way> {
  proved require is_in_order(ways, end)
  claim is_in_order(result, end) and extends(result, ways, end, step, channels, openings)

  found = channels.flat_map(channel => extend_by(ways, end, step, channel, openings))
  found.sorted_by(way => if end is :head { way.minute } else { -way.minute })
}

// Each leaves no more time than the one before it, so it's only kept if it's cheaper.
fn extend_by(ways: [Way], end: End, step: Int, channel: Channel, openings: Openings) -> List<Way> {
  proved require is_in_order(ways, end)
  claim every longer in result {
    longer.channel == channel and is_real(longer, ways, end, step, openings)
  }

  claim every way in ways { is_matched(way, result, end, step, channel, openings) }

  var found = List<Way>()
  for done, way in ways {
    invariant every longer in found {
      longer.channel == channel and is_real(longer, ways, end, step, openings)
    }

    invariant every i in 0..done { is_matched(ways[i], found, end, step, channel, openings) }
    invariant if found.last() is some(last) {
      every i in done..ways.size {
        is_closed_between(ways[i].minute, last.minute, end, step, channel, openings)
      }
    }

    cost = way.cost_with(channel)
    (switches, trips) = (u32(cost.0), u32(cost.1))
    if edit found.last() is some(last) {
      if last.cost() <= cost { continue }

      // They'd both catch the same opening.
      if end.leaves_as_much(way.minute, last.minute) {
        (last.switches, last.trips) = (switches, trips)
        continue
      }
    }

    minute = match end {
      :head => openings.first_open(step, channel, way.minute)
      :tail => openings.last_open(step, channel, way.minute)
    }

    found.push(Way { channel, minute, switches, trips })
  }

  found
}
