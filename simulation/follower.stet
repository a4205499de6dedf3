// A nozzle that follows the pulses as fast as the limits allow, and never gets ahead of them.
//
// Rounding can put a pulse a tick early, but it never adds up. So if the pulses lead the follower
// by more than a tick, they broke a limit, even though each of them might pass by itself.

import ../gantry { Problem }
import ./hop { Hop }

// It stays at least this many pulses behind the latest, to see what it has to brake for. If it
// brakes too late for something further off, that can only make it more lenient.
const horizon = 256

// `exit` is the highest squared speed at the hop's end.
data TimedHop { hop: Hop, wait: u32, exit: F64 = F64.infinity() }

pub type Follower {
  unfollowed: List<TimedHop> = [],
  squared_speed: F64 = 0.0,
  lead: F64 = 0.0,  // By how many ticks this stretch's pulses are ahead of the follower.
}

pub fn Follower.new() -> Follower { Follower {} }

// Adds a pulse, whose hop can't have begun faster than `entry` steps per tick.
pub inline fn Follower.add(edit self, hop: Hop, wait: u32, entry: F64) -> Problem? {
  if edit @unfollowed.last() is some(last) { last.exit = entry * entry }
  @unfollowed.push(TimedHop { hop, wait })
  if @unfollowed.size < 2 * horizon { none } else { @follow(horizon) }
}

// Follows the pulses to rest at the latest. Those after a stop may be rounded afresh.
pub fn Follower.end_stretch(edit self) -> Problem? {
  if edit @unfollowed.last() is some(last) { last.exit = 0.0 }
  problem = @follow(@unfollowed.size)
  @lead = 0.0
  problem
}

fn Follower.follow(edit self, count: Size) -> Problem? {
  var can_brake_from = F64.infinity()
  for edit timed in reverse @unfollowed {
    if can_brake_from < timed.exit { timed.exit = can_brake_from }
    can_brake_from = timed.exit + timed.hop.gain()
  }

  var entry = min(@squared_speed, can_brake_from)
  for timed in @unfollowed[..count] {
    exit = min(timed.exit, entry + timed.hop.gain())
    @lead = max(0.0, @lead + timed.hop.least_ticks(entry.sqrt(), exit.sqrt()) - F64(timed.wait))
    if @lead > 1.0 { return :too_abrupt }
    entry = exit
  }

  @squared_speed = entry
  @unfollowed.remove_range(0, count)
  none
}
