// A nozzle that follows the pulses as fast as the limits allow, and never gets ahead of them.
//
// Rounding can put a pulse a tick early, but it never adds up. So if the follower falls more than a
// tick behind, the pulses broke a limit, even though each of them might pass by itself.

import ../gantry { Problem }
import ./hop { Hop }

// It keeps at least this many pulses in hand, to see what it has to brake for. If it brakes too
// late for something further off, that can only make it more lenient.
const lookahead = 256

// `exit` is the highest squared speed at the hop's end.
data Leg { hop: Hop, wait: u32, exit: F64 = F64.infinity() }

pub type Follower {
  ahead: List<Leg> = [],
  squared_speed: F64 = 0.0,
  lag: F64 = 0.0,  // In ticks.
}

pub fn Follower.new() -> Follower { Follower {} }

// Adds a pulse, whose hop can't have begun faster than `entry` steps per tick.
pub inline fn Follower.add(edit self, hop: Hop, wait: u32, entry: F64) -> Problem? {
  if edit @ahead.last() is some(last) { last.exit = entry * entry }
  @ahead.push(Leg { hop, wait })
  if @ahead.size < 2 * lookahead { none } else { @follow(lookahead) }
}

// Follows the pulses to rest at the latest. Those after a stop may be rounded afresh.
pub fn Follower.stop(edit self) -> Problem? {
  if edit @ahead.last() is some(last) { last.exit = 0.0 }
  problem = @follow(@ahead.size)
  @lag = 0.0
  problem
}

fn Follower.follow(edit self, count: Size) -> Problem? {
  var can_brake_from = F64.infinity()
  for edit leg in reverse @ahead {
    if can_brake_from < leg.exit { leg.exit = can_brake_from }
    can_brake_from = leg.exit + leg.hop.gain()
  }

  var entry = min(@squared_speed, can_brake_from)
  for leg in @ahead[..count] {
    exit = min(leg.exit, entry + leg.hop.gain())
    @lag = max(0.0, @lag + leg.hop.least_ticks(entry.sqrt(), exit.sqrt()) - F64(leg.wait))
    if @lag > 1.0 { return :too_abrupt }
    entry = exit
  }

  @squared_speed = entry
  @ahead.remove_range(0, count)
  none
}
