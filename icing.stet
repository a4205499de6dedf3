// Plans the motion of an icing gantry: straight moves go in, and timed step pulses come out.
//
// Every distance is in motor steps, which are taken to be the same size on both axes.

pub module

// These two limits keep the planner's arithmetic inside 64 bits, and a pulse's wait inside 32.
pub const max_coordinate = 1_000_000_000
pub const max_rate = 1_000_000_000

pub type Coordinate = Int where -max_coordinate <= it <= max_coordinate

// Steps or ticks per second, or steps per second per second.
pub type Rate = Int where 1 <= it <= max_rate

// Pump steps for each step of distance. A pulse can step the pump only once, and a diagonal one
// covers 1.414 steps, which sets the limit.
pub type Flow = F64 where 0.0 <= it <= 0.7

pub data Machine {
  ticks_per_second: Rate,
  max_speed: Rate,
  acceleration: Rate,

  // The sudden change of velocity that the motors can take at a corner, in steps per second.
  corner_kick: Rate,
} where 2 * max_speed <= ticks_per_second  // A step pin needs a tick high and a tick low.

pub data Point { x: Coordinate, y: Coordinate }

// Wait this many ticks from the pulse before, and then step these motors together. x and y are
// each -1, 0 or 1.
pub data Pulse { wait: u32 = 0, x: i8 = 0, y: i8 = 0, pump: Bool = false }
