// Plans the motion of an icing gantry: straight moves go in, and timed step pulses come out.
//
// Every distance is in motor steps, which are taken to be the same size on both axes.

pub module

// A panic in the planner would stop a moving gantry dead.
must not panic

import cpu/simd512
import ./core/inbox { Inbox }
import ./core/leg { Leg }
import ./core/line { whole_step }
import ./core/lookahead { Lookahead }
import ./core/plans
import ./core/ramp { SpeedSquared }
import ./core/segment { Segment }
import ./core/timing { Timing }
import ./core/writer { Writer }

// How many moves a Planner holds, counting the one that's under way.
pub const queue_capacity = lookahead.capacity

// These two limits keep the planner's arithmetic inside 64 bits, and a pulse's wait inside 32.
pub const max_coordinate = 1_000_000_000
pub const max_rate = 1_000_000_000

pub type Coordinate = Int where -max_coordinate <= it <= max_coordinate

// Steps or ticks per second, or steps per second per second.
pub type Rate = Int where 1 <= it <= max_rate

// Pump steps for each step of distance. A pulse can step the pump only once, and a diagonal one
// covers 1.414 steps, which sets the limit.
pub type Flow = F64 where 0.0 <= it <= 0.7

pub data Machine {
  ticks_per_second: Rate,
  max_speed: Rate,
  acceleration: Rate,

  // The sudden change of velocity that the motors can take at a corner, in steps per second.
  corner_kick: Rate,
} where 2 * max_speed <= ticks_per_second  // A step pin needs a tick high and a tick low.

pub data Point { x: Coordinate, y: Coordinate }

// A straight move from wherever the last one ended. With no flow, it only travels. It goes no
// faster than `speed` or the machine's max_speed, whichever is lower.
pub data Move { to: Point, flow: Flow = 0.0, speed: Rate = max_rate }

// Wait this many ticks from the pulse before, and then step these motors together. x and y are
// each -1, 0 or 1.
pub data Pulse { wait: u32 = 0, x: i8 = 0, y: i8 = 0, pump: Bool = false }

pub data QueueFull {}

QueueFull is Shown {
  fn text(self) -> Text { "the planner already holds {queue_capacity} moves" }
}

pub type Planner {
  machine: Machine,
  pub readonly destination: Point,  // Where the queued path ends.
  is_in_stroke: Bool = false,
  is_paused: Bool = false,
  inbox: Inbox = Inbox(),
  queue: Lookahead = Lookahead(),
  writer: Writer = Writer(),

  // What's left of each move, whether it's in the queue or still in the inbox.
  plan: ProofOnly<List<Leg>> = proof_only([]),

  // The last move that went anywhere, which the next one's corner is measured from.
  latest: ProofOnly<Segment> = proof_only(segment.before_any()),
}
  claim @plan.size == @queue.size() + @inbox.size <= queue_capacity
  claim @queue.starts(@plan)
  claim every leg in @plan { plans.is_in_range(leg, @machine) }
  claim every at in 1..@plan.size { @plan[at].is_untouched() }
  claim every at in 0..@inbox.size {
    @plan[@queue.size() + at].is_same_move(@inbox.leg(at, @queue.last_cruise(), @machine))
  }
  claim identical(@inbox.course_before(@inbox.size), @latest.course())
  claim @ends_in_stop() or @plan[@plan.size - 1].ramp.cruise == @latest.cruise(@machine)
  claim plans.is_on_bed(
    @plan,
    @destination.x - plans.offset(@plan).0,
    @destination.y - plans.offset(@plan).1,
  )

// Where the pulses that have been handed out lead to, which is the destination less what's left of
// each move. The claims below say that it moves with those pulses and nothing else, and so they
// end at the destination.
pub spec fn Planner.position(self) -> (Int, Int) {
  claim if @is_idle() { result == (@destination.x, @destination.y) }

  (@destination.x - @plan.sum(leg => leg.x_left()), @destination.y - @plan.sum(leg => leg.y_left()))
}

// How far the pump is behind what the stroke has called for so far, in fractions of a step.
spec fn Planner.icing_owed(self) -> Int {
  claim 2 * result.abs() <= whole_step

  @writer.pump.owed()
}

// The squared speed after the latest pulse.
spec fn Planner.speed(self) -> SpeedSquared {
  claim if @is_idle() { result == 0 }

  @queue.speed()
}

// What's left of the moves as far as the first pulse where the nozzle can be at rest.
spec fn Planner.until_stop(self) -> [Leg] {
  claim plans.is_start_of(result, @plan) and plans.is_just_enough(result, @speed())

  proof @queue.can_stop(@plan)
  proof plans.stop_is_first(@plan, @speed())

  plans.until_stop(@plan, @speed())
}

// The job that the next pulses are timed for, which a pause ends at the stop.
spec fn Planner.job(self) -> [Leg] {
  if @is_paused { @until_stop() } else { @plan }
}

// Whether the next move has to start from rest, as it follows no other, a cancel or a take-back.
spec fn Planner.ends_in_stop(self) -> Bool {
  @plan.size == 0 or (@queue.is_cut and @inbox.size == 0)
}

// The steps that come next.
spec fn Planner.stretch(self) -> line.Stretch {
  require @plan.size > 0

  @plan[0].line.stretch(@plan[0].line.pulses - @plan[0].ramp.pulses, @writer.pump)
}

// Returns a planner for a gantry that's at rest at `start`.
pub fn Planner.new(machine: Machine, start: Point = Point { x: 0, y: 0 }) -> Planner {
  claim result.is_idle() and result.destination == start and result.machine == machine
  claim not result.is_in_stroke and not result.is_paused

  Planner { machine, destination: start }
}

pub fn Planner.is_full(self) -> Bool {
  claim result == (@plan.size == queue_capacity)

  @queue.size() + @inbox.size == queue_capacity
}

// Whether every pulse has been handed out. Once those are sent, the gantry is at rest at
// `destination`.
pub fn Planner.is_idle(self) -> Bool {
  claim result == (@plan.size == 0)

  @queue.size() + @inbox.size == 0
}

// Whether the planner is paused, and every braking pulse has been handed out. Once those are sent,
// the gantry is at rest at `point_reached`.
pub fn Planner.is_held(self) -> Bool {
  claim result == (@is_paused and @speed() == 0)

  @is_paused and @queue.is_at_rest()
}

// How many queued moves still have pulses to hand out.
pub fn Planner.unfinished_moves(self) -> Size {
  claim result == @plan.size

  @queue.size() + @inbox.size
}

// Where the gantry will be once it has been sent all the pulses that were handed out.
pub fn Planner.point_reached(self) -> Point {
  claim (result.x, result.y) == @position()
  claim never panics
  claim never allocates
  claim terminates

  queued = @queue.offset_left(@plan)
  waiting = @inbox.offset(proof_only(@plan[@queue.size()..]))
  Point { x: @destination.x - queued.0 - waiting.0, y: @destination.y - queued.1 - waiting.1 }
}

// Queues a move, which speeds up the earlier ones that no longer have to stop.
pub fn Planner.push(edit self, move: Move) fails QueueFull {
  claim fails == (old self).is_full()
  claim if succeeds { @destination == move.to } else { identical(self, old self) }
  claim @position() == (old self).position() and @speed() == (old self).speed()

  // A move that goes somewhere joins the plan, with the caps that it and the machine call for.
  spec is_queued = not (old self).is_full() and move.to != old @destination
  spec ahead = old @plan.size
  claim if is_queued {
    identical(@latest, Segment(old @destination, move, not (old @is_in_stroke and move.flow > 0.0)))
      and @plan.size == ahead + 1
      and identical(@plan[..ahead], old @plan)
      and @latest.has_line(@plan[ahead])
      and @latest.has_caps(@plan[ahead], @machine)
      and @latest.has_icing(@plan[ahead])
      and if (old self).ends_in_stop() {
        @plan[ahead].limit == 0
      } else {
        @latest.has_corner(@plan[ahead].limit, old @latest, @machine)
      }
  } else {
    identical(@plan, old @plan) and identical(@latest, old @latest)
  }

  // No move shifts the stop.
  claim identical(@until_stop(), (old self).until_stop())

  // Any move with the pump off ends a stroke, even one that goes nowhere.
  claim if succeeds {
    @is_in_stroke == (move.flow > 0.0 and (is_queued or old @is_in_stroke))
  }

  claim @machine == old @machine and identical(@writer, old @writer)
  claim @is_paused == old @is_paused
    and @ends_in_stop() == ((old self).ends_in_stop() and not is_queued)
  claim never panics
  claim never allocates
  claim terminates

  if @is_full() { fail QueueFull {} }
  is_iced = move.flow > 0.0
  @is_in_stroke = @is_in_stroke & is_iced
  if move.to == @destination { return }

  @inbox.push(@destination, move, starts_stroke: not @is_in_stroke)
  spec added = @inbox.segment(@inbox.size - 1)
  spec cruise_before = if (old self).ends_in_stop() { 0 } else { @latest.cruise(@machine) }
  proof added.leg_is_right(@latest, cruise_before, @machine)
  spec leg = added.leg(@latest.course(), cruise_before, @machine)
  proof plans.push_stays_on_bed(@plan, (old self).position().0, (old self).position().1, leg)
  proof @queue.can_stop(@plan)
  proof plans.push_keeps_stop(@plan, @queue.speed(), leg)
  @plan = proof_only(@plan + [leg])
  @latest = proof_only(added)
  @destination = move.to
  @is_in_stroke = is_iced
}

// Brakes along the queued path, to the first pulse where the nozzle can be at rest. `fill` gives
// the pulses up to there and no more, and the queue keeps its moves.
pub fn Planner.pause(edit self) {
  claim identical(self, Planner { ..old self, is_paused: true })
  claim never panics
  claim never allocates
  claim terminates

  @is_paused = true
}

// Ends a pause. The nozzle goes on from its present speed, even if it's still braking.
pub fn Planner.resume(edit self) {
  claim identical(self, Planner { ..old self, is_paused: false })
  claim never panics
  claim never allocates
  claim terminates

  @is_paused = false
}

// Stops as for a pause, and drops all of the path beyond the stop, which becomes the destination.
// Returns how many queued moves will now never be finished, counting one that's cut short.
//
// It ends any pause. Moves that are pushed afterward start from rest, in a new stroke.
pub fn Planner.cancel(edit self) -> Size {
  claim identical(@plan, (old self).until_stop())
  claim result == old @plan.size - plans.moves_finished(@plan, old @plan)
  claim @position() == (old self).position() and @speed() == (old self).speed()
  claim @ends_in_stop() and not @is_in_stroke and not @is_paused
  claim @machine == old @machine and identical(@writer, old @writer)
  claim never panics
  claim never allocates
  claim terminates

  // The queue can always stop by itself, so the moves in the inbox are all beyond the stop.
  here = @point_reached()
  proof plans.stop_is_on_bed(@plan, here.x, here.y, @speed())
  dropped = @queue.cut_at_stop(@plan) + @inbox.size
  @inbox = Inbox()
  @plan = proof_only((old self).until_stop())
  @latest = proof_only(segment.before_any())
  end_path(edit @destination, edit @is_in_stroke, here, @queue.offset_left(@plan))
  @is_paused = false
  dropped
}

// Takes back as many as `count` of the latest moves, and returns how many. A move stays if it has
// begun, or if the nozzle needs any of it to brake.
//
// If any are taken back, moves that are pushed afterward start from rest, in a new stroke.
pub fn Planner.take_back(edit self, count: Int) -> Size {
  require count >= 0
  spec has_begun = old @plan.size > 0 and not (old @plan)[0].is_untouched()
  claim result == min(count, old @plan.size - max((old self).until_stop().size, Int(has_begun)))

  // The moves that go have made no pulse, and the others are left just as they were.
  claim @plan.size == old @plan.size - result and identical(@plan, (old @plan)[..@plan.size])
  claim every at in @plan.size..old @plan.size { (old @plan)[at].is_untouched() }
  claim @position() == (old self).position() and @speed() == (old self).speed()

  // The nozzle can still stop, and a pause stops where it would have.
  claim identical(@until_stop(), (old self).until_stop()) and @is_paused == old @is_paused

  claim if result == 0 { identical(self, old self) } else { @ends_in_stop() and not @is_in_stroke }
  claim @machine == old @machine and identical(@writer, old @writer)
  claim never panics
  claim never allocates
  claim terminates

  taken = min(count, @unfinished_moves() - @queue.committed_moves(@plan))
  if taken == 0 { return 0 }

  // Only the queue can mark a move as ending at rest, so the inbox's moves go there first.
  here = @point_reached()
  if @inbox.size > 0 { @inbox.empty_into(edit @queue, @machine) }
  kept = @queue.size() - taken
  proof @queue.can_stop(@plan)
  proof plans.take_back_keeps_stop(@plan, @queue.speed(), kept)
  proof plans.start_is_on_bed(@plan, here.x, here.y, kept)
  @queue.truncate(kept, @plan)
  @plan = proof_only(@plan[..kept])
  end_path(edit @destination, edit @is_in_stroke, here, @queue.offset_left(@plan))
  taken
}

// Once moves have been dropped, the path ends at the offset that's `left` from `here`, and so does
// the stroke. This can't be a method, since the planner's claims don't hold again until it's done.
inline fn end_path(
  edit destination: Point,
  edit is_in_stroke: Bool,
  here: Point,
  left: (Int, Int),
) {
  destination = Point { x: here.x + left.0, y: here.y + left.1 }
  is_in_stroke = false
}

// Writes the next pulses at the start of the buffer, and returns how many. That's 0 only if the
// planner is idle or held.
//
// It stops at the end of a move, even if there's room for more. Otherwise a large buffer would
// drain the queue, and brake to a stop, before the caller could top it up.
pub simd fn Planner.fill(edit self, edit buffer: [Pulse]) -> Size {
  require buffer.size > 0
  claim result <= buffer.size and (result == 0) == ((old self).is_idle() or (old self).is_held())
  claim @destination == old @destination and @machine == old @machine
  claim identical(@latest, old @latest) and @is_in_stroke == old @is_in_stroke
  claim @is_paused == old @is_paused
    and @ends_in_stop() == ((old self).ends_in_stop() or @is_idle())
  claim @position().0 == (old self).position().0 + buffer[..result].sum(pulse => Int(pulse.x))
  claim @position().1 == (old self).position().1 + buffer[..result].sum(pulse => Int(pulse.y))
  claim every pulse in buffer[..result] { pulse.x.abs() <= 1 and pulse.y.abs() <= 1 }
  claim buffer[result..] == (old buffer)[result..]

  // The pulses are the front move's next ones. A pause only limits how many there are.
  claim if result > 0 {
    result == min(buffer.size, (old self).job()[0].ramp.pulses)
      and identical(@plan, plans.after(old @plan, result))
      and every at in 0..result { (old self).stretch().has_steps(at, buffer[at]) }
  }

  // They're safe, and as fast as all the job's moves allow.
  spec fastest = plans.fastest_run((old self).job(), (old self).speed(), old buffer.size)
  claim if result > 0 {
    fastest.is_safe() and @speed() == fastest.speed_after(result)
  }

  // In a pause, they bring the stop nearer and never shift it.
  claim if result > 0 and @is_paused {
    identical(@until_stop(), plans.after((old self).until_stop(), result))
  }

  // Each wait comes from those speeds. What's left of a tick is carried, so rounding never adds up.
  spec plain = Timing { run: fastest, pace: (old @plan)[0].pace, fraction: old @writer.fraction }
  claim if result > 0 { plain.has_waits(buffer[..result], @writer.fraction) }

  // However the times round, a step pin gets a tick high and a tick low.
  claim every pulse in buffer[..result] { pulse.wait >= 2 }

  // The next move is entered within the limit at its corner.
  claim if 0 < @plan.size < old @plan.size { @speed() <= @plan[0].limit }

  // What these pulses call for is pumped or still owed, and only a new stroke forgets what's owed.
  claim if result > 0 {
    buffer[..result].count(pulse => pulse.pump) * whole_step + @icing_owed()
      == result * (old @plan)[0].line.pump
        + if (old @plan)[0].is_new_stroke() { 0 } else { (old self).icing_owed() }
  }

  claim if result > 0 and (old @plan)[0].line.pump == 0 {
    buffer[..result].all(pulse => not pulse.pump)
  }

  claim if result == 0 { identical(self, old self) }
  claim never panics
  claim never allocates
  claim terminates

  simd512.enable()
  if @is_idle() or @is_held() { return 0 }
  if not @queue.is_front_firm() and @inbox.size > 0 { @inbox.empty_into(edit @queue, @machine) }

  // Each branch has a writer of its own, since sharing one slows the jobs that never pause.
  pace = @queue.leg(0).pace
  spec stretch = (old self).stretch()
  count = if @is_paused {
    proof @queue.can_stop(@plan)
    (steps, run) = @queue.take_braking_run(buffer.size, @plan)
    prove run == fastest
    proof plans.stop_is_in_range(@plan, @machine, (old self).speed())
    proof plans.run_is_bounded((old self).job(), @machine, (old self).speed(), buffer.size)
    proof plans.braking_keeps_stop(@plan, (old self).speed(), buffer.size)
    spec cut = @writer.stretch(steps, run)
    prove cut.done == stretch.done and cut.pump_phase == stretch.pump_phase
    @writer.write(steps, pace, run, edit buffer)
    run.pulses
  } else {
    @queue.settle()
    proof @queue.exit_is_fastest(@plan)
    steps = @queue.leg(0).line
    run = @queue.take_run(buffer.size)
    prove run == fastest
    proof plans.run_is_bounded(@plan, @machine, (old self).speed(), buffer.size)
    @writer.write(steps, pace, run, edit buffer)
    run.pulses
  }

  prove every at in 0..count { stretch.has_steps(at, buffer[at]) }
  prove @writer.pump.phase == stretch.pump_phase_after(count)
  proof plain.waits_add_up(buffer[..count])
  proof stretch.steps_add_up(buffer[..count])
  proof plans.pulses_add_up(@plan[0], stretch, buffer[..count])
  proof plans.pulses_stay_on_bed(@plan, (old self).position().0, (old self).position().1, count)
  @plan = proof_only(plans.after(@plan, count))
  count
}
