// A simulated gantry, which is told what moves were asked for and checks the pulses that it gets.
//
// It shares no code with the planner, and sees nothing of the plan. So it can also check pulses
// that have been through your own controller.

pub module

import ./icing { Machine, Move, Point, Pulse }
import ./simulation/speedometer { Speedometer }

pub table Problem   | explanation: Str {
  unordered         | "it got a pulse with no move to make"
  off_line          | "it strayed from its line"
  stopped_short     | "it stopped before the end of its moves"
  wrong_icing       | "the icing didn't match the distance"
  too_fast          | "it went over its speed limit"
  too_abrupt        | "it changed speed too quickly"
  cornered_too_fast | "it took a corner too fast"
  not_at_rest       | "it started or stopped with a jolt"
  moved_while_held  | "it set off again without being resumed"
  wrong_stop        | "it couldn't stop where a cancel said it would"
  wrong_take_back   | "more moves were taken back than had yet to begin"
  ignored_pause     | "it didn't stop for a pause"
}

// `pulse` is how many pulses the gantry had got, including the one that showed the problem.
pub data Fault { problem: Problem, pulse: Int }

Fault is Shown {
  fn text(self) -> Text {
    "the gantry failed at pulse {@pulse}: {@problem.explanation}"
  }
}

// A move that was ordered, and goes somewhere.
data Order {
  from: Point,
  move: Move,
  dx: Int,
  dy: Int,
  length: F64,
  starts_stroke: Bool,
  pulses_dropped: Int = 0,  // From its end, by a cancel.
  stop: Point? = none,      // Where it has to end at rest, since what followed it was dropped.
}

fn Order.pulses(self) -> Int { max(@dx.abs(), @dy.abs()) }

fn Order.pulses_kept(self) -> Int { @pulses() - @pulses_dropped }

// A pause has the number of the last pulse that it allows. A gantry is held once it has come to
// rest in one.
type Mode = running | paused(Int) | held

// After a Fault, a gantry has lost its place, and you need a new one.
pub type Gantry {
  machine: Machine,
  orders: Deque<Order> = Deque(),
  last_ordered: Move,
  last_finished: Order? = none,
  mode: Mode = :running,
  speedometer: Speedometer,
  pulses_done: Int = 0,   // Of the first order.
  icing_owed: F64 = 0.0,  // To this stroke, in pump steps.

  pub readonly x: Int,
  pub readonly y: Int,
  pub readonly ticks: Int = 0,
  pub readonly pulses: Int = 0,
  pub readonly axis_steps: Int = 0,
  pub readonly pump_steps: Int = 0,
}

pub fn Gantry.new(machine: Machine, start: Point = Point { x: 0, y: 0 }) -> Gantry {
  speedometer = Speedometer(machine)
  Gantry { machine, last_ordered: Move { to: start }, speedometer, x: start.x, y: start.y }
}

// Tells the gantry of a move, which has to be before any of that move's pulses.
pub fn Gantry.order(edit self, move: Move) {
  from = @last_ordered.to
  if move.to == from {
    if move.flow == 0.0 { @last_ordered = move }
    return
  }

  dx = move.to.x - from.x
  dy = move.to.y - from.y
  starts_stroke = @last_ordered.flow == 0.0
  @orders.push_back(Order { from, move, dx, dy, length: F64(dx).hypot(F64(dy)), starts_stroke })
  @last_ordered = move
}

pub fn Gantry.run(edit self, pulses: [Pulse]) fails Fault {
  for pulse in pulses {
    @pulses += 1
    @ticks += pulse.wait
    if @mode is :held { fail @fault(:moved_while_held) }
    if @mode is :paused(last) and @pulses > last { fail @fault(:ignored_pause) }
    order = @orders.first() else fail @fault(:unordered)
    if @pulses_done == 0 { @begin(order) }
    @pulses_done += 1

    stride = order.length / F64(order.pulses())
    @step_axes(order, pulse)
    @step_pump(order.move.flow * stride, pulse)
    speed_limit = F64(min(order.move.speed, @machine.max_speed))
    @check(@speedometer.record(pulse.wait, stride, speed_limit))
    if @pulses_done == order.pulses_kept() {
      if order.stop is some(stop) { @check_stop(stop) }
      @last_finished = @orders.pop_front()
      @pulses_done = 0
    }
  }
}

// Tells the gantry that the pulses have run out. More moves may follow.
pub fn Gantry.rest(edit self) fails Fault {
  if @mode is :running and not @orders.is_empty() { fail @fault(:stopped_short) }
  @check(@speedometer.end_stretch_at_rest())
  if @mode is :paused(_) { @mode = :held }
}

// Tells the gantry of a pause, in which the pulses may run out before its moves do.
//
// `in_hand` is how many pulses were handed out that it hasn't yet been given. After those, it
// accepts as many as a stop from the machine's top speed takes. A second pause changes nothing.
pub fn Gantry.pause(edit self, in_hand: Size = 0) {
  braking = @machine.max_speed.pow(2).ceil_div(2 * @machine.acceleration)
  if @mode is :running { @mode = :paused(@pulses + in_hand + braking) }
}

// Tells the gantry that a pause is over.
pub fn Gantry.resume(edit self) { @mode = :running }

// Tells the gantry of a cancel, with the planner's new destination and the count of moves that it
// reported. A path can pass a point twice, so it takes both to place the stop. Tell it before you
// order any later move. It needn't have run all the pulses that were handed out.
pub fn Gantry.cancel(edit self, stop: Point, dropped: Size) fails Fault {
  if dropped > @orders.size { fail @fault(:wrong_stop) }
  for _ in 1..dropped { @orders.pop_back() }
  if dropped > 0 { @cut_last_order(stop) }
  @end_orders_at(stop)
  @mode = :running
}

// Tells the gantry how many moves the planner said were taken back. Tell it before you order any
// later move. It needn't have run all the pulses that were handed out.
pub fn Gantry.take_back(edit self, taken: Size) fails Fault {
  if taken == 0 { return }
  if taken > @orders.size - Int(@pulses_done > 0) { fail @fault(:wrong_take_back) }
  stop = @orders[@orders.size - taken].from
  for _ in 0..taken { @orders.pop_back() }
  @end_orders_at(stop)
}

// Expects the orders to end at rest at the stop, and any later one to start a stroke from there.
fn Gantry.end_orders_at(edit self, stop: Point) fails Fault {
  if edit @orders.last() is some(last) { last.stop = stop } else { @check_stop(stop) }
  @last_ordered = Move { to: stop }
}

// Ends the last order at the stop, or drops it if that leaves it no pulses to come.
fn Gantry.cut_last_order(edit self, stop: Point) fails Fault {
  order = @orders.pop_back() else fail @fault(:wrong_stop)
  done = if @orders.is_empty() { @pulses_done } else { 0 }
  kept = max((stop.x - order.from.x).abs(), (stop.y - order.from.y).abs())
  if kept < done or kept >= order.pulses_kept() { fail @fault(:wrong_stop) }

  if kept > done {
    @orders.push_back(Order { ..order, pulses_dropped: order.pulses() - kept })
  } else if @orders.is_empty() {
    @pulses_done = 0
  }
}

fn Gantry.check_stop(edit self, stop: Point) fails Fault {
  if (@x, @y) != (stop.x, stop.y) { fail @fault(:wrong_stop) }
  @check(@speedometer.end_stretch_at_rest())
}

fn Gantry.begin(edit self, order: Order) fails Fault {
  if order.starts_stroke { @icing_owed = 0.0 }
  before = @last_finished else return
  @check(@speedometer.check_corner(corner_speed(before, order, @machine)))
}

// The cornering rule as README.md gives it, worked out from the angle.
fn corner_speed(before: Order, after: Order, machine: Machine) -> F64 {
  cross = before.dx * after.dy - before.dy * after.dx
  dot = before.dx * after.dx + before.dy * after.dy
  turn = 2.0 * (F64(cross).atan2(F64(dot)).abs() / 2.0).sin()
  sharpness = max(turn, (after.move.flow - before.move.flow).abs())

  for_kick = F64(machine.corner_kick) / sharpness
  for_curve = (F64(machine.acceleration) * min(before.length, after.length) / sharpness).sqrt()
  min(for_kick, for_curve)
}

// Each pulse is an equal part of its move. At the last, to be within a step is to be exact.
fn Gantry.step_axes(edit self, order: Order, pulse: Pulse) fails Fault {
  if not is_toward(pulse.x, order.dx) or not is_toward(pulse.y, order.dy) { fail @fault(:off_line) }
  @x += pulse.x
  @y += pulse.y
  @axis_steps += Int(pulse.x != 0) + Int(pulse.y != 0)

  parts = order.pulses()
  error_x = (@x - order.from.x) * parts - order.dx * @pulses_done
  error_y = (@y - order.from.y) * parts - order.dy * @pulses_done
  if error_x.abs() >= parts or error_y.abs() >= parts { fail @fault(:off_line) }
}

fn is_toward(step: i8, distance: Int) -> Bool { step == 0 or step == distance.sign() }

fn Gantry.step_pump(edit self, called_for: F64, pulse: Pulse) fails Fault {
  @pump_steps += Int(pulse.pump)
  @icing_owed += called_for - F64(Int(pulse.pump))
  if @icing_owed.abs() > 1.0 or (pulse.pump and called_for == 0.0) { fail @fault(:wrong_icing) }
}

fn Gantry.check(self, problem: Problem?) fails Fault {
  if problem is some(found) { fail @fault(found) }
}

fn Gantry.fault(self, problem: Problem) -> Fault { Fault { problem, pulse: @pulses } }
