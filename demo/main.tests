import system { FakeEnv, FakeLog, FakeStdout }

fn run_demo(arguments: List<Text>) -> (u8, Text) {
  var stdout = FakeStdout.new()
  code = with Console = edit stdout, Log = FakeLog.new(), Env = FakeEnv { arguments } { main() }
  (code, stdout.out.utf8_lossy())
}

test "the picture has a bead and a shadow for each pump step" {
  // A hyphen is 86 steps long, which at this flow calls for 21.5.
  (code, svg) = run_demo(["-"])
  expect code == 0 and svg.starts_with("<svg ") and svg.ends_with("</svg>\n")
  expect svg.count("<circle") == 2 * 22
}

test "with no arguments, it ices its own greeting and reports the totals" {
  var log = FakeLog.new()
  code = with Console = FakeStdout.new(), Log = edit log, Env = FakeEnv {} { main() }
  expect code == 0 and log.lines == ["28456 axis steps and 3046 pump steps, in 16.8 s"]
}

test "a greeting that can't be written prints nothing" { expect run_demo(["Zoë"]) == (1, "") }

test "the gantry ices the whole font without a fault" {
  var controller = Controller(), gantry = Gantry(machine, home)
  line = each("ABCDEFGHIJKLMNOPQRSTUVWXYZ", "abcdefghijklmnopqrstuvwxyz", "0123456789 !?.,'-&♥")
  bakery.ice(edit controller, edit gantry, line, _ => {})
  expect gantry.pump_steps > 1000 and (gantry.x, gantry.y) == (home.x, home.y)
}
