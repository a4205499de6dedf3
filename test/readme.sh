#!/bin/sh
# Runs README.md's two examples. They import the package in place, as `stet add` takes over a minute.
set -e
mkdir -p tmp
folder=$(mktemp -d tmp/readme.XXXXXX)
trap 'rm -r "$folder"' EXIT

# Prints the code block of this language from the section whose heading starts with this word.
block() {
  sed -n "/^## $1/,/^## /p" README.md | sed -n "/^\`\`\`$2/,/^\`\`\`\$/p" | sed '/^```/d'
}

# The greeting has to print just what the page shows.
block Ice stet | sed 's|bakery/icing|icing|' > "$folder/greeting.stet"
stet run "$folder/greeting.stet" > "$folder/printed"
test -s "$folder/printed"
block Ice text | diff - "$folder/printed"

# The loop that pauses, resumes and cancels gets an operator who follows a script.
block Pause stet | sed 's|bakery/icing|icing|' > "$folder/loop.stet"

# The queue is full at the first pause, which is resumed. The second comes at 960, takes 200 steps
# to stop, and is cancelled.
cat >> "$folder/loop.stet" <<'END'

fn main() {
  machine = icing.Machine {
    ticks_per_second: 1_000_000,
    max_speed: 4000,
    acceleration: 40_000,
    corner_kick: 400,
  }

  moves = List.filled_by(200, at => Move { to: icing.Point { x: 16 * (at + 1), y: 0 } })
  var planner = Planner(machine), polls = 0, waits = 0, x = 0
  ice(
    edit planner,
    moves,
    () => {
      polls += 1
      if polls > 1000 { panic("the loop is spinning") }
      if polls == 21 or polls == 61 { Button.pause } else { none }
    },
    () => {
      waits += 1
      if waits == 1 { Button.resume } else { Button.cancel }
    },
    pulses => { x += pulses.sum(pulse => Int(pulse.x)) },
  )

  Console.print("waited {waits} times, and ended at {x}")
}
END

stet run "$folder/loop.stet" > "$folder/report"
cat "$folder/report"
grep -qx 'stopping at (1160, 0), with 128 moves left undone' "$folder/report"
grep -qx 'waited 2 times, and ended at 1160' "$folder/report"
