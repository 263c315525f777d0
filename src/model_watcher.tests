// A slow and obvious watcher to compare the real one with. It works out a trace and its stops by
// comparing whole states in the model's history.
import ./instructions { Instruction }
import ./machine { Direction }
import ./model { Model }

pub data Watching { steps: Int = 0, trace: Text = "", stops: Text = "" }

// What a watcher should see of a run along this history, from the moment `start`. Outside the
// history, the processor idles.
pub fn watch_history(
  history: [Model],
  code: [Instruction],
  direction: Direction,
  start: Int,
  limit: Int,
  places: [Int],
  cells: [Str],
) -> Watching {
  (last, undo) = (history.size - 1, if direction == :backward { "undo " } else { "" })
  var seen = Watching {}, stretch: (Int, Int)? = none
  while seen.steps < limit and seen.stops == "" {
    from = start + direction.sign * seen.steps
    to = from + direction.sign
    seen.steps += 1
    if min(from, to) < 0 or max(from, to) > last {
      // A stretch's line is written again each time that it gets longer.
      if stretch is not none {
        seen.trace.truncate(seen.trace.trim_end().find_last('#') else 0)
      }

      (first, idle) = stretch else (seen.steps, from - from.clamp(0, last))
      stretch = (first, idle)
      seen.trace.add("# steps {first}..{seen.steps}: idle={idle}->{to - to.clamp(0, last)}\n")
      continue
    }

    stretch = none
    (before, after, address) = (history[from], history[to], history[min(from, to)].pc)
    instruction = "{address} ({code[address]})"
    seen.trace.add("# step {seen.steps}: {undo}{instruction}")
    if places.has(after.pc) { seen.stops.add("# break at {after.pc} ({code[after.pc]})\n") }
    for change in before.differences(after) {
      seen.trace.add(" {change}")
      if cells.has(change.cut('=').0) { seen.stops.add("# watched {change} at {instruction}\n") }
    }

    if before.jump != after.jump { seen.trace.add(" jump={before.jump}->{after.jump}") }
    seen.trace.add("\n")
  }

  seen
}
