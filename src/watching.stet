// A run that's taken one step at a time, so that it can be watched. It keeps nothing from one step
// to the next but the machine. A run that isn't watched has a faster loop, in machine.stet.
import ./changes { Step }
import ./instructions { Instruction }
import ./machine { Direction, Idle, IdleOverflow, Machine, Steps, max_steps }
import ./stops { Stop, Stops }

// Steps are numbered from 1.
pub type Event =
  | step(number: Steps, Step)
  | idling(first: Steps, last: Steps, before: Idle, after: Idle)

// How many steps a run took, and the stops that the last one met.
pub data Progress { steps: Steps, met: List<Stop> = [] }

// Takes exactly this many steps, or with none goes as far as it can, unless it meets a stop first.
pub fn follow<E>(
  edit machine: Machine,
  code: [Instruction],
  direction: Direction,
  steps: Steps?,
  stops: Stops,
  visit: fn(Event) fails E,
) -> Progress fails E | IdleOverflow {
  proved require machine.is_consistent(code)

  if steps is some(count) and machine.would_overflow(direction, count) { fail IdleOverflow {} }

  limit = steps else max_steps
  var taken: Steps = 0
  while taken < limit {
    if machine.idle == 0 and not machine.is_blocked(code, direction) {
      step = changes.take_step(edit machine, code, direction)
      taken += 1
      visit(:step(taken, step))
      met = stops.met_by(step, machine.pc)
      if not met.is_empty() { return Progress { steps: taken, met } }
    } else {
      before = machine.idle
      idled = machine.idle_for(code, direction, limit - taken, may_wait: steps is not none)
      if idled == 0 { break }
      visit(:idling(taken + 1, taken + idled, before, machine.idle))
      taken += idled
    }
  }

  Progress { steps: taken }
}
