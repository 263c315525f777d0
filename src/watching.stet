// A run that's taken one step at a time, so that it can be watched. It keeps nothing from one step
// to the next but the machine. A run that isn't watched has a faster loop, in machine.stet.
import ./changes { Step }
import ./instructions { Instruction }
import ./machine { Direction, Idle, IdleOverflow, Machine, Steps, max_steps }

// Steps are numbered from 1.
pub type Event =
  | step(number: Steps, Step)
  | idling(first: Steps, last: Steps, before: Idle, after: Idle)

// Takes exactly this many steps, or with none goes as far as it can, and returns how many it took.
pub fn follow<E>(
  edit machine: Machine,
  code: [Instruction],
  direction: Direction,
  steps: Steps?,
  visit: fn(Event) fails E,
) -> Steps fails E | IdleOverflow {
  proved require machine.is_consistent(code)

  if steps is some(count) and machine.would_overflow(direction, count) { fail IdleOverflow {} }

  limit = steps else max_steps
  var taken: Steps = 0
  while taken < limit {
    if machine.idle == 0 and not machine.is_blocked(code, direction) {
      step = changes.take_step(edit machine, code, direction)
      taken += 1
      visit(:step(taken, step))
    } else {
      before = machine.idle
      idled = machine.idle_for(code, direction, limit - taken, may_wait: steps is not none)
      if idled == 0 { break }
      visit(:idling(taken + 1, taken + idled, before, machine.idle))
      taken += idled
    }
  }

  taken
}
