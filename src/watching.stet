// A run that's taken one step at a time, so that it can be watched. It keeps nothing from one step
// to the next but the machine. A run that isn't watched has a faster loop, in machine.stet.
part watching_spec

import ./changes { Step, address_between, is_change, is_record_of }
import ./instructions { Instruction }
import ./machine { Direction, Idle, IdleOverflow, Machine, State, Steps, max_steps }
import ./machine { after, blocked, idles, run_stays_valid, stepped }
import ./stops { Stop, Stops }

// Steps are numbered from 1.
pub type Event =
  | step(number: Steps, Step)
  | idling(first: Steps, last: Steps, before: Idle, after: Idle)

// How many steps a run took, and the stops that the last one met.
pub data Progress { steps: Steps, met: List<Stop> = [] }

// Takes exactly this many steps, or with none goes as far as it can, unless it meets a stop first.
pub fn follow<E>(
  edit machine: Machine,
  code: [Instruction],
  direction: Direction,
  steps: Steps?,
  stops: Stops,
  visit: fn(Event) fails E,
) -> Progress fails E | IdleOverflow {
  proved require machine.is_valid(code)
  spec start = (old machine).state()
  spec overflows = steps is some(count) and direction.sign * start.idle + count > max_steps
  claim (fails IdleOverflow) == overflows
  claim fails == (overflows or tell failed _)
  claim if succeeds {
    machine.is_valid(code)
      and machine.state() == after(start, code, direction, result.steps)
      and stopped_truly(start, code, direction, stops, result.steps, result.met)
  }

  // Unless it meets a stop, it goes as far as a run that isn't watched.
  claim if succeeds {
    went_far_enough(old machine, machine, code, direction, steps, result)
  }

  // The events are true, and they cover every step once, in order.
  claim before tell(event, _) {
    not overflows and happens(event, start, code, direction) and has_told(span_of(event).0 - 1)
  }

  claim if succeeds { has_told(result.steps) }

  if steps is some(count) and machine.would_overflow(direction, count) { fail IdleOverflow {} }

  limit = steps else max_steps
  var taken: Steps = 0
  while taken < limit {
    invariant taken <= limit and machine.state() == after(start, code, direction, taken)

    // No stop has been passed.
    invariant meets_none(start, code, direction, stops, taken)

    // The steps that are left can't take `idle` too far.
    invariant if steps is none {
      direction.sign * machine.idle <= max(direction.sign * start.idle, 0)
    } else {
      direction.sign * machine.idle + (limit - taken) <= max_steps
    }

    invariant has_told(taken) and tell never failed

    proof run_stays_valid(start, code, direction, taken)
    if machine.idle == 0 and not machine.is_blocked(code, direction) {
      step = changes.take_step(edit machine, code, direction)
      taken += 1
      tell(:step(taken, step), visit)
      met = stops.met_by(step, machine.pc)
      proof run_stays_valid(start, code, direction, taken)
      if not met.is_empty() { return Progress { steps: taken, met } }
    } else {
      before = machine.idle
      idled = machine.idle_for(code, direction, limit - taken, may_wait: steps is not none)
      if idled == 0 { break }
      proof idling_meets_none(start, code, direction, stops, taken, idled)
      tell(:idling(taken + 1, taken + idled, before, machine.idle), visit)
      taken += idled
    }
  }

  proof run_stays_valid(start, code, direction, taken)
  Progress { steps: taken }
}

// Claims can't name the calls of a closure, so they name this.
fn tell<E>(event: Event, visit: fn(Event) fails E) { visit(event) }
