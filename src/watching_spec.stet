// What a watched run promises, in terms of the states that single steps lead to. None of this runs.
part of watching

// Whether the step from this state meets the stop.
spec fn meets(
  state: State,
  code: [Instruction],
  direction: Direction,
  stops: Stops,
  stop: Stop,
) -> Bool {
  if idles(state, code, direction) { return false }
  next = stepped(state, code, direction)
  match stop {
    :break_at(address) => address == next.pc and stops.breaks_at(address)
    :watched(change, address) => stops.watches(change.cell)
      and is_change(change, state, next)
      and address == address_between(state, next, direction)
  }
}

// Whether none of the first `steps` steps meets a stop.
spec fn meets_none(
  start: State,
  code: [Instruction],
  direction: Direction,
  stops: Stops,
  steps: Int,
) -> Bool {
  if steps <= 0 { return true }
  meets_none(start, code, direction, stops, steps - 1) and every stop: Stop {
    not meets(after(start, code, direction, steps - 1), code, direction, stops, stop)
  }
}

// No step before the last met a stop, and those that are listed are just the ones that the last
// met.
pub spec fn stopped_truly(
  start: State,
  code: [Instruction],
  direction: Direction,
  stops: Stops,
  steps: Int,
  met: [Stop],
) -> Bool {
  last = after(start, code, direction, steps - 1)
  meets_none(start, code, direction, stops, steps - 1) and every stop: Stop {
    met.has(stop) == (steps > 0 and meets(last, code, direction, stops, stop))
  }
}

// A run that's asked for no stops meets none, so it needn't look.
pub proof fn no_stops_are_met(
  start: State,
  code: [Instruction],
  direction: Direction,
  stops: Stops,
  steps: Int,
) {
  require stops.is_empty()
  claim stopped_truly(start, code, direction, stops, steps, [])

  if steps > 0 { no_stops_are_met(start, code, direction, stops, steps - 1) }
}

// A stretch of idle steps can be taken all at once, since it meets no stop.
proof fn idling_meets_none(
  start: State,
  code: [Instruction],
  direction: Direction,
  stops: Stops,
  taken: Int,
  idled: Int,
) {
  state = after(start, code, direction, taken)

  require taken >= 0, idled >= 0, meets_none(start, code, direction, stops, taken)
  require idled == 0 or idled <= -direction.sign * state.idle or blocked(state, code, direction)

  claim meets_none(start, code, direction, stops, taken + idled)
  claim after(start, code, direction, taken + idled)
    == State { ..state, idle: state.idle + direction.sign * idled }

  if idled > 0 {
    idling_meets_none(start, code, direction, stops, taken, idled - 1)
  }
}

// The numbers of an event's first and last steps.
spec fn span_of(event: Event) -> (Int, Int) {
  match event {
    :step(number, _) => (number, number)
    :idling(first, last, _, _) => (first, last)
  }
}

// Whether the events so far end with this step.
spec fn has_told(steps: Int) -> Bool {
  if tell called {
    last tell(event, _) returned _ and span_of(event).1 == steps
  } else {
    steps == 0
  }
}

spec fn happens(event: Event, start: State, code: [Instruction], direction: Direction) -> Bool {
  state = after(start, code, direction, span_of(event).0 - 1)
  match event {
    :step(_, step) => not idles(state, code, direction)
      and is_record_of(step, state, stepped(state, code, direction), direction)
    :idling(first, last, before, idle) => first <= last
      and before == state.idle
      and idle - before == direction.sign * (last - first + 1)
      and after(start, code, direction, last) == State { ..state, idle }
  }
}

pub spec fn went_far_enough(
  start: Machine,
  end: Machine,
  code: [Instruction],
  direction: Direction,
  steps: Steps?,
  progress: Progress,
) -> Bool {
  has_met = not progress.met.is_empty()
  if steps is some(count) {
    return progress.steps == count or (has_met and progress.steps < count)
  }

  is_halted = end.is_blocked(code, direction) and direction.sign * end.idle >= 0
  (has_met or is_halted or progress.steps == max_steps)
    and direction.sign * end.idle <= max(direction.sign * start.idle, 0)
}
