// What a run promises, in terms of the machine and the text that's printed. The command runs
// none of this.
part of runs

// Where the run should start, if its state and inputs are in plain decimal.
spec fn requested_machine(program: Program, request: Request) -> Machine? {
  pc = if request.direction == :forward { 0 } else { program.code.size }
  blank = Machine { storage: Storage.new(), pc }
  loaded = if request.state is some(file) { after_loading(blank, file.text) } else { some(blank) }

  assigned_all(try loaded, as_bytes(request.inputs))
}

spec fn as_bytes(texts: [Text]) -> List<List<u8>> { texts.map(text => text.bytes) }

spec fn overflows_idle(start: Machine, request: Request) -> Bool {
  request.steps is some(count) and request.direction.sign * start.idle + count >= 1 << 63
}

// It takes the steps that were asked for. If none were, it goes on for as long as it can. Only
// meeting a stop ends it sooner.
spec fn is_run_from(start: Machine, program: Program, request: Request, outcome: Outcome) -> Bool {
  (machine, direction) = (outcome.machine, request.direction)
  if not machine.is_after(start, program.code, direction, outcome.steps) { return false }
  has_met = not outcome.met.is_empty()
  if has_met and request.breaks.is_empty() and request.watches.is_empty() { return false }
  if request.steps is some(count) {
    return outcome.steps == count or (has_met and outcome.steps < count)
  }

  (has_met or has_stopped(program, machine, direction) or outcome.steps == (1 << 63) - 1)
    and direction.sign * machine.idle <= max(direction.sign * start.idle, 0)
}

spec fn has_stopped(program: Program, machine: Machine, direction: Direction) -> Bool {
  has_finished(program, machine, direction) or is_stuck(program, machine, direction)
}

spec fn has_finished(program: Program, machine: Machine, direction: Direction) -> Bool {
  machine.jump == 0
    and if direction == :forward {
      machine.pc == program.code.size and machine.idle >= 0
    } else {
      machine.pc == 0 and machine.idle <= 0
    }
}

spec fn is_stuck(program: Program, machine: Machine, direction: Direction) -> Bool {
  machine.jump != 0
    and direction.sign * machine.idle >= 0
    and machine.is_blocked(program.code, direction)
}

spec fn is_judged_truly(program: Program, direction: Direction, outcome: Outcome) -> Bool {
  (machine, lines) = (outcome.machine, outcome.report.bytes.line_list())
  is_paired = every address in 0..program.code.size { not is_unpaired(program.code, address) }
  is_finished = has_finished(program, machine, direction)
  is_zero = is_cleared(program.scratch, machine.storage)

  lines.has("# clean") == (is_finished and is_zero and is_paired)
    and lines.has("# not clean") == outcome.has_faults
    and outcome.has_faults
      == (is_stuck(program, machine, direction) or not is_paired or (is_finished and not is_zero))
}

spec fn names_every_fault(program: Program, direction: Direction, outcome: Outcome) -> Bool {
  (code, machine, lines) = (program.code, outcome.machine, outcome.report.bytes.line_list())
  names_scratch = every cell: Cell {
    if is_declared(program.scratch, cell) and machine.storage.get(cell) != 0 {
      lines.has(uncleared_line(machine, cell))
    }
  }

  names_branches = every address in 0..code.size {
    if is_unpaired(code, address) { lines.has(unpaired_line(program, address)) }
  }

  names_branches
    and (names_scratch or not has_stopped(program, machine, direction))
    and (lines.has(stuck_line(program, machine, direction))
      or not is_stuck(program, machine, direction))
}

fn outcome_of(program: Program, request: Request) -> Outcome fails Refusal {
  perform(program, request, _ => {})
}

// A second command, which has only what the first one printed, gets back to where that one began.
pub fn second_command_undoes(program: Program, request: Request) -> Bool fails Refusal {
  claim if outcome_of(program, request) succeeds { succeeds and result }

  start = starting_machine(program, request)
  there = outcome_of(program, request)
  proof way_back_is_open(start, there.machine, program.code, request.direction, there.steps)
  undo = Request {
    direction: request.direction.opposite,
    state: StateFile { name: "-", text: copy there.report },
    steps: there.steps,
  }

  // The second command starts from the very machine that the first one ended with.
  proof printed_state_is_requested(program, undo, there.report, there.machine)
  outcome_of(program, undo).machine == start
}

// A watched run ends as the plain one does that takes as many steps. That one's report only lacks
// the lines for the stops.
pub fn watching_changes_nothing(program: Program, request: Request) -> Bool fails Refusal {
  claim if outcome_of(program, request) succeeds { succeeds and result }

  (start, direction) = (starting_machine(program, request), request.direction)
  watched = outcome_of(program, request)
  proof way_back_is_open(start, watched.machine, program.code, direction, watched.steps)
  proof way_back_is_open(watched.machine, start, program.code, direction.opposite, watched.steps)
  plain_request = Request {
    direction,
    state: request.state,
    inputs: request.inputs,
    steps: watched.steps,
  }

  plain = outcome_of(program, plain_request)
  verdict = verdicts.judge(program, watched.machine, direction)
  plain.machine == watched.machine
    and plain.has_faults == watched.has_faults
    and plain.report
      == reports.render(program, watched.machine, direction, watched.steps, [], verdict)
}

proof fn printed_state_is_requested(
  program: Program,
  request: Request,
  report: Str,
  machine: Machine,
) {
  require request.state is some(file) and file.text == report
  require request.inputs.is_empty(), shows(report, machine)
  claim requested_machine(program, request) == machine
}
