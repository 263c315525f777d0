// A whole run, from what the command was given to what it prints.
part promises

import ./machine { Direction, IdleOverflow, Machine, Steps, max_steps, way_back_is_open }
import ./programs { Program }
import ./reports { report_is_readable, report_text, stuck_line, uncleared_line, unpaired_line }
import ./states { BadState, after_loading, assigned_all, shows }
import ./stops { BadStop, Stop, Stops }
import ./storage { Cell, Storage }
import ./verdicts { is_cleared, is_declared, is_unpaired }
import ./watching { Progress }

pub data StateFile { name: Text, bytes: List<u8> }

pub data Request {
  direction: Direction,
  state: StateFile? = none,
  inputs: List<Text> = [],
  steps: Steps? = none,  // Without this, the run goes as far as it can.
  is_traced: Bool = false,
  breaks: List<Text> = [],
  watches: List<Text> = [],
}

fn Request.is_watched(self) -> Bool {
  @is_traced or not @breaks.is_empty() or not @watches.is_empty()
}

pub data Outcome { machine: Machine, steps: Steps, met: List<Stop>, report: Text, has_faults: Bool }

pub type Refusal =
  | not_text(file: Text)
  | bad_file(file: Text, BadState)
  | bad_start(BadState)
  | bad_stop(BadStop)
  | idle_overflow

pub Refusal is Shown {
  fn text(self) -> Text {
    match self {
      :not_text(file) => "{file}: the state isn't text"
      :bad_file(file, problem) => "{file}: {problem.text()}"
      :bad_start(problem) => problem.text()
      :bad_stop(problem) => problem.text()
      :idle_overflow => "idle can't count more than {max_steps} steps"
    }
  }
}

fn starting_machine(program: Program, request: Request) -> Machine fails Refusal {
  claim if succeeds { result.is_valid(program.code) }
  claim if requested_machine(program, request) is some(expected) {
    if expected.is_valid(program.code) { succeeds and result == expected } else { fails }
  }

  var machine = Machine.new(program.code, request.direction)
  if request.state is some(file) {
    text = file.bytes.utf8() else fail :not_text(file.name)
    states.load(edit machine, text) catch e { fail :bad_file(file.name, e) }
  }

  for index, input in request.inputs {
    invariant if requested_machine(program, request) is some(expected) {
      assigned_all(machine, as_bytes(request.inputs)[index..]) == expected
    }

    states.assign(edit machine, input) catch e { fail :bad_start(e) }
  }

  states.check(machine, program.code) catch e { fail :bad_start(e) }
  machine
}

fn take_steps<E>(
  edit machine: Machine,
  program: Program,
  request: Request,
  stops: Stops,
  print: fn([u8]) fails E,
) -> Progress fails IdleOverflow | E {
  proved require machine.is_consistent(program.code)

  direction = request.direction
  if request.is_watched() {
    watching.follow(edit machine, program.code, direction, request.steps, stops, event => {
      if request.is_traced { print(reports.trace_line(program, direction, event)) }
    })
  } else if request.steps is some(count) {
    machine.run(program.code, direction, count)
    Progress { steps: count }
  } else {
    Progress { steps: machine.advance(program.code, direction, max_steps) }
  }
}

// If the run is traced, each line of that is passed to `print` as it happens.
pub fn perform<E>(program: Program, request: Request, print: fn([u8]) fails E) -> Outcome
    fails Refusal | E {
  claim if starting_machine(program, request) returns start {
    if overflows_idle(start, request) {
      fails
    } else {
      succeeds and is_run_from(start, program, request, result)
    }
  } else {
    fails
  }

  claim if succeeds {
    shows(result.report, result.machine) and result.machine.is_valid(program.code)
  }

  claim if succeeds {
    verdict = verdicts.judge(program, result.machine, request.direction)
    result.report
      == report_text(program, result.machine, request.direction, result.steps, result.met, verdict)
  }

  claim if succeeds { is_judged_truly(program, request.direction, result) }
  claim if succeeds { names_every_fault(program, request.direction, result) }

  direction = request.direction
  var machine = starting_machine(program, request)
  asked = stops.parse(program, request.breaks, request.watches) catch e { fail Refusal.bad_stop(e) }
  Progress { steps, met } = take_steps(
    edit machine,
    program,
    request,
    asked,
    print,
  ) catch IdleOverflow(_) {
    fail Refusal.idle_overflow
  }

  verdict = verdicts.judge(program, machine, direction)
  report = reports.render(program, machine, direction, steps, met, verdict)
  proof report_is_readable(program, machine, direction, steps, met, verdict)
  Outcome { machine, steps, met, report, has_faults: verdict.has_faults() }
}
