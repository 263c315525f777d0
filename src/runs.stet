// A whole run, from what the command was given to what it prints.
part promises

import ./machine { Direction, IdleOverflow, Machine, Steps, max_steps, way_back_is_open }
import ./programs { Program }
import ./reports { report_is_readable, report_text, stuck_line, uncleared_line, unpaired_line }
import ./states { BadState, after_loading, assigned_all, shows }
import ./stops { BadStop, Stop, Stops, are_understood }
import ./storage { Cell, Storage }
import ./verdicts { is_cleared, is_declared, is_unpaired }
import ./watching { Event, Progress, no_stops_are_met, stopped_truly, went_far_enough }

pub data StateFile { name: Text, text: Text }

pub data Request {
  direction: Direction,
  state: StateFile? = none,
  inputs: List<Text> = [],
  steps: Steps? = none,  // Without this, the run goes as far as it can.
  is_traced: Bool = false,
  breaks: List<Text> = [],
  watches: List<Text> = [],
}

fn Request.has_stops(self) -> Bool { not @breaks.is_empty() or not @watches.is_empty() }

pub data Outcome { machine: Machine, steps: Steps, met: List<Stop>, report: Text, has_faults: Bool }

pub type Refusal =
  | bad_file(file: Text, BadState)
  | bad_start(BadState)
  | bad_stop(BadStop)
  | idle_overflow

pub Refusal is Shown {
  fn text(self) -> Text {
    match self {
      :bad_file(file, problem) => "{file}: {problem.text()}"
      :bad_start(problem) => problem.text()
      :bad_stop(problem) => problem.text()
      :idle_overflow => "idle can't count more than {max_steps} steps"
    }
  }
}

fn starting_machine(program: Program, request: Request) -> Machine fails Refusal {
  claim if succeeds { result.is_valid(program.code) }
  claim if requested_machine(program, request) is some(expected) {
    if expected.is_valid(program.code) { succeeds and result == expected } else { fails }
  }

  var machine = Machine.new(program.code, request.direction)
  if request.state is some(file) {
    states.load(edit machine, file.text) catch e { fail :bad_file(file.name, e) }
  }

  for index, input in request.inputs {
    invariant if requested_machine(program, request) is some(expected) {
      assigned_all(machine, as_bytes(request.inputs)[index..]) == expected
    }

    states.assign(edit machine, input) catch e { fail :bad_start(e) }
  }

  states.check(machine, program.code) catch e { fail :bad_start(e) }
  machine
}

// Only a run that's traced or has stops is followed step by step. Any other gets the fast loop.
fn run_as_requested<E>(
  edit machine: Machine,
  program: Program,
  request: Request,
  stops: Stops,
  print: fn([u8]) fails E,
) -> Progress fails IdleOverflow | E {
  proved require machine.is_valid(program.code), request.has_stops() or stops.is_empty()
  spec start = old machine
  claim (fails IdleOverflow) == overflows_idle(start, request)
  claim if fails IdleOverflow or not request.is_traced { print_event never called }
  claim if fails { fails IdleOverflow or print_event failed _ }
  claim if succeeds {
    machine.is_valid(program.code)
      and machine.is_after(start, program.code, request.direction, result.steps)
      and went_far_enough(start, machine, program.code, request.direction, request.steps, result)
      and stopped_truly(
        start.state(),
        program.code,
        request.direction,
        stops,
        result.steps,
        result.met,
      )
      and (request.has_stops() or result.met.is_empty())
  }

  direction = request.direction
  progress = if request.is_traced {
    watching.follow(edit machine, program.code, direction, request.steps, stops, event => {
      print_event(program, direction, event, print)
    })
  } else if request.has_stops() {
    watching.follow(edit machine, program.code, direction, request.steps, stops, _ => {})
  } else if request.steps is some(count) {
    machine.run_exactly(program.code, direction, count)
    Progress { steps: count }
  } else {
    Progress { steps: machine.run_at_most(program.code, direction, max_steps) }
  }

  prove if not request.has_stops() {
    stopped_truly(start.state(), program.code, direction, stops, progress.steps, [])
  } by {
    no_stops_are_met(start.state(), program.code, direction, stops, progress.steps)
  }

  prove progress.met.is_empty() or progress.met.has(progress.met[0])
  progress
}

// This has a name so that claims can say when a trace is printed.
fn print_event<E>(program: Program, direction: Direction, event: Event, print: fn([u8]) fails E) {
  print(reports.trace_line(program, direction, event))
}

// If the run is traced, each line of that is passed to `print` as it happens.
pub fn perform<E>(program: Program, request: Request, print: fn([u8]) fails E) -> Outcome
    fails Refusal | E {
  claim if starting_machine(program, request) returns start {
    if overflows_idle(start, request)
        or not are_understood(program, request.breaks, request.watches) {
      fails Refusal
    } else {
      not (fails Refusal) and if succeeds { is_run_from(start, program, request, result) }
    }
  } else {
    fails Refusal
  }

  claim if succeeds {
    starting_machine(program, request) returns start
      and stops.parse(program, request.breaks, request.watches) returns asked
      and stopped_truly(
        start.state(),
        program.code,
        request.direction,
        asked,
        result.steps,
        result.met,
      )
  }

  claim if fails Refusal or not request.is_traced { print_event never called }
  claim if fails { fails Refusal or print_event failed _ }

  claim if succeeds {
    shows(result.report, result.machine) and result.machine.is_valid(program.code)
  }

  claim if succeeds {
    verdict = verdicts.judge(program, result.machine, request.direction)
    result.report
      == report_text(program, result.machine, request.direction, result.steps, result.met, verdict)
  }

  claim if succeeds { is_judged_truly(program, request.direction, result) }
  claim if succeeds { names_every_fault(program, request.direction, result) }

  direction = request.direction
  var machine = starting_machine(program, request)
  asked = stops.parse(program, request.breaks, request.watches) catch e { fail Refusal.bad_stop(e) }
  Progress { steps, met } = run_as_requested(
    edit machine,
    program,
    request,
    asked,
    print,
  ) catch IdleOverflow(_) {
    fail Refusal.idle_overflow
  }

  verdict = verdicts.judge(program, machine, direction)
  report = reports.render(program, machine, direction, steps, met, verdict)
  proof report_is_readable(program, machine, direction, steps, met, verdict)
  Outcome { machine, steps, met, report, has_faults: verdict.has_faults() }
}
