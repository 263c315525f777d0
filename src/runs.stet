// A whole run, from what the command was given to what it prints.
import ./machine { Direction, Machine, Steps, max_steps }
import ./programs { Program }
import ./reports
import ./states { BadState }
import ./verdicts

pub data StateFile { name: Text, bytes: List<u8> }

pub data Request {
  direction: Direction,
  state: StateFile? = none,
  inputs: List<Text> = [],
  steps: Steps? = none,  // Without this, the run goes as far as it can.
}

pub data Outcome { machine: Machine, steps: Steps, report: Text, has_faults: Bool }

pub type Refusal =
  | not_text(file: Text)
  | bad_file(file: Text, BadState)
  | bad_start(BadState)
  | idle_overflow

pub Refusal is Shown {
  fn text(self) -> Text {
    match self {
      :not_text(file) => "{file}: the state isn't text"
      :bad_file(file, problem) => "{file}: {problem.text()}"
      :bad_start(problem) => problem.text()
      :idle_overflow => "idle can't count more than {max_steps} steps"
    }
  }
}

fn starting_machine(program: Program, request: Request) -> Machine fails Refusal {
  var machine = Machine.new(program.code, request.direction)
  if request.state is some(file) {
    text = file.bytes.utf8() else fail :not_text(file.name)
    states.load(edit machine, text) catch e { fail :bad_file(file.name, e) }
  }

  for input in request.inputs {
    states.assign(edit machine, input) catch e { fail :bad_start(e) }
  }

  states.check(machine, program.code) catch e { fail :bad_start(e) }
  machine
}

pub fn perform(program: Program, request: Request) -> Outcome fails Refusal {
  direction = request.direction
  var machine = starting_machine(program, request)
  steps = if request.steps is some(count) {
    machine.run(program.code, direction, count) catch _ { fail :idle_overflow }
    count
  } else {
    machine.advance(program.code, direction, max_steps)
  }

  verdict = verdicts.judge(program, machine, direction)
  report = reports.render(program, machine, direction, steps, verdict)
  Outcome { machine, steps, report, has_faults: verdict.has_faults() }
}
