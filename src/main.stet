// The command line. This is the only module that reads or prints.
must not panic

import cli
import io
import system
import ./assembler
import ./machine { Direction, Steps }
import ./programs { Program }
import ./runs { Request, StateFile }
import ./sieves { NotText, Sieve }
import ./syntax

// Emulates a processor that can run backward.
type Command =
  | forward(Run)                // run a program, from its start by default
  | backward(Run)               // undo a program, from its end by default
  | assemble(source: cli.File)  // turn assembly language into a program, on standard output

data Run {
  program: cli.File,           // a program's bytes, or a source whose name ends in .asm
  inputs: List<Text>,          // such as r1=5, m100=0xff or pc=3. Every other cell starts at 0
  steps: StepCount?,           // take exactly N steps, instead of running to the end
  state: cli.FileOrDash?,      // start from what another run printed
  trace: Bool,                 // print each step, and what it changed
  breaks: List<cli.AnyText>,   // stop when a step leaves pc at this address or label
  watches: List<cli.AnyText>,  // stop when a step changes this, such as r3, m5 or m0..m9
}

data StepCount { value: Steps }

StepCount is Shown {
  fn text(self) -> Text { @value.with_commas() }
}

StepCount is FromText {
  misfit = "must be a count from 0 to 2^63 - 1, such as 1504 or 1,504"

  fn read(text: Str) -> StepCount? {
    StepCount { value: try Steps.of(try syntax.parse_count(text)) }
  }
}

Command is cli.Cli

Run is cli.Cli {
  program as "PROGRAM",
  inputs as "NAME=VALUE",
  steps as "-n --steps N",
  state as "-s --state FILE",
  breaks as "--break PLACE",
  watches as "--watch CELL"
}

table Exit    | code: u8 {
  ok          | 0
  not_clean   | 1
  refused     | 2
  output_lost | 3
}

type Failure { exit: Exit, message: Text } where exit is :refused | :output_lost

fn refusal(message: Str) -> Failure { Failure { exit: :refused, message } }

fn lost_output(error: io.Error) -> Failure {
  Failure { exit: :output_lost, message: "the output is incomplete: {error.text()}" }
}

fn read_program(file: cli.File) -> Program {
  claim if file.text().ends_with(".asm") {
    read_bytes never called
  } else {
    read_source never called
  }

  claim if fails { read_source failed _ or read_bytes failed _ }
  claim if succeeds {
    (last read_source(source) returned program and source == file and program == result)
      or (last read_bytes(bytes) returned program and bytes == file and program == result)
  }

  if file.text().ends_with(".asm") { read_source(file) } else { read_bytes(file) }
}

fn read_source(file: cli.File) -> Program {
  source = io.read_text(file.path()) catch e { fail refusal("{e.unquoted()}") }
  assembler.assemble(source) catch e { fail refusal("{file.text()}: {e.text()}") }
}

fn read_bytes(file: cli.File) -> Program {
  claim if fails { io.read failed _ or programs.decode failed _ }
  claim if succeeds {
    any io.read(path, _) returned bytes {
      path == file.path() and programs.decode(bytes) returns program and program == result
    }
  }

  bytes = io.read(file.path()) catch e { fail refusal("{e.unquoted()}") }
  programs.decode(bytes) catch e { fail refusal("{file.text()}: {e.text()}") }
}

fn read_state(file: cli.FileOrDash) -> StateFile {
  claim after io.Reader.next(_) returned some(bytes) { Sieve.add(chunk: bytes) called }
  claim if succeeds { last Sieve.finish returned text and result.text == text }

  text = {
    var sieve = Sieve.new()
    for chunk in io.reader_or_stdin(file.path()) { sieve.add(chunk) }
    sieve.finish()
  } catch e {
    fail match e {
      NotText(_) => refusal("{file.text()}: the state isn't text")
      io.Error(error) => refusal("{error.unquoted()}")
    }
  }

  StateFile { name: file.text(), text }
}

fn texts_of(arguments: [cli.AnyText]) -> List<Text> { arguments.map(argument => argument.text()) }

fn run(options: Run, direction: Direction) -> Exit {
  claim before read_program(file) { file == options.program }
  claim before read_state(file) { options.state == file }
  claim before runs.perform(program, request, _) {
    (last read_program returned decoded and decoded == program)
      and request.direction == direction
      and request.inputs == options.inputs
      and request.steps == options.steps?.value
      and request.is_traced == options.trace
      and request.breaks == texts_of(options.breaks)
      and request.watches == texts_of(options.watches)
      and if options.state is none {
        request.state is none
      } else {
        last read_state returned state and request.state == state
      }
  }

  claim if (fails Failure { exit: :refused, .. }) { Stdout.write never called }
  claim if fails {
    read_program failed _ or read_state failed _ or runs.perform failed _ or io.with_stdout failed _
  }

  claim if succeeds {
    any runs.perform(_, _, _) returned outcome {
      (options.trace or io.printed() == outcome.report.bytes)
        and (last Stdout.write(output) returned _ and output == outcome.report.bytes)
        and result.code == if outcome.has_faults { 1 } else { 0 }
    }
  }

  program = read_program(options.program)
  state = if options.state is some(file) { some(read_state(file)) } else { none }
  request = Request {
    direction,
    state,
    inputs: options.inputs,
    steps: options.steps?.value,
    is_traced: options.trace,
    breaks: texts_of(options.breaks),
    watches: texts_of(options.watches),
  }

  var has_faults = false
  io.with_stdout(add => {
    outcome = runs.perform(program, request, add)
    add(outcome.report)
    has_faults = outcome.has_faults
  }) catch e {
    fail match e {
      runs.Refusal(reason) => refusal(reason.text())
      io.Error(error) => lost_output(error)
    }
  }

  if has_faults { :not_clean } else { :ok }
}

fn assemble(file: cli.File) -> Exit {
  claim if succeeds {
    last programs.encode returned encoded and io.printed() == encoded
  }

  bytes = programs.encode(read_source(file))
  io.with_stdout(add => add(bytes)) catch e { fail lost_output(e) }
  :ok
}

fn main() -> u8 {
  claim before run(options, direction) {
    any cli.read<Command>(_, _, _, _, _) returned command {
      command == if direction == :forward { :forward(options) } else { :backward(options) }
    }
  }

  claim after cli.read<Command>(_, _, _, _, _) returned command {
    run called or command is :assemble(_)
  }

  claim never uses Stdout except [run, assemble, cli.read, cli.report]
  claim every run(_, _) returned exit { result == exit.code }
  claim if run failed _ { result == 2 or result == 3 }

  command = cli.read<Command>("ebb") catch e { return cli.report(e) }
  exit = match command {
    :forward(options) => run(options, :forward)
    :backward(options) => run(options, :backward)
    :assemble(source) => assemble(source)
  } catch failure {
    return io.report(failure.exit.code, "ebb: {system.unquoted_line(failure.message)}")
  }

  exit.code
}
