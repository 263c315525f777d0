// What a run prints: any trace, and then a report of the final state, the stops that it met and the
// verdict. All but the state are comments, which `--state` skips.
part report_lines

import ./changes { Change }
import ./machine { Direction, Machine }
import ./programs { Program }
import ./states { cell_input, name_of, shows, state_lines, state_reads_back }
import ./stops { Stop }
import ./storage { Cell }
import ./texts { is_comment, is_one_line, joined }
import ./verdicts { Ending, Verdict }
import ./watching { Event }

pub fn render(
  program: Program,
  machine: Machine,
  direction: Direction,
  steps: Int,
  met: [Stop],
  verdict: Verdict,
) -> Text {
  proved require every address in verdict.unpaired { address < program.code.size }
  claim result == report_text(program, machine, direction, steps, met, verdict)

  code = program.code
  var text = states.render(machine, code)
  outcome = match verdict.ending {
    :paused => "paused"
    :finished => if direction == :forward { "reached the end" } else { "reached the start" }
    :stuck => "got stuck"
  }

  text.add("# ran {steps.with_noun("step", "steps")} {direction.name}, and {outcome}\n")
  spec summary = state_lines(machine, code) + [summary_line(direction, steps, verdict.ending)]
  prove text == joined(summary)

  for index, stop in met {
    invariant text == joined(summary) + joined(stop_lines(program, met[..index]))

    text.add(match stop {
      :break_at(address) => "# break at {describe(program, address)}\n"
      :watched(change, address) =>
        "# watched {change_text(change)} at {describe(program, address)}\n"
    })
  }

  spec with_stops = summary + stop_lines(program, met)
  prove text == joined(with_stops)
  if verdict.ending == :stuck {
    (from, to) = (describe(program, machine.pc - machine.jump), describe(program, machine.pc))
    text.add(match direction {
      :forward => "# mismatched pair: {from} jumped to {to}, which didn't cancel the jump\n"
      :backward => "# mismatched pair: {to} needs a jump from {from}, which didn't make one\n"
    })
  }

  spec opening = with_stops + stuck_lines(program, machine, direction, verdict.ending)
  prove text == joined(opening)
  for index, address in verdict.unpaired {
    invariant text == joined(opening) + joined(unpaired_lines(program, verdict.unpaired[..index]))

    (from, to) = (describe(program, address), describe(program, address + code[address].distance()))
    text.add("# mismatched pair: {from} points to {to}, which doesn't point back\n")
  }

  spec with_pairs = opening + unpaired_lines(program, verdict.unpaired)
  for index, cell in verdict.uncleared {
    invariant text
      == joined(with_pairs) + joined(uncleared_lines(machine, verdict.uncleared[..index]))

    text.add("# scratch not cleared: {cell}={machine.storage.get(cell)}\n")
  }

  text
    + if verdict.is_clean() {
      "# clean\n"
    } else if verdict.has_faults() {
      "# not clean\n"
    } else {
      "# not finished\n"
    }
}

pub fn trace_line(program: Program, direction: Direction, event: Event) -> Text {
  match event {
    :idling(first, last, before, after) => "# steps {first}..{last}: idle={before}->{after}\n"
    :step(number, step) => {
      undo = if direction == :backward { "undo " } else { "" }
      var line = "# step {number}: {undo}{describe(program, step.address)}"
      for slot in step.changes {
        if slot is some(change) { line.add(" {change_text(change)}") }
      }

      if step.jump_before != step.jump_after {
        line.add(" jump={step.jump_before}->{step.jump_after}")
      }

      line + "\n"
    }
  }
}

fn change_text(change: Change) -> Text {
  claim result == shown_change(change)

  "{change.cell}={change.before}->{change.after}"
}

fn describe(program: Program, address: Int) -> Text {
  claim result == described(program, address)

  instruction = program.code.get(address) else return "{address} (outside the program)"
  line_number = program.line_numbers.get(address) else return "{address} ({instruction})"
  "{address} (line {line_number}: {instruction})"
}
