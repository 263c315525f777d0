// What a run prints: the final state, and then the verdict as comments, which `--state` skips.
import ./instructions { Instruction }
import ./machine { Direction, Machine }
import ./programs { Program }
import ./states
import ./verdicts { Verdict }

pub fn render(
  program: Program,
  machine: Machine,
  direction: Direction,
  steps: Int,
  verdict: Verdict,
) -> Text {
  proved require every address in verdict.unpaired { address < program.code.size }

  code = program.code
  var text = states.render(machine, code)
  outcome = match verdict.ending {
    :paused => "paused"
    :finished => if direction == :forward { "reached the end" } else { "reached the start" }
    :stuck => "got stuck"
  }

  text.add("# ran {steps.with_noun("step", "steps")} {direction.name}, and {outcome}\n")

  if verdict.ending == :stuck {
    (from, to) = (describe(code, machine.pc - machine.jump), describe(code, machine.pc))
    text.add(match direction {
      :forward => "# mismatched pair: {from} jumped to {to}, which didn't cancel the jump\n"
      :backward => "# mismatched pair: {to} needs a jump from {from}, which didn't make one\n"
    })
  }

  for address in verdict.unpaired {
    (from, to) = (describe(code, address), describe(code, address + code[address].distance()))
    text.add("# mismatched pair: {from} points to {to}, which doesn't point back\n")
  }

  for cell in verdict.uncleared {
    text.add("# scratch not cleared: {cell}={machine.storage.get(cell)}\n")
  }

  text
    + if verdict.is_clean() {
      "# clean\n"
    } else if verdict.has_faults() {
      "# not clean\n"
    } else {
      "# not finished\n"
    }
}

fn describe(code: [Instruction], address: Int) -> Text {
  instruction = code.get(address) else return "{address} (outside the program)"
  "{address} ({instruction})"
}
