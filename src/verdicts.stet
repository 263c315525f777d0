// Judges a run. No history is kept, so the verdict depends only on the program and the final state.
import ./instructions { Instruction, register_count }
import ./machine { Direction, Machine }
import ./programs { Program, Scratch }
import ./storage { Cell, Storage }

pub type Ending =
  | paused    // It ran out of steps, and could go on.
  | finished  // It reached the end of the program, or the start if it ran backward.
  | stuck     // It's at a jump that isn't cancelled.

pub data Verdict {
  ending: Ending,
  unpaired: List<Size>,   // The branches whose target doesn't branch back, whether they ran or not.
  uncleared: List<Cell>,  // A paused run has none, since it may yet clear them.
}

pub fn Verdict.has_faults(self) -> Bool {
  @ending == :stuck or not @unpaired.is_empty() or not @uncleared.is_empty()
}

pub fn Verdict.is_clean(self) -> Bool { @ending == :finished and not @has_faults() }

pub fn judge(program: Program, machine: Machine, direction: Direction) -> Verdict {
  ending = ending_of(program.code, machine, direction)
  Verdict {
    ending,
    unpaired: unpaired_branches(program.code),
    uncleared: if ending == :paused {
      []
    } else {
      uncleared_cells(program.scratch, machine.storage)
    },
  }
}

fn ending_of(code: [Instruction], machine: Machine, direction: Direction) -> Ending {
  if direction.sign * machine.idle < 0 or not machine.is_blocked(code, direction) { return :paused }
  if machine.jump == 0 { :finished } else { :stuck }
}

fn unpaired_branches(code: [Instruction]) -> List<Size> {
  var unpaired = List<Size>()
  for address, instruction in code {
    if instruction.opcode.form.is_branch and not has_partner(code, address) {
      unpaired.push(address)
    }
  }

  unpaired
}

fn has_partner(code: [Instruction], address: Size) -> Bool {
  require address < code.size

  distance = Int(code[address].distance())
  target = code.get(address + distance) else return false
  target.opcode.form.is_branch and target.distance() == -distance
}

fn uncleared_cells(scratch: Scratch, storage: Storage) -> List<Cell> {
  var cells = List<Cell>()
  for number in 0..register_count {
    if scratch.has_register(u8(number)) and storage.registers[number] != 0 {
      cells.push(:register(u8(number)))
    }
  }

  for address in Int(scratch.first_word)..Int(scratch.first_word) + scratch.word_count {
    if storage.memory[address] != 0 { cells.push(:word(u16(address))) }
  }

  cells
}
