// Judges a run. No history is kept, so the verdict depends only on the program and the final state.
import ./instructions { Instruction, Opcode, Register, register_count }
import ./machine { Direction, Machine }
import ./programs { Program, Scratch }
import ./storage { Cell, Storage }

pub type Ending =
  | paused    // It ran out of steps, and could go on.
  | finished  // It reached the end of the program, or the start if it ran backward.
  | stuck     // It's at a jump that isn't cancelled.

pub data Verdict {
  ending: Ending,
  unpaired: List<Size>,   // The branches whose target doesn't branch back, whether they ran or not.
  uncleared: List<Cell>,  // A paused run has none, since it may yet clear them.
}

pub fn Verdict.has_faults(self) -> Bool {
  @ending == :stuck or not @unpaired.is_empty() or not @uncleared.is_empty()
}

pub fn Verdict.is_clean(self) -> Bool { @ending == :finished and not @has_faults() }

pub fn judge(program: Program, machine: Machine, direction: Direction) -> Verdict {
  claim if result.is_clean() {
    is_cleared(program.scratch, machine.storage) and machine.jump == 0
  }

  claim result.ending == ending_of(program.code, machine, direction)
  claim result.is_clean()
    == (result.ending == :finished
      and is_cleared(program.scratch, machine.storage)
      and every address in 0..program.code.size { not is_unpaired(program.code, address) })
  claim every cell: Cell {
    result.uncleared.has(cell)
      == (result.ending != :paused
        and is_declared(program.scratch, cell)
        and machine.storage.get(cell) != 0)
  }

  claim every address in 0..program.code.size {
    result.unpaired.has(address) == is_unpaired(program.code, address)
  }

  ending = ending_of(program.code, machine, direction)
  Verdict {
    ending,
    unpaired: unpaired_branches(program.code),
    uncleared: if ending == :paused {
      []
    } else {
      uncleared_cells(program.scratch, machine.storage)
    },
  }
}

pub spec fn is_declared(scratch: Scratch, cell: Cell) -> Bool {
  match cell {
    :register(number) => (scratch.registers >> number) % 2 == 1
    :word(address) => 0 <= Int(address) - scratch.first_word < scratch.word_count
  }
}

pub spec fn is_cleared(scratch: Scratch, storage: Storage) -> Bool {
  every cell: Cell {
    if is_declared(scratch, cell) { storage.get(cell) == 0 }
  }
}

// These are listed again on purpose, so that a slip in the table of forms can't hide a branch.
spec fn is_branch(opcode: Opcode) -> Bool {
  opcode is :bra | :bz | :bnz | :beq | :bne | :blt | :bge
}

pub spec fn is_unpaired(code: [Instruction], address: Int) -> Bool {
  if not (0 <= address < code.size and is_branch(code[address].opcode)) { return false }
  target = address + code[address].distance()
  not (0 <= target < code.size
    and is_branch(code[target].opcode)
    and target + code[target].distance() == address)
}

fn ending_of(code: [Instruction], machine: Machine, direction: Direction) -> Ending {
  // A machine that's idled the other way has those steps to undo before it can stop.
  spec may_stop = direction.sign * machine.idle >= 0
  spec next = if direction == :forward { machine.pc } else { machine.pc - 1 }
  claim (result == :finished) == (may_stop and machine.jump == 0 and not (0 <= next < code.size))
  claim (result == :stuck)
    == (may_stop and machine.jump != 0 and machine.is_blocked(code, direction))

  if direction.sign * machine.idle < 0 or not machine.is_blocked(code, direction) { return :paused }
  if machine.jump == 0 { :finished } else { :stuck }
}

fn unpaired_branches(code: [Instruction]) -> List<Size> {
  claim every address in result { is_unpaired(code, address) }
  claim every address in 0..code.size {
    if is_unpaired(code, address) { result.has(address) }
  }

  var unpaired = List<Size>()
  for address, instruction in code {
    if instruction.opcode.form.is_branch and not has_partner(code, address) {
      unpaired.push(address)
    }
  }

  unpaired
}

fn has_partner(code: [Instruction], address: Size) -> Bool {
  require address < code.size

  distance = Int(code[address].distance())
  target = code.get(address + distance) else return false
  target.opcode.form.is_branch and target.distance() == -distance
}

fn uncleared_cells(scratch: Scratch, storage: Storage) -> List<Cell> {
  claim every cell in result { is_declared(scratch, cell) and storage.get(cell) != 0 }
  claim every cell: Cell {
    if is_declared(scratch, cell) and storage.get(cell) != 0 { result.has(cell) }
  }

  var cells = List<Cell>()
  for number in 0..register_count {
    invariant every done in 0..number {
      if is_declared(scratch, :register(u8(done))) and storage.registers[done] != 0 {
        cells.has(:register(u8(done)))
      }
    }

    if scratch.has_register(u8(number)) and storage.registers[number] != 0 {
      cells.push(:register(u8(number)))
    }
  }

  for address in Int(scratch.first_word)..Int(scratch.first_word) + scratch.word_count {
    if storage.memory[address] != 0 { cells.push(:word(u16(address))) }
  }

  cells
}
