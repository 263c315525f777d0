// Takes one step, and says what it changed.
import ./instructions { Instruction }
import ./machine { Direction, Jump, Machine }
import ./storage { Cell, Storage }

pub data Change { cell: Cell, before: u32, after: u32 }

pub data Step {
  address: Size,          // of the instruction that was executed or undone
  changes: [Change?; 2],  // registers in number order, and then memory
  jump_before: Jump,
  jump_after: Jump,
}

pub fn take_step(edit machine: Machine, code: [Instruction], direction: Direction) -> Step {
  proved require machine.idle == 0 and not machine.is_blocked(code, direction)

  (address, jump_before) = (machine.next_address(direction), machine.jump)
  (first, second) = written_cells(machine.storage, code[address])
  (first_before, second_before) = (machine.storage.get(first), machine.storage.get(second))
  machine.step(code, direction)
  changes = [
    change_of(machine.storage, first, first_before),
    if second == first { none } else { change_of(machine.storage, second, second_before) },
  ]

  Step { address, changes, jump_before, jump_after: machine.jump }
}

// The only cells that an instruction or its inverse can change, so that a step needn't compare all
// of memory. If there's just one, it's given twice.
fn written_cells(storage: Storage, instruction: Instruction) -> (Cell, Cell) {
  (a, b) = (instruction.a, instruction.b)
  match instruction.opcode {
    :swap => (:register(min(a, b)), :register(max(a, b)))
    :exch => (:register(a), :word(u16.wrap(storage.registers[b])))
    else => (:register(a), :register(a))
  }
}

fn change_of(storage: Storage, cell: Cell, before: u32) -> Change? {
  after = storage.get(cell)
  if after == before { none } else { Change { cell, before, after } }
}
