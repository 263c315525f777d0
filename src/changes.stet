// Takes one step, and says what it changed.
import ./instructions { Instruction }
import ./machine { Direction, Jump, Machine, State, stepped }
import ./storage { Cell, Storage }

pub data Change { cell: Cell, before: u32, after: u32 }

pub data Step {
  address: Size,          // of the instruction that was executed or undone
  changes: [Change?; 2],  // registers in number order, and then memory
  jump_before: Jump,
  jump_after: Jump,
}

pub spec fn is_change(change: Change, before: State, after: State) -> Bool {
  change.before == before.storage.get(change.cell)
    and change.after == after.storage.get(change.cell)
    and change.before != change.after
}

// The instruction between two states is the one that the earlier of them is about to execute.
pub spec fn address_between(before: State, after: State, direction: Direction) -> Int {
  if direction == :forward { before.pc } else { after.pc }
}

spec fn rank(cell: Cell) -> Int {
  match cell {
    :register(number) => number
    :word(address) => 16 + address
  }
}

// The step has every change to any cell, each once and in order, and no others.
pub spec fn is_record_of(step: Step, before: State, after: State, direction: Direction) -> Bool {
  (first, second) = (step.changes[0], step.changes[1])
  is_complete = every change: Change {
    (first == change or second == change) == is_change(change, before, after)
  }

  is_complete
    and not (first is some(one) and second is some(other) and rank(one.cell) >= rank(other.cell))
    and step.address == address_between(before, after, direction)
    and step.jump_before == before.jump
    and step.jump_after == after.jump
}

pub fn take_step(edit machine: Machine, code: [Instruction], direction: Direction) -> Step {
  proved require machine.idle == 0 and not machine.is_blocked(code, direction)
  claim never allocates
  claim machine.state() == stepped((old machine).state(), code, direction)
  claim is_record_of(result, (old machine).state(), machine.state(), direction)

  (address, jump_before) = (machine.next_address(direction), machine.jump)
  (first, second) = written_cells(machine.storage, code[address])
  (first_before, second_before) = (machine.storage.get(first), machine.storage.get(second))
  machine.step(code, direction)
  changes = [
    change_of(machine.storage, first, first_before),
    if second == first { none } else { change_of(machine.storage, second, second_before) },
  ]

  Step { address, changes, jump_before, jump_after: machine.jump }
}

// The only cells that an instruction or its inverse can change, so that a step needn't compare all
// of memory. If there's just one, it's given twice.
fn written_cells(storage: Storage, instruction: Instruction) -> (Cell, Cell) {
  (a, b) = (instruction.a, instruction.b)
  match instruction.opcode {
    :swap => (:register(min(a, b)), :register(max(a, b)))
    :exch => (:register(a), :word(u16.wrap(storage.registers[b])))
    else => (:register(a), :register(a))
  }
}

fn change_of(storage: Storage, cell: Cell, before: u32) -> Change? {
  after = storage.get(cell)
  if after == before { none } else { Change { cell, before, after } }
}
