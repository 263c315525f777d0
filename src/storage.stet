// The registers and the data memory, and what each instruction does to them.
part effects

import ./instructions { Instruction, Opcode, Register, destroys_information, register_count }

// There are 16 address lines, so only the low half of a register chooses a word.
pub const memory_size = 1 << 16

pub data Storage { registers: [u32; register_count], memory: [u32; memory_size] }

pub fn Storage.new() -> Storage {
  Storage { registers: [0; register_count], memory: [0; memory_size] }
}

pub type Cell = register(Register) | word(u16)

pub Cell is Shown {
  fn text(self) -> Text {
    match self {
      :register(number) => "r{number}"
      :word(address) => "m{address}"
    }
  }
}

pub fn Storage.get(self, cell: Cell) -> u32 {
  match cell {
    :register(number) => @registers[number]
    :word(address) => @memory[address]
  }
}

pub fn Storage.set(edit self, cell: Cell, value: u32) {
  match cell {
    :register(number) => @registers[number] = value
    :word(address) => @memory[address] = value
  }
}

pub inline fn Storage.apply(edit self, instruction: Instruction) {
  Instruction { opcode, a, b, constant } = instruction
  match opcode {
    :add => @registers[a] = @registers[a] +% @registers[b]
    :sub => @registers[a] = @registers[a] -% @registers[b]
    :xor => @registers[a] ^= @registers[b]
    :rol => @registers[a] = @registers[a].rotate_left(@registers[b] % 32)
    :ror => @registers[a] = @registers[a].rotate_right(@registers[b] % 32)
    :swap => @registers.swap(a, b)
    :exch => swap(edit @memory[u16.wrap(@registers[b])], edit @registers[a])
    :addi => @registers[a] = @registers[a] +% constant
    :subi => @registers[a] = @registers[a] -% constant
    :xori => @registers[a] ^= constant
    :roli => @registers[a] = @registers[a].rotate_left(constant % 32)
    :rori => @registers[a] = @registers[a].rotate_right(constant % 32)
    // A branch changes no cell. If muli is named in an arm, the hot loop takes two jump tables a
    // step instead of one, and any program is up to twice as slow.
    else => if opcode == :muli { @registers[a] = @registers[a] *% constant }
  }
}

// What the instruction adds to the jump register: the distance of a branch that's taken, or else 0.
pub inline fn Storage.jump_of(self, instruction: Instruction) -> i32 {
  (a, b) = (@registers[instruction.a], @registers[instruction.b])
  is_taken = match instruction.opcode {
    :bra => true
    :bz => a == 0
    :bnz => a != 0
    :beq => a == b
    :bne => a != b
    :blt => a < b
    :bge => a >= b
    :add | :sub | :xor | :rol | :ror | :swap | :exch => false
    :addi | :subi | :xori | :roli | :rori | :muli => false
  }

  if is_taken { instruction.distance() } else { 0 }
}
