// README.md's table of instructions, in exact arithmetic. None of this runs.
part of storage

pub spec fn applied(storage: Storage, instruction: Instruction) -> Storage {
  var changed = storage
  changed.apply(instruction)
  changed
}

spec fn with_value(storage: Storage, cell: Cell, value: u32) -> Storage {
  var changed = storage
  changed.set(cell, value)
  changed
}

// The bits that leave at the top come back in at the bottom.
spec fn rotated(word: u32, count: Int) -> u32 {
  require 0 <= count <= 32

  wide = u64(word) <<% count
  u32.wrap(wide) | u32.wrap(wide >> 32)
}

// This takes an instruction's fields, so that it also says what a refused one would do.
spec fn effect(
  storage: Storage,
  opcode: Opcode,
  a: Register,
  b: Register,
  constant: u32,
) -> Storage {
  (x, y) = (storage.registers[a], storage.registers[b])
  operand = if opcode is :addi | :subi | :xori | :roli | :rori { constant } else { y }
  word: Cell = :word(u16(y % 65_536))
  match opcode {
    :add | :addi => with_value(storage, :register(a), u32((x + operand) % (1 << 32)))
    :sub | :subi => with_value(storage, :register(a), u32((x - operand + (1 << 32)) % (1 << 32)))
    :xor | :xori => with_value(storage, :register(a), x ^ operand)
    :rol | :roli => with_value(storage, :register(a), rotated(x, operand % 32))
    :ror | :rori => with_value(storage, :register(a), rotated(x, 32 - operand % 32))
    :muli => with_value(storage, :register(a), u32(x * constant % (1 << 32)))
    :swap => with_value(with_value(storage, :register(a), y), :register(b), x)
    :exch => with_value(with_value(storage, :register(a), storage.get(word)), word, x)
    :bra | :bz | :bnz | :beq | :bne | :blt | :bge => storage
  }
}

spec fn is_taken(opcode: Opcode, x: Int, y: Int) -> Bool {
  opcode == :bra
    or opcode == (if x == 0 { Opcode.bz } else { Opcode.bnz })
    or opcode == (if x == y { Opcode.beq } else { Opcode.bne })
    or opcode == (if x < y { Opcode.blt } else { Opcode.bge })
}

proof fn rotations_agree(word: u32, count: u32) {
  claim word.rotate_left(count % 32) == rotated(word, count % 32)
  claim word.rotate_right(count % 32) == rotated(word, 32 - count % 32)
}

pub proof fn instruction_is_as_documented(storage: Storage, instruction: Instruction) {
  (opcode, a, b, constant) =
    (instruction.opcode, instruction.a, instruction.b, instruction.constant)
  distance = if constant < 1 << 31 { Int(constant) } else { constant - (1 << 32) }
  claim applied(storage, instruction) == effect(storage, opcode, a, b, constant)
  claim storage.jump_of(instruction)
    == if is_taken(opcode, storage.registers[a], storage.registers[b]) { distance } else { 0 }

  rotations_agree(storage.registers[a], storage.registers[b])
  rotations_agree(storage.registers[a], constant)
}

// Two states that the instruction would merge, if both its operands were this register, or if it
// multiplied this register by an even number.
spec fn merged_by(opcode: Opcode, register: Register) -> (Storage, Storage) {
  (first, second): (u32, u32) = match opcode {
    :rol => (4, 64)
    :ror => (1, 0x8000_0000)
    :exch => (1, 2)
    else => (0, 0x8000_0000)
  }

  one = with_value(Storage.new(), :register(register), first)
  other = with_value(Storage.new(), :register(register), second)
  if opcode == :exch {
    (with_value(one, :word(2), 2), with_value(other, :word(1), 1))
  } else {
    (one, other)
  }
}

// Each instruction that's refused takes two different states to the same one.
pub proof fn refusal_is_needed(opcode: Opcode, a: Register, b: Register, constant: u32) {
  require destroys_information(opcode, a, b, constant)

  (one, other) = (merged_by(opcode, a).0, merged_by(opcode, a).1)
  claim one != other
    and effect(one, opcode, a, b, constant) == effect(other, opcode, a, b, constant)

  prove one.registers[a] != other.registers[a]
}
