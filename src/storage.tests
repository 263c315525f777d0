import ./instructions { Opcode }

// Runs an instruction on r1 and either r2 or the constant, and returns r1 and r2.
fn result_of(opcode: Opcode, a: u32, b: u32) -> (u32, u32) {
  var storage = Storage.new()
  (storage.registers[1], storage.registers[2]) = (a, b)
  storage.apply(Instruction { opcode, a: 1, b: 2, constant: b })
  (storage.registers[1], storage.registers[2])
}

test "arithmetic wraps at 32 bits, and leaves its second operand alone" {
  expect result_of(each(:add, :addi), 0xffff_ffff, 3) == (2, 3)
  expect result_of(each(:sub, :subi), 2, 3) == (0xffff_ffff, 3)
  expect result_of(each(:xor, :xori), 0b110, 0b011) == (0b101, 0b011)
}

test "muli keeps the low 32 bits of the product" {
  expect result_of(:muli, 5, 0xffff_ffff).0 == 0xffff_fffb
  expect result_of(:muli, 0x811c_9dc5, 0x0100_0193).0 == 0x050c_5d1f
  expect result_of(:muli, 0xffff_ffff, 0xffff_ffff).0 == 1
}

test "muli by any odd constant is undone" (value: u32, bits: u32) {
  instruction = Instruction { opcode: :muli, a: 1, constant: bits | 1 }
  product = result_of(:muli, value, instruction.constant).0
  expect result_of(:muli, product, instruction.inverse().constant).0 == value
}

test "a rotation goes round as often as it's asked to" {
  by: u32 = each(4, 36, 0xffff_ffe4)
  expect result_of(each(:rol, :roli), 0x1234_5678, by) == (0x2345_6781, by)
  expect result_of(each(:ror, :rori), 0x1234_5678, by) == (0x8123_4567, by)
}

test "swap exchanges two registers" { expect result_of(:swap, 1, 2) == (2, 1) }

test "exch uses the low 16 bits of its address" {
  var storage = Storage.new()
  (storage.registers[1], storage.registers[2], storage.memory[0xffff]) = (7, 0x3_ffff, 9)
  storage.apply(Instruction { opcode: :exch, a: 1, b: 2 })
  expect (storage.registers[1], storage.registers[2], storage.memory[0xffff]) == (9, 0x3_ffff, 7)
}

// Returns the branches that are taken for these values.
fn taken(a: u32, b: u32) -> List<Opcode> {
  var storage = Storage.new()
  (storage.registers[1], storage.registers[2]) = (a, b)
  Opcode.all.filter(opcode => {
    storage.jump_of(Instruction { opcode, a: 1, b: 2, constant: u32.wrap(-5) }) == -5
  })
}

test "comparisons are unsigned" {
  expect taken(0, 0) == [:bra, :bz, :beq, :bge]
  expect taken(0, 0xffff_ffff) == [:bra, :bz, :bne, :blt]
  expect taken(0xffff_ffff, 1) == [:bra, :bnz, :bne, :bge]
}
