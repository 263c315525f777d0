// The format as it's documented, for the decoder's claims. None of this runs. Its numbers are
// written out again on purpose, so that a slip in the table of opcodes can't change them too.
part of programs

spec fn is_well_formed(bytes: [u8]) -> Bool {
  bytes.size >= 12
    and (bytes.size - 12) % 8 == 0
    and bytes.starts_with("EBB1")
    and bytes.load_le16(6) + bytes.load_le32(8) <= 65_536
    and every address in 0..(bytes.size - 12) / 8 { is_instruction_at(bytes, 12 + 8 * address) }
}

spec fn is_instruction_at(bytes: [u8], offset: Int) -> Bool {
  if not (0 <= offset <= bytes.size - 8) { return false }
  (a, b, constant) = (bytes[offset + 1], bytes[offset + 2], bytes.load_le32(offset + 4))
  if a >= 16 or b >= 16 or bytes[offset + 3] != 0 { return false }
  match bytes[offset] {
    0x01..=0x05 | 0x07 => constant == 0 and a != b
    0x06 => constant == 0
    0x11..=0x15 | 0x21 | 0x22 => b == 0
    0x16 => b == 0 and constant % 2 == 1
    0x20 => a == 0 and b == 0
    0x23..=0x26 => true
    else => false
  }
}

spec fn is_spelled_at(bytes: [u8], offset: Int, instruction: Instruction) -> Bool {
  0 <= offset <= bytes.size - 8
    and bytes[offset] == documented_byte(instruction.opcode)
    and bytes[offset + 1] == instruction.a
    and bytes[offset + 2] == instruction.b
    and bytes.load_le32(offset + 4) == instruction.constant
}

spec fn documented_byte(opcode: Opcode) -> u8 {
  match opcode {
    :add => 0x01
    :sub => 0x02
    :xor => 0x03
    :rol => 0x04
    :ror => 0x05
    :swap => 0x06
    :exch => 0x07
    :addi => 0x11
    :subi => 0x12
    :xori => 0x13
    :roli => 0x14
    :rori => 0x15
    :muli => 0x16
    :bra => 0x20
    :bz => 0x21
    :bnz => 0x22
    :beq => 0x23
    :bne => 0x24
    :blt => 0x25
    :bge => 0x26
  }
}
