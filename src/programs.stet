// A program's bytes. Numbers are little-endian. There's a header:
//
//   4 bytes  "EBB1"
//   2 bytes  the scratch registers, with bit n set for register n
//   2 bytes  the first address of the scratch memory
//   4 bytes  how many words of scratch memory there are
//
// and then each instruction, in which a field that isn't used has to be 0:
//
//   1 byte   the opcode
//   1 byte   register a
//   1 byte   register b
//   1 byte   never used
//   4 bytes  the constant, or a branch's signed distance
part format

import ./instructions { Instruction, Opcode, Register, destroys_information }
import ./storage { memory_size }

const magic = "EBB1"
const header_size = 12
const instruction_size = 8

// The storage that a program promises to leave at zero.
pub data Scratch { registers: u16 = 0, first_word: u16 = 0, word_count: u32 = 0 }
  where Int(first_word) + word_count <= memory_size

pub fn Scratch.has_register(self, number: Register) -> Bool { (@registers >> number) & 1 == 1 }

pub data Program {
  scratch: Scratch,
  code: List<Instruction>,
  line_numbers: List<Int> = [],  // One for each instruction of a source. Bytes have none.
  labels: Map<Text, Size> = Map(),
}

pub type Refusal = not_a_program | scratch_outside_memory | bad_instruction(Size, Flaw)

pub type Flaw =
  | incomplete
  | unknown_opcode(u8)
  | unknown_register(u8)
  | unused_field
  | destructive(Opcode, Register, constant: u32)

pub Refusal is Shown {
  fn text(self) -> Text {
    match self {
      :not_a_program => "it doesn't begin with an {magic} header (does it need to be assembled?)"
      :scratch_outside_memory => "its scratch goes past the end of memory"
      :bad_instruction(address, flaw) => "instruction {address}: {flaw.text()}"
    }
  }
}

pub Flaw is Shown {
  fn text(self) -> Text {
    match self {
      :incomplete => "the file ends partway through it"
      :unknown_opcode(byte) => "there's no opcode 0x{byte.hex(2)}"
      :unknown_register(byte) => "there's no register r{byte}"
      :unused_field => "a field that it doesn't use isn't 0"
      :destructive(opcode, register, constant) => {
        hint = if opcode == :muli { ", since its constant is even" } else { "" }
        "{instructions.spell(opcode, register, register, constant)} would destroy information{hint}"
      }
    }
  }
}

pub fn decode(bytes: [u8]) -> Program fails Refusal {
  claim succeeds == is_well_formed(bytes)

  // What runs is what the file says, so an instruction that's refused is never skipped or altered.
  claim if succeeds {
    bytes.size == header_size + instruction_size * result.code.size
      and every address, instruction in result.code {
        is_spelled_at(bytes, header_size + instruction_size * address, instruction)
      }
  }

  claim if succeeds {
    result.scratch == Scratch {
      registers: bytes.load_le16(4),
      first_word: bytes.load_le16(6),
      word_count: bytes.load_le32(8),
    }
  }

  claim if succeeds { result.line_numbers.is_empty() }

  if bytes.size < header_size or not bytes.starts_with(magic) { fail :not_a_program }
  (first_word, word_count) = (bytes.load_le16(6), bytes.load_le32(8))
  if Int(first_word) + word_count > memory_size { fail :scratch_outside_memory }
  scratch = Scratch { registers: bytes.load_le16(4), first_word, word_count }

  var code = List<Instruction>()
  for offset in header_size..bytes.size by instruction_size {
    record = bytes[offset..min(offset + instruction_size, bytes.size)]
    code.push(decode_instruction(record) catch flaw { fail :bad_instruction(code.size, flaw) })
  }

  Program { scratch, code }
}

fn decode_instruction(record: [u8]) -> Instruction fails Flaw {
  claim succeeds == (record.size == instruction_size and is_instruction_at(record, 0))
  claim if succeeds { is_spelled_at(record, 0, result) }

  [byte, a_byte, b_byte, spare, _, _, _, _] = record else fail :incomplete
  opcode = Opcode.all.first_where(each => each.byte == byte) else fail :unknown_opcode(byte)
  a = Register.of(a_byte) else fail :unknown_register(a_byte)
  b = Register.of(b_byte) else fail :unknown_register(b_byte)
  constant = record.load_le32(4)

  form = opcode.form
  if spare != 0
      or (a != 0 and not form.uses_a)
      or (b != 0 and not form.uses_b)
      or (constant != 0 and not form.uses_constant) {
    fail :unused_field
  }

  if destroys_information(opcode, a, b, constant) { fail :destructive(opcode, a, constant) }
  Instruction { opcode, a, b, constant }
}

pub fn encode(program: Program) -> List<u8> {
  var bytes = copy magic.bytes
  bytes.put_le16(program.scratch.registers)
  bytes.put_le16(program.scratch.first_word)
  bytes.put_le32(program.scratch.word_count)
  for instruction in program.code {
    bytes.extend([instruction.opcode.byte, instruction.a, instruction.b, 0])
    bytes.put_le32(instruction.constant)
  }

  bytes
}
