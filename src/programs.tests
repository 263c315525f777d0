import ./assembler
import ./samples

const header: [u8] = ['E', 'B', 'B', '1', 0, 0, 0, 0, 0, 0, 0, 0]
const add: [u8] = [0x01, 1, 2, 0, 0, 0, 0, 0]

// Why a program that has this as its second instruction is refused.
fn refusal_of(record: [u8]) -> Text {
  _ = decode(concat([header, add, record])) catch refusal { return refusal.text() }
  "accepted"
}

test "the format, worked by hand" {
  bytes =
    concat(["EBB1", [0x04, 0x80, 0x00, 0x01, 3, 0, 0, 0], [0x25, 1, 15, 0, 0xfe, 0xff, 0xff, 0xff]])
  program = decode(bytes)
  expect program.scratch == Scratch { registers: 0x8004, first_word: 256, word_count: 3 }
  expect program.code.map(instruction => instruction.text()) == ["blt r1, r15, -2"]
  expect encode(program) == bytes
}

// README.md's table, written out by hand, since the assembler and the decoder share their own.
const documented: List<(Text, [u8; 8])> = [
  ("add r1, r2", [0x01, 1, 2, 0, 0, 0, 0, 0]),
  ("sub r1, r2", [0x02, 1, 2, 0, 0, 0, 0, 0]),
  ("xor r1, r2", [0x03, 1, 2, 0, 0, 0, 0, 0]),
  ("rol r1, r2", [0x04, 1, 2, 0, 0, 0, 0, 0]),
  ("ror r1, r2", [0x05, 1, 2, 0, 0, 0, 0, 0]),
  ("swap r1, r2", [0x06, 1, 2, 0, 0, 0, 0, 0]),
  ("exch r1, [r2]", [0x07, 1, 2, 0, 0, 0, 0, 0]),
  ("addi r1, 261", [0x11, 1, 0, 0, 5, 1, 0, 0]),
  ("subi r1, 261", [0x12, 1, 0, 0, 5, 1, 0, 0]),
  ("xori r1, 261", [0x13, 1, 0, 0, 5, 1, 0, 0]),
  ("roli r1, 261", [0x14, 1, 0, 0, 5, 1, 0, 0]),
  ("rori r1, 261", [0x15, 1, 0, 0, 5, 1, 0, 0]),
  ("muli r1, 261", [0x16, 1, 0, 0, 5, 1, 0, 0]),
  ("bra +3", [0x20, 0, 0, 0, 3, 0, 0, 0]),
  ("bz r1, +3", [0x21, 1, 0, 0, 3, 0, 0, 0]),
  ("bnz r1, +3", [0x22, 1, 0, 0, 3, 0, 0, 0]),
  ("beq r1, r2, +3", [0x23, 1, 2, 0, 3, 0, 0, 0]),
  ("bne r1, r2, +3", [0x24, 1, 2, 0, 3, 0, 0, 0]),
  ("blt r1, r2, +3", [0x25, 1, 2, 0, 3, 0, 0, 0]),
  ("bge r1, r2, +3", [0x26, 1, 2, 0, 3, 0, 0, 0]),
]

test "each opcode has its documented byte, when it's read and when it's written" {
  (line, record) = documented[each(0..documented.size)]
  bytes = concat([header, record])
  expect decode(bytes).code.map(instruction => instruction.text()) == [line]
  expect encode(assembler.assemble(line)) == bytes
}

test "no other byte is an opcode" {
  for byte in 0..256 {
    if documented.any(((_, record)) => record[0] == byte) { continue }
    expect refusal_of([u8(byte), 0, 0, 0, 0, 0, 0, 0])
      == "instruction 1: there's no opcode 0x{byte.hex(2)}"
  }
}

test "decoding undoes encoding" (scratch: Scratch) {
  program = Program { scratch, code: samples.any_code() }
  expect decode(encode(program)) == program
}

test refusal_of {
  [0x02, 3, 3, 0, 0, 0, 0, 0]   => "instruction 1: sub r3, r3 would destroy information"
  [0x07, 0, 0, 0, 0, 0, 0, 0]   => "instruction 1: exch r0, [r0] would destroy information"
  [0x16, 3, 0, 0, 6, 1, 0, 0]   => "instruction 1: muli r3, 262 would destroy information, since its constant is even"
  [0x16, 0, 0, 0, 0, 0, 0, 0]   => "instruction 1: muli r0, 0 would destroy information, since its constant is even"
  [0x16, 0, 0, 0, 1, 0, 0, 0]   => "accepted"
  [0x16, 1, 2, 0, 3, 0, 0, 0]   => "instruction 1: a field that it doesn't use isn't 0"
  [0x06, 3, 3, 0, 0, 0, 0, 0]   => "accepted"
  [0x12, 0, 0, 0, 9, 0, 0, 0]   => "accepted"
  [0x00, 1, 2, 0, 0, 0, 0, 0]   => "instruction 1: there's no opcode 0x00"
  [0x01, 16, 2, 0, 0, 0, 0, 0]  => "instruction 1: there's no register r16"
  [0x01, 1, 255, 0, 0, 0, 0, 0] => "instruction 1: there's no register r255"
  [0x01, 1, 2, 1, 0, 0, 0, 0]   => "instruction 1: a field that it doesn't use isn't 0"
  [0x01, 1, 2, 0, 0, 0, 0, 1]   => "instruction 1: a field that it doesn't use isn't 0"
  [0x11, 1, 2, 0, 0, 0, 0, 0]   => "instruction 1: a field that it doesn't use isn't 0"
  [0x20, 1, 0, 0, 0, 0, 0, 0]   => "instruction 1: a field that it doesn't use isn't 0"
  [0x01, 1, 2, 0, 0, 0, 0]      => "instruction 1: the file ends partway through it"
}

test "a bad header is refused" {
  expect decode(header[..each(0..header_size)]) fails :not_a_program
  expect decode("add r1, r2\nadd r2, r1\n") fails :not_a_program
  expect decode(concat(["EBB1", [0, 0, 0, 0, 0, 0, 1, 0]])).scratch.word_count == memory_size
  expect decode(concat(["EBB1", [0, 0, 1, 0, 0, 0, 1, 0]])) fails :scratch_outside_memory
}
